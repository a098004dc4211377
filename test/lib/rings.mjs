// Opens the built site in Chromium, and measures its focus rings from pictures. A page test can't,
// since it only reads the colors of a canvas.
import { spawn } from "node:child_process";
import { once } from "node:events";
import { mkdtemp, readFile, rm } from "node:fs/promises";
import { createServer } from "node:http";
import { tmpdir } from "node:os";
import { extname, join } from "node:path";

const types = { ".html": "text/html", ".js": "text/javascript", ".svg": "image/svg+xml" };

// Gives `steps` a tab, and cleans up after them.
export async function withTab(steps) {
  const server = createServer(async (request, response) => {
    const file = join(process.env.SITE, request.url === "/" ? "index.html" : request.url);
    response.setHeader("content-type", types[extname(file)]).end(await readFile(file));
  });

  await once(server.listen(0, "127.0.0.1"), "listening");
  const profile = await mkdtemp(join(tmpdir(), "rings-"));
  const flags = ["--headless", "--remote-debugging-pipe", "--disable-background-networking"];
  if (process.getuid() === 0) flags.push("--no-sandbox"); // Chromium has no sandbox for root.
  const chromium = spawn(
    process.env.CHROME || process.env.CHROME_PATH || "chromium",
    [...flags, `--user-data-dir=${profile}`],
    { stdio: ["ignore", "ignore", "ignore", "pipe", "pipe"], timeout: 600_000 },
  );

  const call = connect(chromium);
  try {
    const { targetId } = await call("Target.createTarget", { url: "about:blank" });
    const { sessionId } = await call("Target.attachToTarget", { targetId, flatten: true });
    const address = `http://127.0.0.1:${server.address().port}/`;
    await steps(new Tab((method, params) => call(method, params, sessionId), address));
  } finally {
    await Promise.all([once(chromium, "exit"), call("Browser.close")]);
    server.close();
    await rm(profile, { recursive: true, maxRetries: 10 });
  }
}

// The DevTools protocol goes over a pipe as JSON, with a zero byte after each message.
function connect(chromium) {
  const waiting = [];
  let unfinished = "";
  chromium.stdio[4].setEncoding("utf8").on("data", text => {
    const messages = (unfinished + text).split("\0");
    unfinished = messages.pop();
    for (const reply of messages.map(message => JSON.parse(message))) waiting[reply.id]?.(reply);
  });

  return async (method, params, sessionId) => {
    const id = waiting.length;
    chromium.stdio[3].write(JSON.stringify({ id, method, params, sessionId }) + "\0");
    const { result, error } = await new Promise(resolve => waiting.push(resolve));
    const failure = error ?? result.exceptionDetails;
    if (failure) throw new Error(`${method}: ${JSON.stringify(failure)}`);
    return result;
  };
}

class Tab {
  constructor(call, address) {
    Object.assign(this, { call, address });
  }

  // Loads the page afresh, in the "light" or the "dark" look.
  async open(look, width) {
    const screen = { width, height: 800, deviceScaleFactor: 1, mobile: false };
    const features = [{ name: "prefers-color-scheme", value: look }];
    await this.call("Emulation.setDeviceMetricsOverride", screen);
    await this.call("Emulation.setEmulatedMedia", { features });
    await this.call("Page.navigate", { url: this.address });
    await this.run(async () => {
      while (!document.querySelector("#ending")) await new Promise(requestAnimationFrame);
    });
  }

  // Runs a function in the page.
  async run(code, ...args) {
    const expression = `(${code})(...${JSON.stringify(args)})`;
    const options = { expression, awaitPromise: true, returnByValue: true };
    return (await this.call("Runtime.evaluate", options)).result.value;
  }

  async press(key) {
    const windowsVirtualKeyCode = { Tab: 9, " ": 32 }[key];
    for (const type of ["keyDown", "keyUp"]) {
      await this.call("Input.dispatchKeyEvent", { type, key, windowsVirtualKeyCode });
    }
  }

  // Presses Tab, and gives the name of the control that it reaches, or null after the last one.
  async nextControl() {
    await this.press("Tab");
    return this.run(() => {
      const control = document.activeElement;
      if (control === document.body) return null;
      return control.ariaLabel ?? (control.labels?.[0] ?? control).textContent;
    });
  }

  // The contrast of the focused control's ring with what's behind it, on each of its four sides.
  async ringContrasts() {
    const clip = await this.run(() => {
      window.control = document.activeElement;
      control.scrollIntoView({ block: "center", behavior: "instant" });
      const box = control.getBoundingClientRect();
      const [x, y] = [box.x + scrollX - 10, box.y + scrollY - 10].map(Math.round);
      const [width, height] = [box.width + 20, box.height + 20].map(Math.round);
      return { x, y, width, height, scale: 1 };
    });

    const focused = await this.picture(clip);
    await this.run(() => control.blur());
    const plain = await this.picture(clip);
    await this.run(() => control.focus());
    return this.run(compareSides, focused, plain, clip);
  }

  async picture(clip) {
    await this.run(() => document.getAnimations().forEach(animation => animation.finish()));
    return (await this.call("Page.captureScreenshot", { clip })).data;
  }
}

// This runs in the page, which can decode a picture. The ring is the edge of all that differs
// between the two.
async function compareSides(focusedPicture, plainPicture, { width, height }) {
  async function decode(picture) {
    const bytes = Uint8Array.from(atob(picture), char => char.charCodeAt(0));
    const pen = new OffscreenCanvas(width, height).getContext("2d");
    pen.drawImage(await createImageBitmap(new Blob([bytes])), 0, 0);
    const { data } = pen.getImageData(0, 0, width, height);
    return (x, y) => [0, 1, 2].map(channel => data[4 * (y * width + x) + channel] / 255);
  }

  const [focused, plain] = [await decode(focusedPicture), await decode(plainPicture)];
  let [left, right, top, bottom] = [width, -1, height, -1];
  for (let y = 0; y < height; y++) {
    for (let x = 0; x < width; x++) {
      // A smoothed edge can come out a little differently each time that it's drawn.
      if (focused(x, y).every((c, channel) => Math.abs(c - plain(x, y)[channel]) < 0.2)) continue;
      [left, right] = [Math.min(left, x), Math.max(right, x)];
      [top, bottom] = [Math.min(top, y), Math.max(bottom, y)];
    }
  }

  // These are WCAG's definitions.
  const linear = c => (c <= 0.04045 ? c / 12.92 : ((c + 0.055) / 1.055) ** 2.4);
  const luminance = ([r, g, b]) => 0.2126 * linear(r) + 0.7152 * linear(g) + 0.0722 * linear(b);
  function contrast(x, y) {
    const both = [focused(x, y), plain(x, y)].map(color => luminance(color) + 0.05);
    return Math.max(...both) / Math.min(...both);
  }

  if (right < 0) return { left: 1, right: 1, top: 1, bottom: 1 };

  // Each side is crossed a third of the way along, since a slider's track runs through the middle.
  const [x, y] = [(2 * left + right) / 3, (top + 2 * bottom) / 3].map(Math.round);
  const across = pixel => Math.max(...[0, 1, 2].map(depth => contrast(...pixel(depth))));
  return {
    left: across(depth => [left + depth, y]),
    right: across(depth => [right - depth, y]),
    top: across(depth => [x, top + depth]),
    bottom: across(depth => [x, bottom - depth]),
  };
}
