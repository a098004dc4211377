// Measures focus rings from pictures.

// The contrast of the focused control's ring with what's behind it, on each of its four sides.
export async function ringContrasts(tab) {
  const clip = await tab.run(() => {
    window.control = document.activeElement;
    control.scrollIntoView({ block: "center", behavior: "instant" });
    const box = control.getBoundingClientRect();
    const [x, y] = [box.x + scrollX - 10, box.y + scrollY - 10].map(Math.round);
    const [width, height] = [box.width + 20, box.height + 20].map(Math.round);
    return { x, y, width, height, scale: 1 };
  });

  const focused = await tab.picture(clip);
  await tab.run(() => control.blur());
  const plain = await tab.picture(clip);
  await tab.run(() => control.focus());
  return tab.run(compareSides, focused, plain, clip);
}

// This runs in the page, which can decode a picture. The ring is the edge of all that differs
// between the two.
async function compareSides(focusedPicture, plainPicture, { width, height }) {
  async function decode(picture) {
    const bytes = Uint8Array.from(atob(picture), char => char.charCodeAt(0));
    const pen = new OffscreenCanvas(width, height).getContext("2d");
    pen.drawImage(await createImageBitmap(new Blob([bytes])), 0, 0);
    const { data } = pen.getImageData(0, 0, width, height);
    return (x, y) => [0, 1, 2].map(channel => data[4 * (y * width + x) + channel] / 255);
  }

  const [focused, plain] = [await decode(focusedPicture), await decode(plainPicture)];
  let [left, right, top, bottom] = [width, -1, height, -1];
  for (let y = 0; y < height; y++) {
    for (let x = 0; x < width; x++) {
      // A smoothed edge can come out a little differently each time that it's drawn.
      if (focused(x, y).every((c, channel) => Math.abs(c - plain(x, y)[channel]) < 0.2)) continue;
      [left, right] = [Math.min(left, x), Math.max(right, x)];
      [top, bottom] = [Math.min(top, y), Math.max(bottom, y)];
    }
  }

  // These are WCAG's definitions.
  const linear = c => (c <= 0.04045 ? c / 12.92 : ((c + 0.055) / 1.055) ** 2.4);
  const luminance = ([r, g, b]) => 0.2126 * linear(r) + 0.7152 * linear(g) + 0.0722 * linear(b);
  function contrast(x, y) {
    const both = [focused(x, y), plain(x, y)].map(color => luminance(color) + 0.05);
    return Math.max(...both) / Math.min(...both);
  }

  if (right < 0) return { left: 1, right: 1, top: 1, bottom: 1 };

  // Each side is crossed a third of the way along, since a slider's track runs through the middle.
  const [x, y] = [(2 * left + right) / 3, (top + 2 * bottom) / 3].map(Math.round);
  const across = pixel => Math.max(...[0, 1, 2].map(depth => contrast(...pixel(depth))));
  return {
    left: across(depth => [left + depth, y]),
    right: across(depth => [right - depth, y]),
    top: across(depth => [x, top + depth]),
    bottom: across(depth => [x, bottom - depth]),
  };
}
