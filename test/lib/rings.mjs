// Measures focus rings from pictures.
import { contrast, pixelsIn } from "./colors.mjs";

// The contrast of the focused control's ring with what's behind it, on each of its four sides.
export async function ringContrasts(tab) {
  const clip = await tab.run(() => {
    window.control = document.activeElement;
    control.scrollIntoView({ block: "center", behavior: "instant" });
    const box = control.getBoundingClientRect();
    const [x, y] = [box.x + scrollX - 10, box.y + scrollY - 10].map(Math.round);
    const [width, height] = [box.width + 20, box.height + 20].map(Math.round);
    return { x, y, width, height };
  });

  const focused = await pixelsIn(tab, clip);
  await tab.run(() => control.blur());
  const plain = await pixelsIn(tab, clip);
  await tab.run(() => control.focus());
  return compareSides(focused, plain, clip);
}

// A smoothed edge can come out a little differently each time that it's drawn.
const isAlike = (one, other) => one.every((part, at) => Math.abs(part - other[at]) < 0.2 * 255);

// The ring is the edge of all that differs between the two pictures.
function compareSides(focused, plain, { width, height }) {
  const colorsAt = (x, y) => [focused[y * width + x], plain[y * width + x]];
  let [left, right, top, bottom] = [width, -1, height, -1];
  for (let y = 0; y < height; y++) {
    for (let x = 0; x < width; x++) {
      if (isAlike(...colorsAt(x, y))) continue;
      [left, right] = [Math.min(left, x), Math.max(right, x)];
      [top, bottom] = [Math.min(top, y), Math.max(bottom, y)];
    }
  }

  if (right < 0) return { left: 1, right: 1, top: 1, bottom: 1 };

  // Each side is crossed a third of the way along, since a slider's track runs through the middle.
  const [x, y] = [(2 * left + right) / 3, (top + 2 * bottom) / 3].map(Math.round);
  const across = colors => Math.max(...[0, 1, 2].map(depth => contrast(...colors(depth))));
  return {
    left: across(depth => colorsAt(left + depth, y)),
    right: across(depth => colorsAt(right - depth, y)),
    top: across(depth => colorsAt(x, top + depth)),
    bottom: across(depth => colorsAt(x, bottom - depth)),
  };
}
