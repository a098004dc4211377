// A color is [red, green, blue], each from 0 to 255.

// These are WCAG's definitions.
export function contrast(one, other) {
  const linear = c => (c <= 0.04045 ? c / 12.92 : ((c + 0.055) / 1.055) ** 2.4);
  const luminance = ([r, g, b]) => 0.2126 * r + 0.7152 * g + 0.0722 * b;
  const both = [one, other].map(color => luminance(color.map(c => linear(c / 255))) + 0.05);
  return Math.max(...both) / Math.min(...both);
}

// Reads a computed style such as "rgb(11, 116, 128)".
export const colorOf = style => style.match(/[\d.]+/g).slice(0, 3).map(Number);

// The color of each pixel in a part of the page that's in the window, row by row.
export async function pixelsIn(tab, { x, y, width, height }) {
  const picture = await tab.picture({ x, y, width, height, scale: 1 });
  return tab.run(async picture => {
    const bytes = Uint8Array.from(atob(picture), char => char.charCodeAt(0));
    const bitmap = await createImageBitmap(new Blob([bytes]));
    const pen = new OffscreenCanvas(bitmap.width, bitmap.height).getContext("2d");
    pen.drawImage(bitmap, 0, 0);
    const { data } = pen.getImageData(0, 0, bitmap.width, bitmap.height);
    return Array.from({ length: data.length / 4 }, (_, at) => [...data.slice(4 * at, 4 * at + 3)]);
  }, picture);
}
