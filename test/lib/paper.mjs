// Prints the page without backgrounds, and reads the PDF that Chromium makes.
import assert from "node:assert/strict";
import { inflateSync } from "node:zlib";

const color = /([\d.]+) ([\d.]+) ([\d.]+) rg/g;
const colorIn = match => match.slice(1).map(part => Math.round(255 * part));

// Each page's drawing is in a stream of its own.
async function print(tab, paper) {
  const { data } = await tab.call("Page.printToPDF", { printBackground: false, ...paper });
  return [...atob(data).matchAll(/FlateDecode[^>]*>> stream\n(.*?)\nendstream/gs)]
    .map(([, packed]) => inflateSync(Buffer.from(packed, "latin1")).toString("latin1"));
}

// The color of each run of words, as it's printed.
export async function inksOfWords(tab) {
  const inks = [];
  for (const page of await print(tab)) {
    // "q" saves the color, "Q" goes back to it, and "BT" begins some words.
    const saved = [[0, 0, 0]];
    for (const step of page.matchAll(new RegExp(`${color.source}|^q$|^Q$|^BT$`, "gm"))) {
      if (step[0] === "q") saved.push(saved.at(-1));
      else if (step[0] === "Q") saved.pop();
      else if (step[0] === "BT") inks.push(saved.at(-1));
      else saved[saved.length - 1] = colorIn(step);
    }
  }

  assert.ok(inks.length > 100, "the PDF's words weren't found");
  return inks;
}

// Names each element that matches `selector` and isn't on just one page. To find them in the PDF,
// it outlines each in a color of its own.
export async function splitElements(tab, selector, paper = {}) {
  const names = await tab.run(selector => {
    return [...document.querySelectorAll(selector)].map((element, at) => {
      element.style.cssText = `outline: 1px solid rgb(${at} 1 254); outline-offset: -1px`;
      return `${element.className} in #${element.closest("section").id}`;
    });
  }, selector);

  const pages = (await print(tab, paper)).map(page => [...page.matchAll(color)].map(colorIn));
  const isOn = (page, at) => page.some(color => `${color}` === `${at},1,254`);
  return names.filter((_, at) => pages.filter(page => isOn(page, at)).length !== 1);
}
