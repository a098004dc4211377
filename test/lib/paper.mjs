// Prints the page without backgrounds, and reads the PDF that Chromium makes.
import { inflateSync } from "node:zlib";

const color = /([\d.]+) ([\d.]+) ([\d.]+) rg/g;
const colorIn = match => match.slice(1).map(part => Math.round(255 * part));

// Each page's drawing is in a stream of its own.
async function print(tab, paper) {
  const { data } = await tab.call("Page.printToPDF", { printBackground: false, ...paper });
  return [...atob(data).matchAll(/FlateDecode[^>]*>> stream\n(.*?)\nendstream/gs)]
    .map(([, packed]) => inflateSync(Buffer.from(packed, "latin1")).toString("latin1"));
}

// Names each element that matches `selector` and isn't on just one page. To find them in the PDF,
// it outlines each in a color of its own.
export async function splitElements(tab, selector, paper = {}) {
  const names = await tab.run(selector => {
    return [...document.querySelectorAll(selector)].map((element, at) => {
      element.style.cssText = `outline: 1px solid rgb(${at} 1 254); outline-offset: -1px`;
      return `${element.className} in #${element.closest("section").id}`;
    });
  }, selector);

  const pages = (await print(tab, paper)).map(page => [...page.matchAll(color)].map(colorIn));
  const isOn = (page, at) => page.some(color => `${color}` === `${at},1,254`);
  return names.filter((_, at) => pages.filter(page => isOn(page, at)).length !== 1);
}
