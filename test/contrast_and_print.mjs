#!/usr/bin/env node
// Checks what's left of the page where there are no backgrounds: in high contrast, and on paper.
import assert from "node:assert/strict";
import { withTab } from "./lib/browser.mjs";
import { colorOf, contrast, pixelsIn } from "./lib/colors.mjs";
import { splitElements } from "./lib/paper.mjs";

const white = [255, 255, 255], black = [0, 0, 0];

// A PDF can't be looked at here, so the screen is made to show what a printer would.
async function showAsPrinted(tab) {
  await tab.call("Emulation.setEmulatedMedia", { media: "print" });
  await tab.run(() => {
    const style = document.head.appendChild(document.createElement("style"));
    style.textContent = "*, ::before, ::after { background: none !important }";
  });
}

async function* faultsInLine(tab, ground) {
  for (let row = 0; row < 6; row++) {
    const clip = await tab.run(row => {
      const strip = document.querySelectorAll("#asking .trench .strip")[row];
      strip.scrollIntoView({ block: "center", behavior: "instant" });
      const { x, y, width } = strip.getBoundingClientRect();
      return { x: Math.floor(x + width / 2), y: Math.round(y + scrollY), width: 1, height: 40 };
    }, row);

    const pixels = await pixelsIn(tab, clip);
    if (pixels.some(pixel => contrast(pixel, ground) < 7)) yield `row ${row} has no line at 1350`;
  }
}

// The pixels between the start of a legend's entry and its words.
async function keyOf(tab, passage, words) {
  const clip = await tab.run((passage, words) => {
    const entries = [...document.querySelectorAll(`${passage} .legend > *`)];
    const entry = entries.find(entry => entry.textContent === words);
    entry.scrollIntoView({ block: "center", behavior: "instant" });
    const text = new Range();
    text.selectNode(entry.lastChild);
    const { x, y, height } = entry.getBoundingClientRect();
    return { x, y: y + scrollY, width: text.getClientRects()[0].x - x - 1, height };
  }, passage, words);

  return pixelsIn(tab, clip);
}

async function* faultsInKeys(tab, ground) {
  for (const [passage, words] of [
    ["#stray", "On its own"], ["#stray", "In layer order"],
    ["#asking", "Before"], ["#asking", "Not before"],
  ]) {
    const key = await keyOf(tab, passage, words);
    const ink = key.filter(pixel => contrast(pixel, ground) >= 3);
    if (ink.length < 10) yield `"${words}" has no key`;
  }
}

async function* faultsInWords(tab) {
  const [story, ...others] = await tab.run(() => {
    const selector = ".story p, .soil :is(h4, small), .ending :is(h2, h3, h4, p, strong, summary)";
    const all = document.querySelectorAll(selector);
    return [...all].map(element => [element.textContent, getComputedStyle(element).color]);
  });

  for (const [words, color] of others) {
    if (contrast(colorOf(color), white) >= contrast(colorOf(story[1]), white)) continue;
    yield `"${words.slice(0, 20)}" is paler than the story`;
  }
}

await withTab(async tab => {
  const faults = new Set();
  async function check(where, found) {
    for await (const fault of await found) faults.add(`${where}, ${fault}`);
  }

  for (const [look, ground] of [["light", white], ["dark", black]]) {
    await tab.open({ look, width: 1280, contrast: true });
    await check(`In ${look} high contrast`, faultsInLine(tab, ground));
    await check(`In ${look} high contrast`, faultsInKeys(tab, ground));
  }

  await tab.open({ width: 740 });
  await showAsPrinted(tab);
  await check("On paper", faultsInLine(tab, white));
  await check("On paper", faultsInKeys(tab, white));
  await check("On paper", faultsInWords(tab));

  await tab.open({ width: 1280 });
  await check("Split between pages", splitElements(tab, ".layer"));
  assert.deepEqual([...faults], []);
});
