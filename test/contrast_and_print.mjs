#!/usr/bin/env node
// Checks what's left of the page where there are no backgrounds: in high contrast, and on paper.
import assert from "node:assert/strict";
import { withTab } from "./lib/browser.mjs";
import { colorOf, contrast, pixelsIn } from "./lib/colors.mjs";
import { inksOfWords, splitElements } from "./lib/paper.mjs";
import { pressScene } from "./lib/scenes.mjs";

const white = [255, 255, 255], black = [0, 0, 0];

// A PDF can't be looked at here, so the screen is made to show what a printer would.
async function removeBackgrounds(tab) {
  await tab.run(() => {
    const style = document.head.appendChild(document.createElement("style"));
    style.textContent = "*, ::before, ::after { background: none !important }";
  });
}

async function* faultsInLine(tab, ground) {
  for (let row = 0; row < 6; row++) {
    const clip = await tab.run(row => {
      const strip = document.querySelectorAll("#asking .trench .strip")[row];
      strip.scrollIntoView({ block: "center", behavior: "instant" });
      const { x, y, width } = strip.getBoundingClientRect();
      return { x: Math.floor(x + width / 2), y: Math.round(y + scrollY), width: 1, height: 40 };
    }, row);

    const pixels = await pixelsIn(tab, clip);
    if (pixels.some(pixel => contrast(pixel, ground) < 7)) yield `row ${row} has no line at 1350`;
  }
}

// The pixels between the start of a legend's entry and its words.
async function keyOf(tab, passage, words) {
  const clip = await tab.run((passage, words) => {
    const entries = [...document.querySelectorAll(`${passage} .legend > *`)];
    const entry = entries.find(entry => entry.textContent === words);
    entry.scrollIntoView({ block: "center", behavior: "instant" });
    const text = new Range();
    text.selectNode(entry.lastChild);
    const { x, y, height } = entry.getBoundingClientRect();
    return { x, y: y + scrollY, width: text.getClientRects()[0].x - x - 1, height };
  }, passage, words);

  return pixelsIn(tab, clip);
}

// Each key, and each way that the hills which it stands for are drawn.
const keys = [
  ["#layers", "On its own", "#layers .likely", "#stray .layer .outline"],
  ["#layers", "In layer order", "#stray .likely"],
  ["#stray", "On its own", "#layers .likely", "#stray .layer .outline"],
  ["#stray", "In layer order", "#stray .likely"],
  ["#asking", "Before", "#asking .layer .before"],
  ["#asking", "Not before", "#asking .layer .whole"],
];

async function fillOf(tab, hills, ground) {
  const [fill, opacity] = await tab.run(hills => {
    const { fill, fillOpacity } = getComputedStyle(document.querySelector(hills));
    return [fill, Number(fillOpacity)];
  }, hills);

  return colorOf(fill).map((part, at) => opacity * part + (1 - opacity) * ground[at]);
}

async function* faultsInKeys(tab, ground) {
  assert.equal(await tab.run(() => document.querySelectorAll(".legend > *").length), keys.length);
  for (const [passage, words, ...drawings] of keys) {
    const key = await keyOf(tab, passage, words);
    const ink = key.filter(pixel => contrast(pixel, ground) >= 3);
    if (ink.length < 10) yield `"${words}" has no key`;

    const has = fill =>
      key.filter(pixel => pixel.every((part, at) => Math.abs(part - fill[at]) < 4)).length >= 20;

    const other = keys.find(other => other[0] === passage && other[1] !== words);
    if (has(await fillOf(tab, other[2], ground))) yield `"${words}" looks like "${other[1]}"`;
    for (const hills of drawings) {
      if (!has(await fillOf(tab, hills, ground))) yield `"${words}" doesn't look like ${hills}`;
    }
  }
}

// A mark that has no words, and is painted as a background, needs a border to be seen without it.
async function* faultsInMarks(tab) {
  const marks = await tab.run(() => {
    const empty = [...document.querySelectorAll("figure :empty:not(input, svg *)")];
    const others = [...document.querySelectorAll("figure :not(.soil, input)")];
    return [
      ...empty.map(element => [element, ""]),
      ...others.flatMap(element => [[element, "::before"], [element, "::after"]]),
    ].flatMap(([element, part]) => {
      const { backgroundColor, borderLeftColor, borderLeftWidth } = getComputedStyle(element, part);
      if (backgroundColor === "rgba(0, 0, 0, 0)") return [];
      return [[element.className + part, borderLeftWidth !== "0px" && borderLeftColor]];
    });
  });

  for (const [name, border] of marks) {
    if (!border || contrast(colorOf(border), white) < 3) yield `${name} is only a background`;
  }
}

async function* faultsInWords(tab) {
  const [story, ...others] = await tab.run(() => {
    const selector = ".story p, .soil :is(h4, small), .ending :is(h2, h3, h4, p, strong, summary)";
    const all = document.querySelectorAll(selector);
    return [...all].map(element => [element.textContent, getComputedStyle(element).color]);
  });

  for (const [words, color] of others) {
    if (contrast(colorOf(color), white) >= contrast(colorOf(story[1]), white)) continue;
    yield `"${words.slice(0, 20)}" is paler than the story`;
  }
}

// Brings out the words and marks that a fresh page doesn't have.
async function usePage(tab, scene) {
  await pressScene(tab, scene);
  await tab.click("#seawater .choices [aria-pressed=false]");
  await tab.click(".method summary");
  await tab.run(async () => {
    do {
      document.querySelector(".guesses button").click();
      await new Promise(requestAnimationFrame);
    } while (!document.querySelector(".dot"));
  });
}

// In inches. They're letter, A4, A4 on its side and A5.
const papers = [[8.5, 11], [8.27, 11.69], [11.69, 8.27], [5.83, 8.27]];

async function* faultsInPrints(tab) {
  for (const ink of await inksOfWords(tab)) {
    if (contrast(ink, white) < 4.5) yield `some words are as pale as ${ink}`;
  }

  for (const [paperWidth, paperHeight] of papers) {
    const split = await splitElements(tab, ".layer, .chart", { paperWidth, paperHeight });
    yield* split.map(name => `${name} is split, at ${paperWidth} by ${paperHeight}`);
  }
}

await withTab(async tab => {
  const faults = new Set();
  async function check(where, found) {
    for await (const fault of found) faults.add(`${where}, ${fault}`);
  }

  for (const [look, ground] of [["light", white], ["dark", black]]) {
    for (const screen of [{ width: 1280 }, { width: 390, text: 24 }]) {
      await tab.open({ ...screen, look, contrast: true });
      await check(`In ${look} high contrast`, faultsInLine(tab, ground));
      await check(`In ${look} high contrast`, faultsInKeys(tab, ground));
    }

    await tab.open({ look, width: 740, media: "print" });
    await removeBackgrounds(tab);
    await check("On paper", faultsInLine(tab, white));
    await check("On paper", faultsInKeys(tab, white));
  }

  const prints = [["light", "Left on top"], ["dark", "Down a burrow"], ["light", "A later shell"]];
  for (const [look, scene] of prints) {
    await tab.open({ look, width: 1280, media: "print" });
    await usePage(tab, scene);
    await tab.settle();
    await check("On paper", faultsInWords(tab));
    await check("On paper", faultsInMarks(tab));
    await check("On paper", faultsInPrints(tab));
  }

  assert.deepEqual([...faults], []);
});
