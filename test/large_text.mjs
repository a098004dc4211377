#!/usr/bin/env node
// Checks that the page never scrolls sideways, and that no words are cut off or lie over others,
// from 320 pixels wide and with text of up to 24.
import assert from "node:assert/strict";
import { withTab } from "./lib/browser.mjs";
import { pressScene } from "./lib/scenes.mjs";
import { unreadableWords } from "./lib/words.mjs";

// Each layout is tightest at its narrow end, which moves with the size of the text. On a touch
// screen, Stet's look makes some words larger still.
const screens = [
  ...[320, 390, 545, 641, 961, 1121].map(width => ({ width, text: 16 })),
  ...[320, 360, 400].map(width => ({ width, text: 20 })),
  ...[320, 390, 480, 817, 961, 1441].map(width => ({ width, text: 24, touch: true })),
];

function slide(tab, label, share) {
  return tab.run((label, share) => {
    const slider = document.querySelector(`[aria-label="${label}"]`);
    slider.value = Number(slider.min) + share * (slider.max - slider.min);
    slider.dispatchEvent(new Event("input", { bubbles: true }));
  }, label, share);
}

async function* sweep(tab, label, steps, passage) {
  for (let step = 0; step <= steps; step++) {
    await slide(tab, label, step / steps);
    yield passage;
  }
}

// Lifts a sample by the keys, and stops at each place on its way.
async function* move(tab, sample, places) {
  await tab.run(name => document.querySelector(`[aria-label="Move ${name}"]`).focus(), sample);
  await tab.press(" ");
  for (let step = 0; step < Math.abs(places); step++) {
    await tab.press(places > 0 ? "ArrowDown" : "ArrowUp");
    yield "#stray";
  }

  await tab.press(" ");
  yield "#stray, #asking";
}

// Uses the whole page. After each step, it gives the parts that may have changed.
async function* tour(tab) {
  await tab.click(".method summary");
  yield "body";

  await tab.click(".tens input");
  yield* sweep(tab, "Lab result", 10, "#wiggles");
  yield* sweep(tab, "Lab’s uncertainty", 1, "#wiggles");
  yield* sweep(tab, "Doubt about that amount", 1, "#seawater");
  yield* sweep(tab, "Take off for the sea", 30, "#seawater");

  await tab.click("#layers [aria-pressed=false]");
  for (let guess = 0; guess < 20; guess++) {
    await tab.click(".guesses button");
    yield "#layers";
  }

  for (const scene of ["A later shell", "Down a burrow", "Left on top"]) {
    await pressScene(tab, scene);
    yield "#stray, #asking, #ending";
    yield* sweep(tab, "Before the year", 4, "#asking");
  }

  yield* move(tab, "Stray shell", 5);
  yield* move(tab, "Stray shell", -5);

  // This leads to the most words that a row can have: five periods, a push and a mark of strain.
  await slide(tab, "Stray shell’s lab result", (1098 - 840) / (1170 - 840));
  yield* move(tab, "Burnt coconut", 1);
  yield* move(tab, "Candlenut", 2);
  yield* move(tab, "Giant clam", -2);
  const wordiest = await tab.run(() => document.querySelector("#stray .layer-pearl").textContent);
  assert.match(wordiest, /AD (\S+, ){3}\S+ or \S+Pushed .*Strained/);

  for (let depth = 1; depth <= 6; depth++) {
    await tab.click(`#stray .layers > :nth-child(${depth}) .use input`);
    yield "#stray, #asking";
  }
}

await withTab(async tab => {
  const faults = new Set();
  for (const screen of screens) {
    await tab.open(screen);
    for await (const parts of tour(tab)) {
      await tab.settle();
      for (const fault of await tab.run(unreadableWords, parts)) {
        faults.add(`${parts}: ${fault} in ${JSON.stringify(screen)}`);
      }
    }
  }

  assert.deepEqual([...faults], []);
});
