#!/usr/bin/env node
// Presses every box, switch and button, and checks that it stays where it is on the screen.
import assert from "node:assert/strict";
import { withTab } from "./lib/browser.mjs";
import { pressScene, scenes } from "./lib/scenes.mjs";

const mostPixels = 2;
const edges = ["end", "start"];

// Each of the page's layouts is here, at its narrow end, where the most words wrap.
const screens = [
  ...[320, 390, 641, 961, 1000, 1121, 1280].map(width => ({ width })),
  ...[320, 480, 1441].map(width => ({ width, text: 24 })),
];

// These show the crab's trench along with an end of the page, past which nothing can scroll.
const tallScreens = [{ width: 980, height: 2400 }, { width: 1000, height: 4000 }];

// How many buttons and switches each passage has, so that a selector can't quietly miss some.
const controlCounts = { wiggles: 5, seawater: 3, layers: 5, stray: 3, asking: 3 };

// Brings a control to one part of the window, presses it, and gives how far that moved it.
function press(tab, selector, index, place) {
  return tab.run(async (selector, index, block) => {
    const control = document.querySelectorAll(selector)[index];
    control.scrollIntoView({ block, behavior: "instant" });
    const before = control.getBoundingClientRect();
    control.click();
    await new Promise(requestAnimationFrame);
    const after = control.getBoundingClientRect();
    const name = control.ariaLabel ?? (control.labels[0] ?? control).textContent;
    return { name, pixels: Math.hypot(after.x - before.x, after.y - before.y) };
  }, selector, index, place);
}

// Each box is pressed twice with the others ticked, and then as more and more are unticked.
async function* boxMoves(tab) {
  for (const scene of scenes) {
    await pressScene(tab, scene);
    for (let box = 0; box < 6; box++) {
      for (const edge of edges) yield press(tab, ".use input", box, edge);
    }

    for (let box = 5; box >= 0; box--) yield press(tab, ".use input", box, edges[box % 2]);
  }
}

async function* otherMoves(tab) {
  // Chromium hides some jumps by scrolling, but only if all that changed is out of sight.
  await tab.run(() => (document.documentElement.style.overflowAnchor = "none"));

  const selector = ".controls :is(button, [type=checkbox])";
  const count = await tab.run(selector => document.querySelectorAll(selector).length, selector);
  assert.equal(count, Object.values(controlCounts).reduce((total, more) => total + more));
  for (let index = 0; index < count; index++) yield press(tab, selector, index, "center");
}

await withTab(async tab => {
  const jumps = new Set();
  async function check(screen, movesOf) {
    await tab.open(screen);
    for await (const { name, pixels } of movesOf(tab)) {
      if (pixels <= mostPixels) continue;
      jumps.add(`${name} moves ${pixels.toFixed(0)} pixels in ${JSON.stringify(screen)}`);
    }
  }

  for (const screen of [...screens, ...tallScreens]) await check(screen, boxMoves);
  for (const screen of screens) await check(screen, otherMoves);
  assert.deepEqual([...jumps], []);
});
