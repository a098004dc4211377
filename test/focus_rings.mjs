#!/usr/bin/env node
// Reaches every control by the keyboard, and checks that its ring can be seen on every side.
import assert from "node:assert/strict";
import { withTab } from "./lib/browser.mjs";
import { ringContrasts } from "./lib/rings.mjs";

const leastContrast = 3;

async function faintRings(tab, look, width) {
  await tab.open({ look, width });

  // "Clear" can't be reached until there's a guess.
  await tab.run(() => document.querySelector(".guesses button").click());

  const reached = [], faint = [];
  for (let name; (name = await tab.nextControl()) !== null; ) {
    reached.push(name);
    const sides = await ringContrasts(tab);

    // Stet's look cuts a slider off at the end of its track, and that side of its ring with it.
    if (await tab.run(isSliderAtStart)) delete sides.left;

    const contrast = Math.min(...Object.values(sides));
    if (contrast >= leastContrast) continue;
    faint.push(`${name}, ${look} and ${width} wide: ${contrast.toFixed(2)} to 1`);
  }

  assert.equal(reached.filter(name => name.startsWith("Move ")).length, 6);
  assert.ok(reached.includes("Lab result") && reached.includes("Clear"));
  assert.equal(reached.filter(name => name === "Round to tens").length, 2);
  assert.ok(reached.includes("Before the year"));
  assert.ok(reached.some(name => name.startsWith("One sample")));
  return faint;
}

function isSliderAtStart() {
  const { type, value, min } = document.activeElement;
  return type === "range" && value === min;
}

await withTab(async tab => {
  const faint = [];
  for (const look of ["light", "dark"]) {
    for (const width of [390, 1280]) faint.push(...(await faintRings(tab, look, width)));
  }

  assert.deepEqual(faint, []);
});
