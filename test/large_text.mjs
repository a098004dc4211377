#!/usr/bin/env node
// Checks that with enlarged text, the page fits a phone and all of its words can be read.
import assert from "node:assert/strict";
import { withTab } from "./lib/browser.mjs";
import { unreadableWords } from "./lib/words.mjs";

const screens = [{ width: 390, text: 24 }, { width: 320, text: 24 }, { width: 320, text: 20 }];

await withTab(async tab => {
  const faults = new Set();
  for (const screen of screens) {
    await tab.open(screen);
    for (const scene of [1, 2, 3]) {
      await tab.click(`#stray .choices button:nth-child(${scene})`);
      for (const fault of await tab.run(unreadableWords, "#asking")) {
        faults.add(`${fault} in ${JSON.stringify(screen)}`);
      }
    }
  }

  assert.deepEqual([...faults], []);
});
