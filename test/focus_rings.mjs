#!/usr/bin/env node
// Reaches each sample's handle by the keyboard, and checks that its ring can be seen.
import assert from "node:assert/strict";
import { withTab } from "./lib/rings.mjs";

const leastContrast = 3;

await withTab(async tab => {
  const faint = [];
  for (const look of ["light", "dark"]) {
    await tab.open(look, 1280);
    let handles = 0;
    for (let name; (name = await tab.nextControl()) !== null; ) {
      if (!name.startsWith("Move ")) continue;
      handles += 1;
      const contrast = Math.min(...Object.values(await tab.ringContrasts()));
      if (!(contrast >= leastContrast)) faint.push(`${name}, ${look}: ${contrast.toFixed(1)} to 1`);
    }

    assert.equal(handles, 6);
  }

  assert.deepEqual(faint, []);
});
