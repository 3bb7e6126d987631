#!/usr/bin/env node
// Go back takes back a thousand moves in a roost of the largest size, and one Undo brings them back.
import assert from "node:assert/strict";
import { withPage } from "./support/page.mjs";

await withPage(async (page) => {
  await page.open("/?roost=canopy-24", 1280, 800);
  const blank = await page.labels();
  await page.press("Wave 3");
  await page.press("Level", 999);
  const astray = await page.labels();
  assert.notDeepEqual(astray, blank);

  // By the second time, Undo has forgotten the first move.
  for (let i = 0; i < 2; i++) {
    await page.press("Hint");
    await page.press("Go back 1,000 moves");
    assert.deepEqual(await page.labels(), blank);
    await page.press("Undo");
    assert.deepEqual(await page.labels(), astray);
  }
});
