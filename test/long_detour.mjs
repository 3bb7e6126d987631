#!/usr/bin/env node
// Go back takes back a thousand moves in a roost of the largest size, and one Undo brings them back.
import assert from "node:assert/strict";
import { withPage } from "./support/page.mjs";

await withPage(async (page) => {
  await page.open("/?roost=canopy-24", 1280, 800);
  const blank = await page.labels();
  await page.clickButton("Wave 3");
  await page.clickButton("Level", 999);
  const astray = await page.labels();
  assert.notDeepEqual(astray, blank);

  // By the second time, Undo has forgotten the first move.
  for (let i = 0; i < 2; i++) {
    await page.clickButton("Hint");
    await page.clickButton("Go back 1,000 moves");
    assert.deepEqual(await page.labels(), blank);
    await page.clickButton("Undo");
    assert.deepEqual(await page.labels(), astray);
  }
});
