#!/usr/bin/env node
// Go back takes back a thousand moves in a roost of the largest size, and one Undo brings them back.
import assert from "node:assert/strict";
import { withPage } from "./support/page.mjs";

function press(page, name, times = 1) {
  return page.run(async (wanted, count) => {
    const button = [...document.querySelectorAll("button")].find((it) => it.textContent == wanted);
    if (!button) throw Error(`there's no button called ${wanted}`);
    for (let i = 0; i < count; i++) {
      button.click();
      await new Promise((resolve) => setTimeout(resolve));
    }
  }, name, times);
}

const bats = (page) => page.run(() => [...document.querySelectorAll(".perch")].map((it) => it.ariaLabel));

await withPage(async (page) => {
  await page.open("/?roost=canopy-24", 1280, 800);
  const blank = await bats(page);
  await press(page, "3");
  await press(page, "Level", 999);
  const astray = await bats(page);
  assert.notDeepEqual(astray, blank);

  // By the second time, Undo has forgotten the first move.
  for (let i = 0; i < 2; i++) {
    await press(page, "Hint");
    await press(page, "Go back 1,000 moves");
    assert.deepEqual(await bats(page), blank);
    await press(page, "Undo");
    assert.deepEqual(await bats(page), astray);
  }
});
