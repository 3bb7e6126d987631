#!/usr/bin/env node
// The letter keys, on keyboards other than a US one, which is all that a page test has.
import assert from "node:assert/strict";
import { withPage } from "./support/page.mjs";

const [ctrl, shift] = [2, 8];

async function type(page, key, code, modifiers = 0) {
  for (const type of ["keyDown", "keyUp"]) await page.send("Input.dispatchKeyEvent", { type, key, code, modifiers });
}

async function checkRussian(page) {
  await page.open("/?roost=lesson-3", 1280, 800);
  await type(page, "д", "KeyL");
  await type(page, "К", "KeyR", shift);
  assert.match((await page.labels())[0], /wings level, not rising$/);
  await page.click("#bat_0_1");
  await type(page, "т", "KeyN");
  await type(page, "2", "Digit2");
  assert.equal(await page.run(() => document.querySelector("#bat_0_1 .note")?.textContent), "2+");
  await type(page, "я", "KeyZ", ctrl);
  assert.equal((await page.boxes(".note")).length, 0);
  await type(page, "р", "KeyH");
  assert.equal((await page.boxes(".hint")).length, 1);
}

async function checkDvorak(page) {
  await page.open("/?roost=lesson-3", 1280, 800);
  await type(page, "p", "KeyR");
  assert.match((await page.labels())[0], /wings folded$/);
  await type(page, "r", "KeyO");
  assert.match((await page.labels())[0], /wings rising$/);
}

await withPage(async (page) => {
  await checkRussian(page);
  await checkDvorak(page);
});
