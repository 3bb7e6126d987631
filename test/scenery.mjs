#!/usr/bin/env node
// The scenery shows through the gaps in the comb, and never through a cell that has a bat in it.
import assert from "node:assert/strict";
import { firstLesson, overlap, withPage } from "./support/page.mjs";

async function checkBottomRow(page) {
  await page.open("/?roost=canopy-24", 1280, 800);
  const colorAt = await page.picture();
  const cells = await page.boxes(".hollow:not([data-wave])");

  // These points are beside a bat, clear of its wings and the branches. The first bat is selected.
  const colors = (cell) => [[0.35, 0.18], [0.89, 0.47]].map(([x, y]) => colorAt(cell.x + x * cell.width, cell.y + y * cell.height));
  const bottomRow = cells.filter((cell) => cell.y == cells.at(-1).y);
  assert.equal(bottomRow.length, 5);
  for (const cell of bottomRow) assert.deepEqual(colors(cell), colors(cells[1]), "a cell of the bottom row is shaded");
}

// The largest box that's well inside a cell's branches.
function inside({ left, top, width, height }) {
  return { left: left + 0.1 * width, right: left + 0.9 * width, top: top + 0.3 * height, bottom: top + 0.7 * height };
}

// A bat is in a cell while any of its body is. One that's flying past doesn't count.
async function countSeeThrough(page, where) {
  const shownIn = await page.whereShown(".sky");
  const cells = await page.run(() => [...document.querySelectorAll(".hollow")].map((cell) => {
    const bat = document.querySelector(`[id^=bat_][transform="${cell.getAttribute("transform")}"] .belly`);
    return [cell, bat].map((it) => it.getBoundingClientRect().toJSON());
  }));

  // With the sky hidden, Chromium may round a wingtip's tint the other way, which changes it by 1.
  const seeThrough = cells.filter(([cell]) => shownIn(inside(cell), 1).length > 0);
  assert(!seeThrough.some(([cell, bat]) => overlap(cell, bat)), `${where}: the scenery shows behind a bat`);
  return seeThrough.length;
}

async function checkWhilePlaying(page) {
  for (const [width, height] of [[375, 667], [667, 375], [1280, 800]]) {
    await page.open("/?roost=canopy-24", width, height);
    await countSeeThrough(page, `Canopy 24 at ${width}x${height}`);
  }

  // This has numbered cells, red ones and a gap, which is beside the first bat of the second row.
  await page.open("/?roost=lesson-1", 1280, 800);
  await page.number([["1_0", 1], ["3_0", 1], ["2_0", 1]]);
  await page.waitFor(".clashing");
  await page.freeze(1000);
  await countSeeThrough(page, "Lesson 1");
  const beside = (await page.boxes(".hollow"))[3];
  const shownIn = await page.whereShown(".sky");
  assert(shownIn(inside({ ...beside, left: beside.right })).length > 1000, "the gap hides the sky");
}

async function checkFlight(page) {
  await page.open("/?roost=lesson-1", 1280, 800);
  await page.number(firstLesson);
  await page.click(".tally button");
  await page.waitFor(".flown");
  const [cell] = await page.boxes(".vacated");
  for (let time = 0; time < 3000; time += 150) {
    await page.freeze(time);
    await countSeeThrough(page, `${time} ms into the first wave`);

    // On its way to clear, a cell is never more vivid than its wave's pale yellow.
    const color = (await page.picture())(cell.x + 0.3 * cell.width, cell.y + 0.78 * cell.height);
    assert(Math.max(...color) - Math.min(...color) < 130, `a cell flashes ${color} at ${time} ms`);
  }

  await page.freeze(5000);
  assert.equal(await countSeeThrough(page, "after the first wave"), 5, "the cells that were left hide the sky");

  // The bats are back at once.
  await page.click(".again button:nth-child(2)");
  for (const time of [0, 200, 600]) {
    await page.freeze(time);
    await countSeeThrough(page, `${time} ms after Start over`);
  }
}

await withPage(async (page) => {
  await checkBottomRow(page);
  await checkWhilePlaying(page);
  await checkFlight(page);
});
