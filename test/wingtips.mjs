#!/usr/bin/env node
// The dashed outlines at the selected bat's wingtips keep clear of the header, and can be seen.
import assert from "node:assert/strict";
import { overlap, withPage } from "./support/page.mjs";

// The tint inside an outline changes a color by less than this, and a dash by more.
const dash = 20;

// Whether the dashes reach all four sides of their cell's box.
function isWhole(dashes, box) {
  const near = (edge, axis) => dashes.some((point) => Math.abs(point[axis] - edge) < 2 + box.width / 12);
  return near(box.left, "x") && near(box.right, "x") && near(box.top, "y") && near(box.bottom, "y");
}

async function checkFirstScreenOfPhone(page) {
  await page.open("/", 375, 667);
  const shownIn = await page.whereShown(".wingtip");
  const [title] = await page.boxes("h1");
  const [upper, lower] = await page.boxes(".wingtip");
  const [cell] = await page.boxes(".hollow");
  assert.equal(shownIn(title).length, 0, "a wingtip is drawn through the title");
  assert(shownIn(upper, dash).length > 40, "too little of the upper wingtip shows");
  assert(isWhole(shownIn(lower, dash), lower), "the lower wingtip is cut");
  assert.equal(cell.width.toFixed(1), "64.2", "the cells have changed size");
}

// Selects the bat that's furthest in this direction, and opens its wings unless they're given.
async function spreadOutermost(page, [across, down], axis) {
  const cells = await page.boxes(".hollow");
  const reach = cells.map((cell) => cell.x * across + cell.y * down);
  const id = await page.run((at) => document.querySelectorAll(".perch")[at].id, reach.indexOf(Math.max(...reach)));
  await page.click(`#${id}`);
  await page.run((name) => {
    const button = [...document.querySelectorAll(".choose")].find((it) => it.textContent == name);
    if (button.ariaPressed != "true") button.click();
  }, axis);
}

async function checkWingtips(page, where) {
  await page.freeze(1000);
  const shownIn = await page.whereShown(".wingtip");
  for (const box of await page.boxes("header > *")) {
    assert.equal(shownIn(box).length, 0, `${where}: a wingtip crosses the title or a button`);
  }

  const [stage, panel] = await page.boxes(".stage, .panel");
  const tips = await page.boxes(".wingtip");
  assert.equal(tips.length, 2, where);
  for (const tip of tips) {
    const dashes = shownIn(tip, dash);
    const hasRoom = tip.top >= stage.top && tip.bottom <= page.height && tip.left >= 0 && tip.right <= page.width;
    assert(dashes.length > tip.width / 3, `${where}: too little of a wingtip shows`);
    assert(!hasRoom || overlap(tip, panel) || isWhole(dashes, tip), `${where}: a wingtip is cut for no reason`);
  }
}

const windows = [[320, 568], [375, 667], [667, 375], [820, 1180], [1280, 800]];
const outermost = [[[-1, -99], "Falling"], [[1, -99], "Rising"], [[-1, 0], "Level"], [[1, 0], "Level"], [[1, 99], "Falling"]];

async function checkEveryShape(page) {
  for (const roost of ["lesson-2", "nook-9", "canopy-24"]) {
    await page.open(`/?roost=${roost}`, 1280, 800);
    for (const [direction, axis] of outermost) {
      await spreadOutermost(page, direction, axis);
      for (const [width, height] of windows) {
        await page.resize(width, height);
        await checkWingtips(page, `${roost} at ${width}x${height}, toward ${direction}`);
      }
    }
  }
}

await withPage(async (page) => {
  await checkFirstScreenOfPhone(page);
  await checkEveryShape(page);
});
