#!/usr/bin/env node
// The dashed outlines at the selected bat's wingtips keep clear of the header, and can be seen.
import assert from "node:assert/strict";
import { withPage } from "./support/page.mjs";

// The tint inside an outline changes a color by less than this, and a dash by more.
const dash = 20;

// Whether the dashes reach all four sides of their cell's box.
function isWhole(dashes, box) {
  const near = (edge, axis) => dashes.some((point) => Math.abs(point[axis] - edge) < 2 + box.width / 12);
  return near(box.left, "x") && near(box.right, "x") && near(box.top, "y") && near(box.bottom, "y");
}

async function checkFirstScreenOfPhone(page) {
  await page.open("/", 375, 667);
  const shownIn = await page.whereShown(".wingtip");
  const [title] = await page.boxes("h1");
  const [upper, lower] = await page.boxes(".wingtip");
  const [cell] = await page.boxes(".hollow");
  assert.equal(shownIn(title).length, 0, "a wingtip is drawn through the title");
  assert(shownIn(upper, dash).length > 40, "too little of the upper wingtip shows");
  assert(isWhole(shownIn(lower, dash), lower), "the lower wingtip is cut");
  assert.equal(cell.width.toFixed(1), "64.2", "the cells have changed size");
}

await withPage(checkFirstScreenOfPhone);
