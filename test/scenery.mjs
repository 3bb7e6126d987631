#!/usr/bin/env node
// The scenery shows through the gaps in the comb, and never through a cell that has a bat in it.
import assert from "node:assert/strict";
import { withPage } from "./support/page.mjs";

async function checkBottomRow(page) {
  await page.open("/?roost=canopy-24", 1280, 800);
  const colorAt = await page.picture();
  const cells = await page.boxes(".hollow:not([data-wave])");

  // These points are beside a bat, clear of its wings and the branches. The first bat is selected.
  const colors = (cell) => [[0.15, 0.3], [0.85, 0.7]].map(([x, y]) => colorAt(cell.x + x * cell.width, cell.y + y * cell.height));
  const bottomRow = cells.filter((cell) => cell.y == cells.at(-1).y);
  assert.equal(bottomRow.length, 5);
  for (const cell of bottomRow) assert.deepEqual(colors(cell), colors(cells[1]), "a cell of the bottom row is shaded");
}

await withPage(checkBottomRow);
