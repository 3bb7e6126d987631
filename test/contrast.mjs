#!/usr/bin/env node
// With forced colors, light or dark, all that tells how the game stands is plain to see.
import assert from "node:assert/strict";
import { firstLesson, withPage } from "./support/page.mjs";

// These are WCAG's least ratios, for text and for shapes.
const [textContrast, shapeContrast] = [4.5, 3];

function luminance(color) {
  const [red, green, blue] = color.map((it) => (it <= 10 ? it / 3294 : ((it / 255 + 0.055) / 1.055) ** 2.4));
  return 0.2126 * red + 0.7152 * green + 0.0722 * blue + 0.05;
}

const contrast = (values) => Math.max(...values) / Math.min(...values);

// The luminance of each pixel in a box.
function cutOut(colorAt, { x, y, width, height }) {
  const columns = Math.floor(width);
  return Array.from({ length: columns * Math.floor(height) }, (_, i) => luminance(colorAt(x + (i % columns), y + i / columns)));
}

// How each match looks, once its transitions are over.
async function looks(page, selector) {
  await page.freeze(10_000);
  const colorAt = await page.picture();
  const boxes = await page.boxes(selector);
  assert(boxes.length > 0, `nothing matches ${selector}`);
  return boxes.map((box) => cutOut(colorAt, box));
}

const faults = [];

function expectUnlike(page, what, one, other, pixels = 100) {
  const count = one.filter((value, i) => contrast([value, other[i]]) >= shapeContrast).length;
  if (count < pixels) faults.push(`${page.theme}: only ${count} pixels show ${what}`);
}

async function expectChange(page, what, selector, change, pixels) {
  const before = await looks(page, selector);
  await change();
  const after = await looks(page, selector);
  before.forEach((look, i) => expectUnlike(page, what, look, after[i], pixels));
}

async function expectShown(page, what, selector, pixels) {
  const show = (visibility) => page.run((it, to) => document.querySelectorAll(it).forEach((each) => { each.style.visibility = to; }), selector, visibility);
  await expectChange(page, what, selector, () => show("hidden"), pixels);
  await show("");
}

// Every word and icon in these elements stands out from what's behind it, unless it's on a button
// that's neither enabled nor pressed.
async function expectLegible(page, selector) {
  await page.freeze(10_000);
  const parts = await page.run((it) => [...document.querySelectorAll(`${it}, :is(${it}) *`)].flatMap((element) => {
    if (element.closest("button:disabled:not([aria-pressed=true])")) return [];
    const boxes = [...element.childNodes].filter((node) => node.data?.trim() && node.nodeType == Node.TEXT_NODE).map((node) => {
      const range = new Range();
      range.selectNode(node);
      return [`"${node.data}"`, range.getBoundingClientRect().toJSON()];
    });
    if (element.matches("svg")) boxes.push([`the icon of "${element.parentElement.textContent}"`, element.getBoundingClientRect().toJSON()]);
    return boxes.filter(([, box]) => box.width > 1 && box.bottom < innerHeight);
  }), selector);

  assert(parts.length > 0, `there's nothing to read in ${selector}`);
  const colorAt = await page.picture();
  for (const [what, box] of parts) {
    const ratio = contrast(cutOut(colorAt, box));
    if (ratio < textContrast) faults.push(`${page.theme}: ${what} has a contrast of ${ratio.toFixed(1)}`);
  }
}

async function checkThreeLessons(page) {
  await page.open("/?roost=lesson-1", 1280, 800);
  await page.write(firstLesson);
  await page.visit("/?roost=lesson-2");
  await page.press("Falling");
  await page.visit("/?roost=lesson-3");
  await page.press("Roosts");
  const [solved, begun, , untouched] = await looks(page, "a[href*=lesson]");
  expectUnlike(page, "Lesson 1 from Lesson 2", solved, begun, 200);
  expectUnlike(page, "Lesson 1 from Lesson 4", solved, untouched, 200);
  expectUnlike(page, "Lesson 2 from Lesson 4", begun, untouched, 200);
  await page.press("Close");

  await expectChange(page, "that Level is pressed", ".axis:nth-child(1) .choose", () => page.press("Level"), 1000);
  await expectChange(page, "that Rule out is pressed", ".axis:nth-child(2) .rule-out", () => page.press("Rule out rising"), 1000);
  await expectLegible(page, ".axis [aria-pressed=true]");
  await expectShown(page, "a wingtip", ".wingtip", 300);
}

await withPage(async (page) => {
  for (page.theme of ["light", "dark"]) {
    const features = [{ name: "forced-colors", value: "active" }, { name: "prefers-color-scheme", value: page.theme }];
    await page.send("Emulation.setEmulatedMedia", { features });
    await checkThreeLessons(page);
  }
});

assert(faults.length == 0, [...new Set(faults)].join("\n"));
