#!/usr/bin/env node
// With forced colors, light or dark, all that tells how the game stands is plain to see.
import assert from "node:assert/strict";
import { Mouse } from "./support/mouse.mjs";
import { firstLesson, withPage } from "./support/page.mjs";

// These are WCAG's least ratios, for text and for shapes.
const [textContrast, shapeContrast] = [4.5, 3];

function luminance(color) {
  const [red, green, blue] = color.map((it) => (it <= 10 ? it / 3294 : ((it / 255 + 0.055) / 1.055) ** 2.4));
  return 0.2126 * red + 0.7152 * green + 0.0722 * blue + 0.05;
}

const contrast = (values) => Math.max(...values) / Math.min(...values);

// The luminance of each pixel in a box.
function cutOut(colorAt, { x, y, width, height }) {
  const columns = Math.floor(width);
  return Array.from({ length: columns * Math.floor(height) }, (_, i) => luminance(colorAt(x + (i % columns), y + i / columns)));
}

// How each match looks, once its transitions are over.
async function looks(page, selector) {
  await page.freeze(10_000);
  const colorAt = await page.picture();
  const boxes = await page.boxes(selector);
  assert(boxes.length > 0, `nothing matches ${selector}`);
  return boxes.map((box) => cutOut(colorAt, box));
}

const faults = [];

function expectUnlike(page, what, one, other, pixels = 100) {
  const count = one.filter((value, i) => contrast([value, other[i]]) >= shapeContrast).length;
  if (count < pixels) faults.push(`${page.theme}: only ${count} pixels show ${what}`);
}

async function expectChange(page, what, selector, change, pixels) {
  const before = await looks(page, selector);
  await change();
  const after = await looks(page, selector);
  before.forEach((look, i) => expectUnlike(page, what, look, after[i], pixels));
}

async function expectShown(page, what, selector, pixels) {
  await expectChange(page, what, selector, () => page.hide(selector), pixels);
  await page.unhide(selector);
}

// Every word and icon in these elements stands out from what's behind it, unless it's on a button
// that's neither enabled nor pressed.
async function expectLegible(page, selector) {
  await page.freeze(10_000);
  const parts = await page.run((it) => [...document.querySelectorAll(`${it}, :is(${it}) *`)].flatMap((element) => {
    if (element.closest("button:disabled:not([aria-pressed=true])")) return [];
    const boxes = [...element.childNodes].filter((node) => node.data?.trim() && node.nodeType == Node.TEXT_NODE).map((node) => {
      const range = new Range();
      range.selectNode(node);
      return [`"${node.data}"`, range.getBoundingClientRect().toJSON()];
    });
    if (element.matches("svg")) boxes.push([`the icon of "${element.parentElement.textContent}"`, element.getBoundingClientRect().toJSON()]);
    return boxes.filter(([, box]) => box.width > 1 && box.bottom < innerHeight);
  }), selector);

  assert(parts.length > 0, `there's nothing to read in ${selector}`);
  const colorAt = await page.picture();
  for (const [what, box] of parts) {
    const ratio = contrast(cutOut(colorAt, box));
    if (ratio < textContrast) faults.push(`${page.theme}: ${what} has a contrast of ${ratio.toFixed(1)}`);
  }
}

// The ring is just outside the element, so this looks at all of its parent.
async function expectFocusRing(page, selector) {
  await page.run(() => document.activeElement.blur());
  const focus = () => page.run((it) => document.querySelector(it).focus({ focusVisible: true }), selector);
  await expectChange(page, `that ${selector} has the focus`, `:has(> ${selector})`, focus, 50);
}

async function checkThreeLessons(page) {
  await page.open("/?roost=lesson-1", 1280, 800);
  await page.number(firstLesson);
  await page.visit("/?roost=lesson-2");
  await page.clickButton("Falling");
  await page.visit("/?roost=lesson-3");
  await page.clickButton("Roosts");
  const [solved, begun, , untouched] = await looks(page, "a[href*=lesson]");
  expectUnlike(page, "Lesson 1 from Lesson 2", solved, begun, 200);
  expectUnlike(page, "Lesson 1 from Lesson 4", solved, untouched, 200);
  expectUnlike(page, "Lesson 2 from Lesson 4", begun, untouched, 200);
  await page.clickButton("Close");

  await expectChange(page, "that Level is pressed", ".axis:nth-child(1) .choose", () => page.clickButton("Level"), 1000);
  await expectChange(page, "that Rule out is pressed", ".axis:nth-child(2) .rule-out", () => page.clickButton("Rule out rising"), 1000);
  await expectLegible(page, ".axis [aria-pressed=true]");
  await expectShown(page, "a wingtip", ".wingtip", 300);
  await expectFocusRing(page, ".choose[aria-pressed=true]");
}

async function checkList(page) {
  await page.visit("/?roost=night-2020-02-02");
  await page.clickButton("Rule out level");
  await page.clickButton("Wave 1");

  // The open roost is marked too, which mustn't hide how it stands.
  const whileOpen = [];
  for (const lesson of [1, 2, 4]) {
    await page.visit(`/?roost=lesson-${lesson}`);
    await page.clickButton("Roosts");
    await expectLegible(page, ".shelves");
    const [open] = await looks(page, "a[aria-current]");
    for (const other of whileOpen) expectUnlike(page, `how Lesson ${lesson} stands while it's open`, open, other, 200);
    whileOpen.push(open);
    await expectFocusRing(page, "a[aria-current]");
    await expectChange(page, "which roost is open", `a[href$=lesson-${lesson}]`, () => page.run(() => {
      document.querySelector("a[aria-current]").ariaCurrent = null;
    }), 12);
  }
}

async function checkPad(page, width, height) {
  const mouse = new Mouse(page);
  await page.open("/?roost=lesson-3", width, height);

  // Between them, these bats have a given wave and given wings. The last has neither.
  for (const bat of ["1_0", "0_1", "2_0"]) {
    await page.click(`#bat_${bat}`);
    await expectLegible(page, "header, .panel");
  }

  const names = await page.run(() => [...document.querySelectorAll(".pad button")].map((it, i) => {
    it.id = `button_${i}`;
    return it.ariaLabel ?? it.textContent;
  }));
  for (const [i, name] of names.entries()) {
    await mouse.moveOnto(`#button_${i}`);
    await expectChange(page, `that ${name} is pressed`, `#button_${i}`, () => page.clickButton(name), 1000);
    await expectLegible(page, `#button_${i}`);
    await page.clickButton(name);
  }

  await mouse.moveOnto("h1");
  await expectChange(page, "that a note leaves a wave out", '[aria-label="Wave 1"]', async () => {
    for (const name of ["Not before", "Wave 3"]) await page.clickButton(name);
  }, 50);
  await expectChange(page, "how many bats are awake", "progress", async () => {
    for (const name of ["Wave 1", "Level"]) await page.clickButton(name);
  });
  await page.waitFor(".clash");
  await expectLegible(page, ".clash");
  await page.clickButton("Hint");
  await expectLegible(page, ".hint");
}

async function checkRoost(page) {
  // These wingtips are in the sky, over the trees, in a gap and on cells of several colors.
  await page.open("/?roost=lesson-1", 1280, 800);
  await page.number(firstLesson.slice(0, 5));
  for (const [bat] of firstLesson) {
    await page.click(`#bat_${bat}`);
    await expectShown(page, `a wingtip of bat ${bat}`, ".wingtip", 300);
    await expectShown(page, `that bat ${bat} is picked`, ".selection", 1000);
  }

  await page.open("/?roost=lesson-3", 1280, 800);
  await page.click("#bat_2_0");
  for (const name of ["Not before", "Wave 3", "Rule out rising", "Level"]) await page.clickButton(name);
  await page.click("#bat_1_0");
  await page.clickButton("Level");
  for (const part of [".cross", ".note", ".alarm", ".wave-badge", ".perch .spread .skin"]) await expectShown(page, part, part);
  await page.clickButton("Hint");
  await expectShown(page, "a hint's letter", ".letter :is(rect, text)");
}

async function checkFinale(page) {
  await page.open("/?roost=lesson-1", 1280, 800);
  await page.number(firstLesson);
  const show = async (wave) => {
    await page.click(`.wave-column[data-wave="${wave}"]`);
    await page.waitFor(`.wave-column[data-wave="${wave}"][aria-current=true]`);
  };
  await show(3);
  await expectLegible(page, ".panel");
  const dots = await looks(page, ".dots i");
  for (const dot of dots.slice(0, -1)) expectUnlike(page, "that a bat has left", dot, dots.at(-1), 25);
  await expectChange(page, "which wave is leaving", '.wave-column[data-wave="3"]', () => show(4));
  await expectFocusRing(page, '.wave-column[data-wave="2"]');
}

await withPage(async (page) => {
  for (page.theme of ["light", "dark"]) {
    const features = [{ name: "forced-colors", value: "active" }, { name: "prefers-color-scheme", value: page.theme }];
    await page.send("Emulation.setEmulatedMedia", { features });
    await checkThreeLessons(page);
    await checkList(page);
    await checkPad(page, 1280, 800);
    await checkPad(page, 375, 667);
    await checkRoost(page);
    await checkFinale(page);
  }
});

assert(faults.length == 0, [...new Set(faults)].join("\n"));
