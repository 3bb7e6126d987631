#!/usr/bin/env node
// A pointer changes a bat's wings only by one unbroken drag that began on that bat. A page test
// can't keep a release from the page, so these send the mouse's events one by one.
import assert from "node:assert/strict";
import { Mouse } from "./support/mouse.mjs";
import { withPage } from "./support/page.mjs";

const lesson = "/?roost=lesson-2";

async function visitAnotherTab(page) {
  const { targetId } = await page.send("Target.createTarget", { url: "about:blank" });
  await page.send("Target.closeTarget", { targetId });
  await page.send("Page.bringToFront");
}

const drawn = (page, bat) => page.run((it) => document.querySelector(`${it} .bat`).dataset.wings ?? "folded", bat);

// These are the first bat of the top row, and the last of the middle row, whose wings are given.
const [first, given] = ["#bat_1_0", "#bat_3_1"];

async function checkClickAfterAnotherTab(page, isReloaded) {
  const mouse = new Mouse(page);
  await page.open(lesson, 1280, 800);
  await page.clickButton("Falling");
  await mouse.moveOnto(first);
  await mouse.down();
  await visitAnotherTab(page);
  mouse.letGoUnseen();
  await mouse.moveBy(40, 0);
  assert.equal(await drawn(page, first), "falling", "the wings follow a pointer that has no button down");
  await mouse.click(given);
  assert.equal((await page.boxes(`${given}[aria-pressed=true]`)).length, 1);
  assert.equal((await page.boxes(".alarm")).length, 0);
  if (isReloaded) {
    await page.visit(lesson);
    assert.equal(await drawn(page, first), "falling");
  } else {
    await page.clickButton("Undo");
    assert.equal(await drawn(page, first), "folded");
    assert(await page.run(() => document.querySelector(".tools button").disabled));
  }
}

async function checkPadAndFreshDrag(page) {
  const mouse = new Mouse(page);
  await page.open(lesson, 1280, 800);
  await mouse.moveOnto(first);
  await mouse.down();
  await mouse.moveBy(40, 0);
  assert.equal(await drawn(page, first), "level");
  mouse.letGoUnseen();
  await mouse.moveBy(5, 0);
  assert.equal(await drawn(page, first), "folded");
  await mouse.click(".axis:nth-child(2) .choose");
  assert.equal(await drawn(page, first), "rising");
  await mouse.moveOnto(first);
  await mouse.down();
  await mouse.moveBy(1400, 0);
  await mouse.up();
  await page.visit(lesson);
  assert.equal(await drawn(page, first), "level");
}

// Returns a function that picks from a list, in a way that the seed repeats.
function picker(seed) {
  return (choices) => choices[(seed = (seed * 48271) % 2147483647) % choices.length];
}

function wingsAlong(from, to) {
  if (Math.hypot(to.x - from.x, to.y - from.y) < 16) return undefined;
  const degrees = (Math.atan2(from.y - to.y, to.x - from.x) * 180) / Math.PI;
  return ["level", "rising", "falling"][Math.round((degrees + 360) / 60) % 3];
}

// The model knows what the hand did, whether or not the page heard of it.
async function checkRandomGestures(page, seed) {
  const [mouse, pick, steps] = [new Mouse(page), picker(seed), []];
  await page.open(lesson, 1280, 800);
  const written = async () => (await page.labels()).map((it) => it.match(/wings (\w+)/)[1]);
  const expected = await written();
  const isFree = (await page.labels()).map((it) => it.includes("folded"));
  const bats = (await page.boxes(".target")).map((it) => ({ x: it.x + it.width / 2, y: it.y + it.height / 2 }));
  const [fixed, free] = [bats[isFree.indexOf(false)], bats.filter((_, i) => isFree[i])];

  // The last three are the sky, the title and the panel's heading.
  const places = [...free.slice(0, 4), fixed, fixed, { x: 60, y: 500 }, { x: 100, y: 30 }, { x: 1000, y: 95 }];
  let [place, drag] = [places[0], undefined];
  await mouse.moveTo(place.x, place.y);
  for (let i = 0; i < 60; i++) {
    const step = pick(["move", "move", "move", "left", "left", "left", "right", "lose", "lose and press elsewhere"]);
    steps.push(step);
    if (step == "move") {
      place = pick(places);
      await mouse.moveTo(place.x, place.y);
    } else if (step.startsWith("lose")) {
      drag = undefined;
      mouse.letGoUnseen();
      if (step != "lose") {
        await visitAnotherTab(page);
        mouse.held.add("left");
      }
    } else if (mouse.held.has(step)) {
      await mouse.up(step);
      if (step == "left" && drag) {
        expected[bats.indexOf(drag)] = wingsAlong(drag, place) ?? expected[bats.indexOf(drag)];
        drag = undefined;
      }
    } else {
      if (step == "left" && mouse.held.size == 0 && free.includes(place)) drag = place;
      await mouse.down(step);
    }

    const where = `seed ${seed}, after ${steps.join(", ")}`;
    assert.deepEqual(await written(), expected, `the wrong wings are saved: ${where}`);
    if (step == "move" && mouse.held.size == 0) {
      const shown = await page.run(() => [...document.querySelectorAll(".perch .bat")].map((it) => it.dataset.wings ?? "folded"));
      assert.deepEqual(shown, expected, `a bat isn't drawn as it's saved: ${where}`);
    }
  }

  for (const button of mouse.held) await mouse.up(button);
}

await withPage(async (page) => {
  for (let seed = 1; seed <= 12; seed++) await checkRandomGestures(page, seed);
  for (const isReloaded of [true, false]) await checkClickAfterAnotherTab(page, isReloaded);
  await checkPadAndFreshDrag(page);
});
