#!/usr/bin/env node
// A pointer changes a bat's wings only by one unbroken drag that began on that bat. A page test
// can't keep a release from the page, so these send the mouse's events one by one.
import assert from "node:assert/strict";
import { withPage } from "./support/page.mjs";

const lesson = "/?roost=lesson-2";
const bits = { left: 1, right: 2 };

class Mouse {
  held = new Set();

  constructor(page) { this.page = page; }

  send(type, button = [...this.held][0] ?? "none") {
    const buttons = [...this.held].reduce((sum, it) => sum + bits[it], 0);
    const clickCount = type == "mouseMoved" ? 0 : 1;
    return this.page.send("Input.dispatchMouseEvent", { type, ...this.at, button, buttons, clickCount });
  }

  moveTo(x, y) {
    this.at = { x, y };
    return this.send("mouseMoved");
  }

  moveBy(across, down) { return this.moveTo(this.at.x + across, this.at.y + down); }

  async moveOnto(selector) {
    const [box] = await this.page.boxes(selector);
    await this.moveTo(box.x + box.width / 2, box.y + box.height / 2);
  }

  down(button = "left") {
    this.held.add(button);
    return this.send("mousePressed", button);
  }

  up(button = "left") {
    this.held.delete(button);
    return this.send("mouseReleased", button);
  }

  async click(selector) {
    await this.moveOnto(selector);
    await this.down();
    await this.up();
  }

  letGoUnseen() { this.held.clear(); }
}

async function visitAnotherTab(page) {
  const { targetId } = await page.send("Target.createTarget", { url: "about:blank" });
  await page.send("Target.closeTarget", { targetId });
  await page.send("Page.bringToFront");
}

const drawn = (page, bat) => page.run((it) => document.querySelector(`${it} .bat`).dataset.wings ?? "folded", bat);

// These are the first bat of the top row, and the last of the middle row, whose wings are given.
const [first, given] = ["#bat_1_0", "#bat_3_1"];

async function checkClickAfterAnotherTab(page, isReloaded) {
  const mouse = new Mouse(page);
  await page.open(lesson, 1280, 800);
  await page.press("Falling");
  await mouse.moveOnto(first);
  await mouse.down();
  await visitAnotherTab(page);
  mouse.letGoUnseen();
  await mouse.moveBy(40, 0);
  assert.equal(await drawn(page, first), "falling", "the wings follow a pointer that has no button down");
  await mouse.click(given);
  assert.equal((await page.boxes(`${given}[aria-pressed=true]`)).length, 1);
  assert.equal((await page.boxes(".alarm")).length, 0);
  if (isReloaded) {
    await page.visit(lesson);
    assert.equal(await drawn(page, first), "falling");
  } else {
    await page.press("Undo");
    assert.equal(await drawn(page, first), "folded");
    assert(await page.run(() => document.querySelector(".tools button").disabled));
  }
}

async function checkPadAndFreshDrag(page) {
  const mouse = new Mouse(page);
  await page.open(lesson, 1280, 800);
  await mouse.moveOnto(first);
  await mouse.down();
  await mouse.moveBy(40, 0);
  assert.equal(await drawn(page, first), "level");
  mouse.letGoUnseen();
  await mouse.moveBy(5, 0);
  assert.equal(await drawn(page, first), "folded");
  await mouse.click(".axis:nth-child(2) .choose");
  assert.equal(await drawn(page, first), "rising");
  await mouse.moveOnto(first);
  await mouse.down();
  await mouse.moveBy(1400, 0);
  await mouse.up();
  await page.visit(lesson);
  assert.equal(await drawn(page, first), "level");
}

await withPage(async (page) => {
  for (const isReloaded of [true, false]) await checkClickAfterAnotherTab(page, isReloaded);
  await checkPadAndFreshDrag(page);
});
