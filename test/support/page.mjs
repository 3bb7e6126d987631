// Opens the built site in Chromium, for the scripts that need more than a page test has: the pixels
// of something other than a canvas, or input that its steps can't give.
import { spawn } from "node:child_process";
import { once } from "node:events";
import { mkdtempSync, readFile, rmSync } from "node:fs";
import { createServer } from "node:http";
import { tmpdir } from "node:os";
import { extname, join } from "node:path";
import { inflateSync } from "node:zlib";

const types = { ".html": "text/html", ".js": "text/javascript", ".css": "text/css" };

function serveSite() {
  return createServer((request, response) => {
    const path = new URL(request.url, "http://127.0.0.1").pathname.replace(/^\/$/, "/index.html");
    readFile(join(process.env.SITE, path), (error, body) => {
      response.writeHead(error ? 404 : 200, { "content-type": types[extname(path)] ?? "" }).end(body);
    });
  }).listen(0, "127.0.0.1");
}

// Returns a function that sends one command of the DevTools protocol, and waits for its result.
function connect(browser) {
  const waiting = [];
  let unread = "";
  browser.stdio[4].setEncoding("utf8").on("data", (text) => {
    const messages = (unread + text).split("\0");
    unread = messages.pop();
    for (const message of messages.map((it) => JSON.parse(it))) waiting[message.id]?.(message);
  });

  return (method, params, sessionId) => new Promise((resolve, reject) => {
    const id = waiting.push(({ result, error }) => (error ? reject(Error(error.message)) : resolve(result))) - 1;
    browser.stdio[3].write(JSON.stringify({ id, method, params, sessionId }) + "\0");
  });
}

// Returns a function from a point to its [red, green, blue]. Asked for speed, Chromium writes each
// row as its difference from the one above.
function readPng(png) {
  const parts = [];
  for (let at = 8; at < png.length; at += 12 + png.readUInt32BE(at)) {
    if (png.toString("latin1", at + 4, at + 8) == "IDAT") parts.push(png.subarray(at + 8, at + 8 + png.readUInt32BE(at)));
  }

  const bytes = inflateSync(Buffer.concat(parts));
  const channels = png[25] == 6 ? 4 : 3;
  const stride = 1 + png.readUInt32BE(16) * channels;
  for (let row = 0; row < bytes.length; row += stride) {
    if (bytes[row] != 2) throw Error(`the picture uses PNG filter ${bytes[row]}`);
    if (row > 0) for (let at = row + 1; at < row + stride; at++) bytes[at] += bytes[at - stride];
  }

  return (x, y) => [0, 1, 2].map((i) => bytes[Math.floor(y) * stride + 1 + Math.floor(x) * channels + i]);
}

export const overlap = (a, b) => a.left < b.right && b.left < a.right && a.top < b.bottom && b.top < a.bottom;

// The waves of Lesson 1, for Page.number.
export const firstLesson = Object.entries({ "1_0": 1, "2_0": 1, "3_0": 2, "0_1": 1, "2_1": 4, "3_1": 3, "0_2": 1, "1_2": 1, "2_2": 2 });

class Page {
  constructor(send, origin) { Object.assign(this, { send, origin }); }

  // Runs a function in the page, and waits for what that draws.
  async run(code, ...args) {
    const expression = `(async () => {
      const result = await (${code})(...${JSON.stringify(args)});
      await new Promise(requestAnimationFrame);
      return result;
    })()`;
    const reply = await this.send("Runtime.evaluate", { expression, awaitPromise: true, returnByValue: true });
    if (reply.exceptionDetails) throw Error(reply.result.description);
    return reply.result.value;
  }

  async waitFor(selector) {
    await this.run(async (it) => {
      while (!document.querySelector(it)) await new Promise(requestAnimationFrame);
    }, selector);
  }

  // This is a first visit, with nothing saved.
  async open(address, width, height) {
    await this.resize(width, height);
    await this.send("Storage.clearDataForOrigin", { origin: this.origin, storageTypes: "local_storage" });
    await this.visit(address);
  }

  async visit(address) {
    await this.send("Page.navigate", { url: this.origin + address });
    await this.waitFor(".board");
  }

  async resize(width, height) {
    Object.assign(this, { width, height });
    await this.send("Emulation.setDeviceMetricsOverride", { width, height, deviceScaleFactor: 1, mobile: false });
  }

  click(selector) {
    return this.run((it) => document.querySelector(it).dispatchEvent(new MouseEvent("click", { bubbles: true })), selector);
  }

  // Clicks the button that has this name, without moving the pointer.
  clickButton(name, times = 1) {
    return this.run(async (wanted, count) => {
      const button = [...document.querySelectorAll("button")].find((it) => (it.ariaLabel ?? it.textContent) == wanted);
      if (!button) throw Error(`there's no button called ${wanted}`);
      for (let i = 0; i < count; i++) {
        button.click();
        await new Promise((resolve) => setTimeout(resolve));
      }
    }, name, times);
  }

  async number(bats) {
    for (const [bat, wave] of bats) {
      await this.click(`#bat_${bat}`);
      await this.clickButton(`Wave ${wave}`);
    }
  }

  // What a screen reader says of each bat.
  labels() {
    return this.run(() => [...document.querySelectorAll(".perch")].map((it) => it.ariaLabel));
  }

  boxes(selector) {
    return this.run((it) => [...document.querySelectorAll(it)].map((each) => each.getBoundingClientRect().toJSON()), selector);
  }

  // Holds every animation and transition at this many milliseconds from its start.
  freeze(time) {
    return this.run((at) => document.getAnimations().forEach((it) => { it.pause(); it.currentTime = at; }), time);
  }

  async picture() {
    const { data } = await this.send("Page.captureScreenshot", { optimizeForSpeed: true });
    return readPng(Buffer.from(data, "base64"));
  }

  // Hidden elements keep their places, so nothing else in the picture changes.
  hide(selector) {
    return this.run((it) => document.querySelectorAll(it).forEach((each) => { each.style.visibility = "hidden"; }), selector);
  }

  unhide(selector) {
    return this.run((it) => document.querySelectorAll(it).forEach((each) => { each.style.visibility = ""; }), selector);
  }

  // Finds out where some elements show, by hiding them. It returns a function that lists the points
  // of a box whose color they change by more than `least`, out of 255.
  async whereShown(selector) {
    const shown = await this.picture();
    await this.hide(selector);
    const hidden = await this.picture();
    await this.unhide(selector);
    return (box, least = 0) => {
      const points = [];
      for (let y = Math.max(0, Math.floor(box.top)); y < Math.min(this.height, box.bottom); y++) {
        for (let x = Math.max(0, Math.floor(box.left)); x < Math.min(this.width, box.right); x++) {
          const without = hidden(x, y);
          if (shown(x, y).some((value, i) => Math.abs(value - without[i]) > least)) points.push({ x, y });
        }
      }

      return points;
    };
  }
}

export async function withPage(steps) {
  const server = serveSite();
  const profile = mkdtempSync(join(tmpdir(), "roost-"));
  const flags = ["--headless", "--remote-debugging-pipe", "--hide-scrollbars", `--user-data-dir=${profile}`];

  // With these, two pictures of a frozen page are the same to the last bit.
  flags.push("--disable-partial-raster", "--disable-threaded-animation");

  // This goes by the same setting as Stet's own page tests.
  if (process.env.STET_NO_BROWSER_SANDBOX == "1") flags.push("--no-sandbox");
  const browser = spawn(process.env.CHROME_PATH ?? "chromium", flags, {
    stdio: ["ignore", "ignore", "ignore", "pipe", "pipe"],
    timeout: 300_000,
  });

  const send = connect(browser);
  const closed = once(browser, "close");
  try {
    const { targetId } = await send("Target.createTarget", { url: "about:blank" });
    const { sessionId } = await send("Target.attachToTarget", { targetId, flatten: true });
    const origin = `http://127.0.0.1:${server.address().port}`;
    const done = steps(new Page((method, params) => send(method, params, sessionId), origin));
    await Promise.race([done, closed.then(() => { throw Error("Chromium ended early"); })]);
  } finally {
    // Unlike a signal, this has Chromium finish with its profile before it ends.
    send("Browser.close");
    await closed;
    server.close();
    rmSync(profile, { recursive: true, maxRetries: 5 });
  }
}
