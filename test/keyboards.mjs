#!/usr/bin/env node
// The letter keys, on keyboards other than a US one, which is all that a page test has.
import assert from "node:assert/strict";
import { withPage } from "./support/page.mjs";

const [ctrl, shift] = [2, 8];

async function type(page, key, code, modifiers = 0) {
  for (const type of ["keyDown", "keyUp"]) await page.send("Input.dispatchKeyEvent", { type, key, code, modifiers });
}

async function checkRussian(page) {
  await page.open("/?roost=lesson-3", 1280, 800);
  await type(page, "д", "KeyL");
  await type(page, "К", "KeyR", shift);
  assert.match((await page.labels())[0], /wings level, not rising$/);
  await page.click("#bat_0_1");
  await type(page, "т", "KeyN");
  await type(page, "2", "Digit2");
  assert.equal(await page.run(() => document.querySelector("#bat_0_1 .note")?.textContent), "2+");
  await type(page, "я", "KeyZ", ctrl);
  assert.equal((await page.boxes(".note")).length, 0);
  await type(page, "р", "KeyH");
  assert.equal((await page.boxes(".hint")).length, 1);
}

async function checkDvorak(page) {
  await page.open("/?roost=lesson-3", 1280, 800);
  await type(page, "p", "KeyR");
  assert.match((await page.labels())[0], /wings folded$/);
  await type(page, "r", "KeyO");
  assert.match((await page.labels())[0], /wings rising$/);
}

// What each layout types in these places. Some of the Arabic, Hindi and Thai letters are marks, or
// are two characters.
const places = "q w e r t y u i o p a s d f g h j k l z x c v b n m".split(" ");
const otherAlphabets = {
  Russian: "й ц у к е н г ш щ з ф ы в а п р о л д я ч с м и т ь",
  Greek: "; ς ε ρ τ υ θ ι ο π α σ δ φ γ η ξ κ λ ζ χ ψ ω β ν μ",
  Hebrew: "/ ' ק ר א ט ו ן ם פ ש ד ג כ ע י ח ל ך ז ס ב ה נ מ צ",
  Arabic: "ض ص ث ق ف غ ع ه خ ح ش س ي ب ل ا ت ن م ئ ء ؤ ر لا ى ة",
  Hindi: "ौ ै ा ी ू ब ह ग द ज ो े ् ि ु प र क त ॆ ं म न व ल स",
  Thai: "ๆ ไ ำ พ ะ ั ี ร น ย ฟ ห ก ด เ ้ ่ า ส ผ ป แ อ ิ ื ท",
};
const latinAlphabets = {
  Dvorak: "' , . p y f g c r l a o e u i d h t n ; q j k x b m",
  Bépo: "b é p o è Dead v d l j a u i e , c t s r à y x . k ' q",
  "Turkish F": "f g ğ ı o d r n h p u i e a ü t k m l j ö v c ç z s",
};

// With Shift, these keys type something other than a capital.
const shifted = { "م": "/", "ب": "]", "ق": "ٌ", "ך": "L", "ר": "R", "כ": "F", ";": ":", ",": "<", ".": ">", "'": '"' };

// What a key does, alone, with Shift, with Caps Lock and with Ctrl, where any command would show.
function outcomes(page, letter, code) {
  const upper = letter == "Dead" ? letter : letter.toUpperCase();
  const events = [{ key: letter }, { key: shifted[letter] ?? upper, shiftKey: true }, { key: upper }, { key: letter, ctrlKey: true }];
  return page.run(async (events, code) => {
    const found = [];
    const send = async (event) => {
      document.querySelector("#bat_2_0").dispatchEvent(new KeyboardEvent("keydown", { ...event, bubbles: true }));
      await new Promise((resolve) => setTimeout(resolve));
    };

    for (const event of events) {
      document.querySelector("#bat_2_0").dispatchEvent(new MouseEvent("click", { bubbles: true }));
      for (const key of ["Escape", "1", "Backspace", "2", "3"]) await send({ key });
      await send({ key: "z", ctrlKey: true });
      await send({ ...event, code });
      found.push([...document.querySelectorAll(".pad [aria-pressed=true], .hint li")].map((it) => it.ariaLabel ?? it.textContent).join());
    }

    return found;
  }, events, code);
}

async function checkEveryKey(page) {
  await page.open("/?roost=lesson-3", 1280, 800);
  const codeOf = (place) => `Key${place.toUpperCase()}`;
  const onUsKeyboard = {};
  for (const place of places) onUsKeyboard[place] = await outcomes(page, place, codeOf(place));
  const nothing = Array(4).fill("Wave 2");
  assert.deepEqual(places.filter((it) => `${onUsKeyboard[it]}` != `${nothing}`), [..."ryfhlzbn"]);

  for (const [name, letters] of Object.entries({ ...otherAlphabets, ...latinAlphabets })) {
    for (const [i, letter] of letters.split(" ").entries()) {
      const expected = onUsKeyboard[name in otherAlphabets ? places[i] : letter] ?? nothing;
      assert.deepEqual(await outcomes(page, letter, codeOf(places[i])), expected, `${name}: ${letter}, in ${places[i]}'s place`);
    }
  }
}

await withPage(async (page) => {
  await checkEveryKey(page);
  await checkRussian(page);
  await checkDvorak(page);
});
