// What the tests share: roosts to try, steps to play on the page, and ways to read it back.
import test_tabs { BrowserTab, css }
import ./catalog { RoostId, find_roost }
import ./comb { Cell }
import ./game { Game }
import ./labels { axis_title }
import ./puzzle { Puzzle }
import ./sheet { Sheet }
import ./sketch { read_sketch }

pub fn roost_named(slug: Str) -> RoostId {
  find_roost(slug) else panic("there's no roost called {slug}")
}

// A game of two bats, `free` and `waiting`. The answer is `1/  2-`.
pub fn pair(saved: Sheet = Sheet {}) -> Game {
  Game(Puzzle.of(read_sketch("?/  2?")) else panic("it should be a puzzle"), saved: saved)
}

pub const free = Cell { q: 0, r: 0 }
pub const waiting = Cell { q: 1, r: 0 }

// The bats of the first lesson as (q, r, wave), worked out by hand:
//
//     ..  1\  1/  2-
//       1-  ..  4-  3/
//     ..  1/  1\  2-
pub const first_lesson: List<(Int, Int, Int)> = [
  (1, 0, 1), (2, 0, 1), (3, 0, 2),
  (0, 1, 1), (2, 1, 4), (3, 1, 3),
  (0, 2, 1), (1, 2, 1), (2, 2, 2),
]

pub fn bat(q: Int, r: Int) -> Text { css("#bat_{q}_{r}") }

pub fn click_all(tab: BrowserTab, targets: List<Text>) {
  for target in targets { tab.click(target) }
}

// Presses these keys, which have spaces between them.
pub fn press_all(tab: BrowserTab, keys: Str) {
  for key in keys.words() { tab.press(key) }
}

// Picks a bat, and presses these keys.
pub fn type_on(tab: BrowserTab, q: Int, r: Int, keys: Str) {
  tab.click(bat(q, r))
  press_all(tab, keys)
}

// Gives each of these bats, as (q, r, wave), its number from the pad.
pub fn number(tab: BrowserTab, bats: [(Int, Int, Int)]) {
  for (q, r, wave) in bats { click_all(tab, [bat(q, r), "Wave {wave}"]) }
}

// Writes on the selected bat, whichever clue it shows.
pub fn write_a_mark(tab: BrowserTab) {
  tab.click(if tab.is_enabled("Wave 1") { "Wave 1" } else { "Level" })
}

// Solves the open roost, which has this slug.
pub fn write_answer(tab: BrowserTab, slug: Str) {
  puzzle = roost_named(slug).puzzle()
  for cell, answer in puzzle.answer.bats {
    tab.click(bat(cell.q, cell.r))
    for (is_given, button) in [
      (puzzle.clues[cell].wave is not none, "Wave {answer.wave}"),
      (puzzle.clues[cell].wings is not none, Text(axis_title(answer.wings))),
    ] {
      if not is_given and not is_pressed(tab, button) { tab.click(button) }
    }
  }
}

pub fn is_pressed(tab: BrowserTab, target: Str) -> Bool {
  tab.attribute(target, "aria-pressed") == "true"
}

pub fn is_picked(tab: BrowserTab, q: Int, r: Int) -> Bool { is_pressed(tab, bat(q, r)) }

// One bat as it's drawn, in the notation of sketch.stet.
pub fn drawn(tab: BrowserTab, q: Int, r: Int) -> Text {
  wave = tab.texts(css("#bat_{q}_{r} .wave-badge")).first() else "?"
  wings = match tab.attribute(css("#bat_{q}_{r} .bat"), "data-wings") else "" {
    "level" => "-"
    "rising" => "/"
    "falling" => `\`
    else => "?"
  }

  wave + wings
}

// The top row of the first lesson, as it's drawn.
pub fn top_row(tab: BrowserTab) -> Text { [1, 2, 3].map(q => drawn(tab, q, 0)).join(" ") }

// All that a bat shows of its wave, whether that's a number or a note.
pub fn wave_shown(tab: BrowserTab, q: Int, r: Int) -> Text {
  tab.texts(css("#bat_{q}_{r} .wave-badge, #bat_{q}_{r} .note")).join(" ")
}
