// What the page tests use to play, and to read the roost back from its drawing.
import test_tabs { BrowserTab, css }
import ./catalog { find_roost }
import ./labels { axis_title }

pub fn bat(q: Int, r: Int) -> Text { css("#bat_{q}_{r}") }

// One bat as it's drawn, in the notation of sketch.stet.
pub fn drawn(tab: BrowserTab, q: Int, r: Int) -> Text {
  wave = tab.texts(css("#bat_{q}_{r} .wave-badge")).first() else "?"
  wings = match tab.attribute(css("#bat_{q}_{r} .bat"), "data-wings") else "" {
    "level" => "-"
    "rising" => "/"
    "falling" => `\`
    else => "?"
  }

  wave + wings
}

// The bats of the first lesson as (q, r, wave), worked out by hand:
//
//     ..  1\  1/  2-
//       1-  ..  4-  3/
//     ..  1/  1\  2-
pub const first_lesson: List<(Int, Int, Int)> = [
  (1, 0, 1), (2, 0, 1), (3, 0, 2),
  (0, 1, 1), (2, 1, 4), (3, 1, 3),
  (0, 2, 1), (1, 2, 1), (2, 2, 2),
]

pub fn number(tab: BrowserTab, bats: [(Int, Int, Int)]) {
  for (q, r, wave) in bats {
    tab.click(bat(q, r))
    tab.click("Wave {wave}")
  }
}

// Writes on the selected bat, whichever clue it shows.
pub fn write_a_mark(tab: BrowserTab) {
  tab.click(if tab.is_enabled("Wave 1") { "Wave 1" } else { "Level" })
}

// Writes the answer on the open roost, which has this slug.
pub fn solve(tab: BrowserTab, slug: Str) {
  puzzle = (find_roost(slug) else panic("there's no roost called {slug}")).puzzle()
  for cell, answer in puzzle.answer.bats {
    tab.click(bat(cell.q, cell.r))
    for (is_given, button) in [
      (puzzle.clues[cell].wave is not none, "Wave {answer.wave}"),
      (puzzle.clues[cell].wings is not none, Text(axis_title(answer.wings))),
    ] {
      if not is_given and tab.attribute(button, "aria-pressed") != "true" { tab.click(button) }
    }
  }
}

// Picks a bat, and presses these keys, which have spaces between them.
pub fn type_on(tab: BrowserTab, q: Int, r: Int, keys: Str) {
  tab.click(bat(q, r))
  for key in keys.words() { tab.press(key) }
}

// All that a bat shows of its wave, whether that's a number or a note.
pub fn wave_shown(tab: BrowserTab, q: Int, r: Int) -> Text {
  tab.texts(css("#bat_{q}_{r} .wave-badge, #bat_{q}_{r} .note")).join(" ")
}
