// What the page tests use to play, and to read the roost back from its drawing.
import test_tabs { BrowserTab, css }

pub fn bat(q: Int, r: Int) -> Text { css("#bat_{q}_{r}") }

// One bat as it's drawn, in the notation of sketch.stet.
pub fn drawn(tab: BrowserTab, q: Int, r: Int) -> Text {
  wave = tab.texts(css("#bat_{q}_{r} .wave-badge")).first() else "?"
  wings = match tab.attribute(css("#bat_{q}_{r} .bat"), "data-wings") else "" {
    "level" => "-"
    "rising" => "/"
    "falling" => `\`
    else => "?"
  }

  wave + wings
}

// The bats of the first lesson as (q, r, wave), worked out by hand:
//
//     ..  1\  1/  2-
//       1-  ..  4-  3/
//     ..  1/  1\  2-
pub const first_lesson: List<(Int, Int, Int)> = [
  (1, 0, 1), (2, 0, 1), (3, 0, 2),
  (0, 1, 1), (2, 1, 4), (3, 1, 3),
  (0, 2, 1), (1, 2, 1), (2, 2, 2),
]

pub fn number(tab: BrowserTab, bats: [(Int, Int, Int)]) {
  for (q, r, wave) in bats {
    tab.click(bat(q, r))
    tab.click("Wave {wave}")
  }
}

// Writes on the selected bat, whichever clue it shows.
pub fn write_a_mark(tab: BrowserTab) {
  tab.click(if tab.is_enabled("Wave 1") { "Wave 1" } else { "Level" })
}
