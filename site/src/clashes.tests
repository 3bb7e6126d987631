import test_tabs { BrowserTab, css, open_tab }
import ./comb { Axis }
import ./helpers { bat, number, type_on }
import ./notes { Note }
import ./roost { Wave }
import ./setter { Recipe, set_puzzle }
import ./sketch { read_sketch }

const left = Cell { q: 0, r: 0 }
const middle = Cell { q: 1, r: 0 }
const right = Cell { q: 2, r: 0 }

fn middle_clash(sketch: Str) -> Clash? { clash_at(Sheet { marks: read_sketch(sketch) }, middle) }

test middle_clash {
  "??  ?-  ?-" => :standoff(right)
  "?-  ?-  ??" => :standoff(left)
  "1-  2-  .." => :standoff(left)
  "2?  3-  3?" => :blocked(right)
  "??  1-  .." => :blocked(left)
  "3?  3-  2?" => :blocked(left)
  "..  1-  ??" => :blocked(right)
  "1?  4-  2?" => :lingers(3)
  "..  2-  .." => :lingers(1)
  "1?  3-  2?" => none
  "1?  4-  ??" => none
  "3?  3?  3?" => none
}

fn warning(sketch: Str) -> Text? { middle_clash(sketch)?.sentence() }

test warning {
  "?-  ?-"     => "This bat and its neighbor are waiting for each other, so neither could leave."
  "3?  2-"     => "This bat can’t leave that soon. Another is still at its wingtip."
  "..  2-"     => "Nothing blocks this bat’s wings, so it would leave in wave 1."
  "1?  6-  3?" => "This bat has room after wave 3, so it would leave in wave 4."
}

// A row of three cells, each with a number, a note, "?" for neither or "." for no bat. The middle
// one has level wings.
fn noted_clash(row: Str) -> Clash? {
  var sheet = Sheet {}
  for q, word in row.words().list() {
    if word == "." { continue }
    cell = Cell { q: i8(q), r: 0 }
    wings = if cell == middle { Axis.level } else { none }
    sheet.marks[cell] = marks.Mark { wave: Wave.of(word.to_int() else 0), wings }
    if word.cut_text("..") is (lower, some(upper)) {
      sheet.notes[cell] = Note { lower: lower.to_int() else 1, upper: upper.to_int() }
    }
  }

  clash_at(sheet, middle)
}

test noted_clash {
  "3.. ..3 ."   => :blocked(left)
  ". 3 3..5"    => :blocked(right)
  "4 2..4 ?"    => :blocked(left)
  "3.. ..4 ?"   => none
  "8.. 2.. ?"   => none
  ". 2.. ."     => :lingers(1)
  "1 4..5 2"    => :lingers(3)
  "1 3..5 2"    => none
  "..2 4.. ."   => :lingers_past(3)
  "..2 6 4"     => :lingers_past(5)
  "1 5..6 2..3" => :lingers_past(4)
  "1 4..6 2..3" => none
  "..2 9 2.."   => none
  "..2 9 ?"     => none
  "..2 ? ..2"   => none
}

test "a full roost with one fact wrong always shows a clash" (seed: u32) {
  puzzle = set_puzzle(Recipe { radius: 2, last_wave: 5, depth: 1 }, seed)
  bats = puzzle.answer.bats
  answer = Map.of(bats.keys(), cell => (cell, marks.mark_of(bats[cell])))
  for cell, clue in puzzle.clues {
    for wave in 1..=5 {
      for wings in Axis.all {
        var tried = copy answer
        tried[cell] = marks.Mark { wave: clue.wave else Wave(wave), wings: clue.wings else wings }
        expect all_clashes(Sheet { marks: tried }).is_empty() == (tried == answer)
      }
    }
  }
}

test "a bat that breaks the rule is flagged until it's mended" with test_tabs {
  tab = open_tab("/")
  number(tab, [(2, 0, 1), (3, 0, 3)])
  expect tab.count(css(".alarm")) == 1 and tab.count(css("#bat_3_0 .alarm")) == 1
  expect tab.texts(css(".message"))
    == ["This bat has room after wave 1, so it would leave in wave 2."]
  tab.click(bat(1, 0))
  expect tab.texts(css(".message"))
    == ["1 bat breaks the rule. Pick one that’s marked ! to see why."]
  number(tab, [(3, 0, 2)])
  expect tab.count(css(".alarm")) == 0 and not tab.has_text(css(".message"), "rule")
}

test "both bats of a standoff are flagged, and each says why" with test_tabs {
  // The bat at (2, 0) is given level wings.
  tab = open_tab("/?roost=lesson-4")
  tab.click(bat(1, 0))
  tab.click("Level")
  expect tab.count(css(".alarm")) == 2 and tab.count(css(".clashing")) == 2
  why = "This bat and its neighbor are waiting for each other, so neither could leave."
  for q in [1, 2] {
    tab.click(bat(q, 0))
    expect tab.count(css("#bat_{q}_0 .alarm")) == 1
    expect tab.texts(css(".message")) == [why]
    expect tab.attribute(bat(q, 0), "aria-description") == why
  }

  tab.click(bat(0, 2))
  expect tab.texts(css(".message"))
    == ["2 bats break the rule. Pick one that’s marked ! to see why."]
}

// Every flagged bat, and the words for the selected one.
fn flags(tab: BrowserTab) -> (Int, List<Text>) {
  (tab.count(css(".alarm")), tab.texts(css(".clash")))
}

test "the warning counts notes" with test_tabs {
  tab = open_tab("/")
  type_on(tab, 3, 1, "n 3")
  type_on(tab, 2, 1, "b 3")
  expect flags(tab) == (1, ["This bat can’t leave that soon. Another is still at its wingtip."])
  type_on(tab, 2, 1, "b 4")
  expect flags(tab) == (0, [])
  tab.click("Start over")
  type_on(tab, 2, 2, "b 2")
  type_on(tab, 3, 1, "n 4")
  expect flags(tab)
    == (1, ["This bat has room after wave 2 at the latest, so it would leave by wave 3."])
  tab.click("Start over")
  type_on(tab, 1, 2, "n 2")
  expect flags(tab) == (1, ["Nothing blocks this bat’s wings, so it would leave in wave 1."])
}
