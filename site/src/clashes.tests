import test_tabs { css, open_tab }
import ./comb { Axis }
import ./player { bat, number }
import ./roost { Wave }
import ./setter { Recipe, set_puzzle }
import ./sketch { read_sketch }

const left = Cell { q: 0, r: 0 }
const middle = Cell { q: 1, r: 0 }
const right = Cell { q: 2, r: 0 }

fn middle_clash(sketch: Str) -> Clash? { clash_at(read_sketch(sketch), middle) }

test middle_clash {
  "??  ?-  ?-" => :standoff(right)
  "?-  ?-  ??" => :standoff(left)
  "1-  2-  .." => :standoff(left)
  "2?  3-  3?" => :blocked(right)
  "??  1-  .." => :blocked(left)
  "3?  3-  2?" => :blocked(left)
  "..  1-  ??" => :blocked(right)
  "1?  4-  2?" => :lingers(3)
  "..  2-  .." => :lingers(1)
  "1?  3-  2?" => none
  "1?  4-  ??" => none
  "3?  3?  3?" => none
}

fn warning(sketch: Str) -> Text? { middle_clash(sketch)?.sentence() }

test warning {
  "?-  ?-"     => "This bat and its neighbor are waiting for each other, so neither could leave."
  "3?  2-"     => "This bat can’t leave that soon. Another is still at its wingtip."
  "..  2-"     => "Nothing blocks this bat’s wings, so it would leave in wave 1."
  "1?  6-  3?" => "This bat has room after wave 3, so it would leave in wave 4."
}

test "a full roost with one fact wrong always shows a clash" (seed: u32) {
  puzzle = set_puzzle(Recipe { radius: 2, last_wave: 5, depth: 1 }, seed)
  bats = puzzle.answer.bats
  answer = Map.of(bats.keys(), cell => (cell, marks.mark_of(bats[cell])))
  for cell, clue in puzzle.clues {
    for wave in 1..=5 {
      for wings in Axis.all {
        var tried = copy answer
        tried[cell] = marks.Mark { wave: clue.wave else Wave(wave), wings: clue.wings else wings }
        expect all_clashes(tried).is_empty() == (tried == answer)
      }
    }
  }
}

test "a bat that breaks the rule is flagged until it's mended" with test_tabs {
  tab = open_tab("/")
  number(tab, [(2, 0, 1), (3, 0, 3)])
  expect tab.count(css(".alarm")) == 1 and tab.count(css("#bat_3_0 .alarm")) == 1
  expect tab.texts(css(".message"))
    == ["This bat has room after wave 1, so it would leave in wave 2."]
  tab.click(bat(1, 0))
  expect tab.texts(css(".message"))
    == ["1 bat breaks the rule. Pick one that’s marked ! to see why."]
  number(tab, [(3, 0, 2)])
  expect tab.count(css(".alarm")) == 0 and not tab.has_text(css(".message"), "rule")
}

test "both bats of a standoff are flagged, and each says why" with test_tabs {
  // The bat at (2, 0) is given level wings.
  tab = open_tab("/?roost=lesson-4")
  tab.click(bat(1, 0))
  tab.click("Level")
  expect tab.count(css(".alarm")) == 2 and tab.count(css(".clashing")) == 2
  why = "This bat and its neighbor are waiting for each other, so neither could leave."
  for q in [1, 2] {
    tab.click(bat(q, 0))
    expect tab.count(css("#bat_{q}_0 .alarm")) == 1
    expect tab.texts(css(".message")) == [why]
    expect tab.attribute(bat(q, 0), "aria-description") == why
  }
}
