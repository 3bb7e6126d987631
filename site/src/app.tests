import test_tabs { css, open_tab, wait }
import ./catalog { RoostId }
import ./comb { Axis }
import ./helpers { bat, drawn, first_lesson, number, type_on }
import ./labels { axis_title }
import ./slow_model { waves_by_watching }

with test_tabs

test "a newcomer gets the first lesson, with every bat's wings drawn" {
  tab = open_tab("/")
  expect tab.texts(css("h2")) == ["Lesson 1: Count the waves"]
  expect tab.count(css(".perch")) == 9
  expect first_lesson.map(((q, r, _)) => drawn(tab, q, r)).join(" ") == `?\ ?/ ?- ?- ?- ?/ ?/ ?\ ?-`
  expect tab.texts(css(".waves button")) == ["1", "2", "3", "4"]
  expect tab.is_visible("0 of 9 bats awake")
}

test "the first lesson plays as README.md shows, through to the flight" {
  tab = open_tab("/?roost=lesson-1")
  number(tab, [(1, 0, 1), (2, 0, 1), (0, 1, 1), (0, 2, 1), (1, 2, 1)])
  number(tab, [(3, 0, 2), (2, 2, 2)])
  number(tab, [(3, 1, 3)])
  type_on(tab, 2, 1, "4")
  expect first_lesson.map(((q, r, _)) => drawn(tab, q, r)).join(" ") == `1\ 1/ 2- 1- 4- 3/ 1/ 1\ 2-`
  wait(6s)
  expect tab.is_visible("The roost is empty: 9 bats in 4 waves.")
}

test "a number is written, changed, taken off and erased" {
  tab = open_tab("/")
  tab.click(bat(2, 1))
  expect tab.is_disabled("Erase")
  tab.click("Wave 3")
  expect drawn(tab, 2, 1) == "3-" and tab.is_visible("1 of 9 bats awake")
  expect tab.attribute(bat(2, 1), "aria-label") == "Row 2, column 5: wave 3, wings level (given)"
  expect tab.texts(css(".pad [aria-pressed=true]")) == ["3", "Level"]
  tab.click("Wave 4")
  expect drawn(tab, 2, 1) == "4-"
  tab.click("Wave 4")
  expect drawn(tab, 2, 1) == "?-" and tab.is_visible("0 of 9 bats awake")
  tab.click("Wave 2")
  tab.click("Erase")
  expect drawn(tab, 2, 1) == "?-"
}

test "given wings can't be changed" {
  tab = open_tab("/")
  expect tab.is_disabled("Level") and tab.is_disabled("Rule out level")
  expect not tab.is_disabled("Wave 1")
}

test "the cells at the selected bat's wingtips are outlined" {
  tab = open_tab("/")
  tab.click(bat(3, 1))
  expect tab.attribute(css(".selection"), "transform") == "translate(303.1 75.0)"
  expect tab.count(css(".wingtip")) == 2
  expect tab.count(css(`.wingtip[transform^="translate(259.8 150.0)"]`)) == 1
  expect tab.count(css(`.wingtip[transform^="translate(346.4 0.0)"]`)) == 1
}

test "the roost is solved by its last right number, and not by a wrong one" {
  tab = open_tab("/")
  number(tab, first_lesson[..8])
  number(tab, [(2, 2, 3)])
  expect tab.is_visible("9 of 9 bats awake") and not tab.is_visible("Watch again")
  tab.click("Wave 2")
  expect tab.is_visible("Watch again")
}

test "the largest roost and its pad fit on a phone" {
  tab = open_tab("/?roost=canopy-1")
  tab.resize(375, 667)
  expect not tab.overflows_horizontally(css("html"))
  for target in [css(".board"), "Wave 9", "Hint"] {
    box = tab.bounding_box(target)
    expect box.x >= 0.0 and box.x + box.width <= 375.0 and box.y + box.height <= 667.0
  }
}

test "the roost is still there when a laptop's window is zoomed to 400%" {
  tab = open_tab("/?roost=nook-1")
  tab.resize(320, 200)
  expect tab.bounding_box(css(".board")).width >= 300.0
}

test "in a window of any shape, the roost can be read and nothing is cut off at the side" {
  set_time_limit(240s)
  tab = open_tab("/?roost=canopy-1")
  for width in [320, 427, 560, 568, 667, 820, 834, 1280] {
    for height in [200, 320, 560, 568, 1100] {
      tab.resize(width, height)
      bat_width = tab.bounding_boxes(css(".hollow"))[0].width
      boxes = [css(".board"), css(".panel"), "How to play"].map(it => tab.bounding_box(it))
      is_whole = boxes.all(box => box.x >= 0.0 and box.x + box.width <= F64(width))
      expect (width, height, bat_width >= 20.0, is_whole) == (width, height, true, true)
    }
  }
}

test "a whole roost is played from the pad, and flies in the order that its drawn wings allow" {
  set_time_limit(120s)
  tab = open_tab("/?roost=nook-2")
  puzzle = RoostId.numbered(:nook, 2).puzzle()
  for cell, clue in puzzle.clues {
    answer = puzzle.answer.bats[cell]
    expect drawn(tab, cell.q, cell.r).starts_with("?") == (clue.wave is none)
    expect drawn(tab, cell.q, cell.r).ends_with("?") == (clue.wings is none)
    expect tab.count(css("#bat_{cell.q}_{cell.r} .given")) == if clue.wave is none { 0 } else { 1 }
    tab.click(bat(cell.q, cell.r))
    if clue.wave is none { tab.click("Wave {answer.wave}") }
    if clue.wings is none { tab.click(axis_title(answer.wings)) }
  }

  expect tab.count(css(".given-wings")) == puzzle.clues.count((_, clue) => clue.wings is not none)
  wings = Map.of(puzzle.clues.keys(), cell => {
    name = tab.attribute(css("#bat_{cell.q}_{cell.r} .bat"), "data-wings") else ""
    (cell, Axis.from_name(name) else panic("a bat's wings are folded"))
  })

  for wave in 0..=5 {
    for cell, leaves in waves_by_watching(wings) {
      expect (tab.count(css("#bat_{cell.q}_{cell.r}.flown")) == 1) == (leaves <= wave)
    }

    wait(1400ms)
  }

  expect tab.count(css(".flown")) == puzzle.clues.size
}

test "wings are turned the way that they're named" {
  set_time_limit(120s)
  tab = open_tab("/")

  // These are a rising, a level and a falling bat. A bat's first wing is its right one.
  tilts = ["2_0", "3_0", "1_0"].map(id => {
    right = tab.bounding_box(css("#bat_{id} .bat > .wing"))
    left = tab.bounding_box(css("#bat_{id} .bat > g > .wing"))
    expect right.x > left.x
    right.y - left.y
  })

  expect tilts[0] < -30.0 and tilts[1].abs() < 1.0 and tilts[2] > 30.0
}

test "random use never breaks the page" {
  set_time_limit(120s)
  open_tab(each("/", "/?roost=nook-3")).run_random_steps(150)
}
