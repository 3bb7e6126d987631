import json
import test_tabs { BrowserTab, css, open_blank_tab, open_tab, wait }
import ./catalog { first_roost }
import ./helpers { bat, click_all, drawn, first_lesson, number, press_all, top_row }
import ./progress { Progress }
import ./roost { Wave }

with test_tabs

test "Undo and Redo go through the moves, and a new move ends Redo" {
  tab = open_tab("/")
  expect tab.is_disabled("Undo") and tab.is_disabled("Redo")
  number(tab, [(1, 0, 1), (2, 0, 3)])
  tab.click("Undo")
  expect drawn(tab, 1, 0) == `1\` and drawn(tab, 2, 0) == "?/"
  tab.click("Redo")
  expect drawn(tab, 2, 0) == "3/"
  tab.click("Undo")
  number(tab, [(3, 0, 2)])
  expect tab.is_disabled("Redo")
}

test "Undo keeps the last thousand steps" {
  set_time_limit(240s)
  tab = open_tab("/?roost=lesson-2")
  click_all(tab, ["Falling", bat(2, 0)])
  for _ in 0..1000 { tab.click("Level") }
  for _ in 0..999 { tab.click("Undo") }
  expect tab.is_enabled("Undo")
  tab.click("Undo")
  expect tab.is_disabled("Undo") and drawn(tab, 2, 0) == "1?" and drawn(tab, 1, 0) == `1\`
}

test "starting over clears the roost, and can be undone" {
  tab = open_tab("/")
  expect tab.is_disabled("Start over")
  number(tab, [(1, 0, 1), (2, 0, 3)])
  tab.click("Start over")
  expect tab.is_visible("0 of 9 bats awake") and tab.is_disabled("Start over")
  tab.click("Undo")
  expect drawn(tab, 1, 0) == `1\` and drawn(tab, 2, 0) == "3/"
}

test "one Undo too many doesn't lose the replay of a solved roost" {
  tab = open_tab("/")
  number(tab, first_lesson)
  tab.click("Start over")
  number(tab, [(1, 0, 1), (2, 0, 3)])
  for _ in 0..3 { tab.click("Undo") }
  expect tab.is_visible("Watch again")
  for _ in 0..3 { tab.click("Redo") }
  expect top_row(tab) == `1\ 3/ ?-`
}

fn corners(tab: BrowserTab) -> Text { "{drawn(tab, 1, 0)} {drawn(tab, 2, 2)}" }

fn all_but_the_last_bat() -> Text {
  var kept = Progress {}
  for (q, r, wave) in first_lesson[..8] {
    cell = Cell { q: i8(q), r: i8(r) }
    _ = kept.play("lesson-1", first_roost.puzzle(), cell, :set_wave(Wave(wave)))
  }

  json.encode(kept)
}

type Press = start_over | wrong_number | right_number | undo | redo

// The last bat's right number wins the game, until it has been started over.
test "Redo brings back all that Undo takes, step by step" (presses: [Press; 6]) {
  set_time_limit(240s)
  tab = open_blank_tab()
  tab.store(:local, "progress", all_but_the_last_bat())
  tab.visit("/")
  tab.click(bat(2, 2))
  for press in presses {
    match press {
      :start_over => if tab.is_enabled("Start over") { tab.click("Start over") }
      :wrong_number => tab.press("3")
      :right_number => tab.press("2")
      :undo => tab.press("ctrl+z")
      :redo => tab.press("ctrl+y")
    }
  }

  var undone = List<Text>()
  loop {
    shown = corners(tab)
    tab.press("ctrl+z")
    if corners(tab) == shown { break }
    undone.push(shown)
  }

  for shown in undone.reversed() {
    tab.press("ctrl+y")
    expect corners(tab) == shown
  }
}

test "two tabs share a game, and neither can undo the other's moves" {
  (one, two) = (open_tab("/"), open_tab("/"))
  number(one, [(1, 0, 1)])
  number(two, [(2, 0, 3)])
  number(one, [(3, 0, 2)])
  wait(1s)
  for tab in [one, two] { expect top_row(tab) == `1\ 3/ 2-` }

  expect two.is_disabled("Undo")
  one.click("Undo")
  expect one.is_disabled("Undo") and drawn(one, 2, 0) == "3/"
}

test "a move that changes nothing isn't a step to undo" {
  tab = open_tab("/")
  tab.press("l")
  tab.press("backspace")
  expect tab.is_disabled("Undo")
}

test "Undo ends at a reload, and doesn't reach back into another roost" {
  tab = open_tab("/")
  number(tab, [(1, 0, 1)])
  tab.reload()
  expect tab.is_disabled("Undo")
  number(tab, [(2, 0, 1)])
  tab.click("Roosts")
  tab.click("Nook 1")
  tab.back()
  expect tab.is_disabled("Undo") and drawn(tab, 2, 0) == "1/"
}

test "Start over can still be undone after a move in another tab's roost" {
  (one, two) = (open_tab("/?roost=lesson-1"), open_tab("/?roost=lesson-2"))
  number(one, [(1, 0, 1)])
  one.click("Start over")
  two.press("l")
  wait(1s)
  one.press("ctrl+z")
  expect top_row(one) == `1\ ?/ ?-`
}

test "another tab ends Undo and Redo just when it changes this game" {
  set_time_limit(120s)
  one = open_tab("/?roost=lesson-2")
  press_all(one, "l r ctrl+z")
  slug = each("lesson-2", "lesson-4")
  two = open_tab("/?roost={slug}")
  (keys, is_a_change) = each(("right", false), ("f", true), ("shift+f", true), ("f ctrl+z", false))
  press_all(two, keys)
  wait(1s)
  has_ended = slug == "lesson-2" and is_a_change
  expect one.is_disabled("Undo") == has_ended and one.is_disabled("Redo") == has_ended
  shown = drawn(one, 1, 0)
  for (key, expected) in [("ctrl+y", "1/"), ("ctrl+z", "1-"), ("ctrl+z", "1?")] {
    one.press(key)
    expect drawn(one, 1, 0) == if has_ended { shown } else { expected }
  }
}
