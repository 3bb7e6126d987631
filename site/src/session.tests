import json
import test_tabs { BrowserTab, css, open_blank_tab, open_tab, wait }
import ./catalog { first_roost }
import ./helpers { bat, click_all, drawn, first_lesson, is_pressed, number, press_all }

with test_tabs

fn top_row(tab: BrowserTab) -> Text { [1, 2, 3].map(q => drawn(tab, q, 0)).join(" ") }

test "Undo and Redo go through the moves, and a new move ends Redo" {
  tab = open_tab("/")
  expect tab.is_disabled("Undo") and tab.is_disabled("Redo")
  number(tab, [(1, 0, 1), (2, 0, 3)])
  tab.click("Undo")
  expect drawn(tab, 1, 0) == `1\` and drawn(tab, 2, 0) == "?/"
  tab.click("Redo")
  expect drawn(tab, 2, 0) == "3/"
  tab.click("Undo")
  number(tab, [(3, 0, 2)])
  expect tab.is_disabled("Redo")
}

test "Undo keeps the last thousand steps" {
  set_time_limit(240s)
  tab = open_tab("/?roost=lesson-2")
  click_all(tab, ["Falling", bat(2, 0)])
  for _ in 0..1000 { tab.click("Level") }
  for _ in 0..999 { tab.click("Undo") }
  expect tab.is_enabled("Undo")
  tab.click("Undo")
  expect tab.is_disabled("Undo") and drawn(tab, 2, 0) == "1?" and drawn(tab, 1, 0) == `1\`
}

test "starting over clears the roost, and can be undone" {
  tab = open_tab("/")
  expect tab.is_disabled("Start over")
  number(tab, [(1, 0, 1), (2, 0, 3)])
  tab.click("Start over")
  expect tab.is_visible("0 of 9 bats awake") and tab.is_disabled("Start over")
  tab.click("Undo")
  expect drawn(tab, 1, 0) == `1\` and drawn(tab, 2, 0) == "3/"
}

test "one Undo too many doesn't lose the replay of a solved roost" {
  tab = open_tab("/")
  number(tab, first_lesson)
  tab.click("Start over")
  number(tab, [(1, 0, 1), (2, 0, 3)])
  for _ in 0..3 { tab.click("Undo") }
  expect tab.is_visible("Watch again")
  for _ in 0..3 { tab.click("Redo") }
  expect top_row(tab) == `1\ 3/ ?-`
}

fn corners(tab: BrowserTab) -> Text { "{drawn(tab, 1, 0)} {drawn(tab, 2, 2)}" }

fn all_but_the_last_bat() -> Text {
  var kept = Progress {}
  for (q, r, wave) in first_lesson[..8] {
    cell = Cell { q: i8(q), r: i8(r) }
    _ = kept.play("lesson-1", first_roost.puzzle(), cell, :set_wave(Wave(wave)))
  }

  json.encode(kept)
}

type Press = start_over | wrong_number | right_number | undo | redo

// The last bat's right number wins the game, until it has been started over.
test "Redo brings back all that Undo takes, step by step" (presses: [Press; 6]) {
  set_time_limit(240s)
  tab = open_blank_tab()
  tab.store(:local, "progress", all_but_the_last_bat())
  tab.visit("/")
  tab.click(bat(2, 2))
  for press in presses {
    match press {
      :start_over => if tab.is_enabled("Start over") { tab.click("Start over") }
      :wrong_number => tab.press("3")
      :right_number => tab.press("2")
      :undo => tab.press("ctrl+z")
      :redo => tab.press("ctrl+y")
    }
  }

  var undone = List<Text>()
  loop {
    shown = corners(tab)
    tab.press("ctrl+z")
    if corners(tab) == shown { break }
    undone.push(shown)
  }

  for shown in undone.reversed() {
    tab.press("ctrl+y")
    expect corners(tab) == shown
  }
}

test "a game is still there after a reload" {
  tab = open_tab("/")
  number(tab, [(2, 1, 4)])
  tab.reload()
  expect drawn(tab, 2, 1) == "4-"
}

test "two tabs share a game, and neither can undo the other's moves" {
  (one, two) = (open_tab("/"), open_tab("/"))
  number(one, [(1, 0, 1)])
  number(two, [(2, 0, 3)])
  number(one, [(3, 0, 2)])
  wait(1s)
  for tab in [one, two] { expect top_row(tab) == `1\ 3/ 2-` }

  expect two.is_disabled("Undo")
  one.click("Undo")
  expect one.is_disabled("Undo") and drawn(one, 2, 0) == "3/"
}

test "a tab that slept through another's moves doesn't wipe them out" {
  other = open_tab("/", browser: "other")
  number(other, [(1, 0, 1), (2, 0, 1)])
  tab = open_tab("/")
  tab.store(:local, "progress", other.stored(:local, "progress"), is_heard: false)
  number(tab, [(3, 0, 2)])
  tab.reload()
  expect top_row(tab) == `1\ 1/ 2-`
}

test "whatever a tab does, it builds on what another has saved, even if it never heard of that" {
  set_time_limit(120s)
  (tab, other) = (open_tab("/"), open_tab("/", browser: "other"))
  number(tab, [(1, 0, 1), (2, 0, 1)])
  tab.click("Undo")
  number(other, [(1, 0, 1), (3, 0, 2)])
  tab.store(:local, "progress", other.stored(:local, "progress"), is_heard: each(true, false))
  (keys, starts_over, expected) = each(
    ("3", false, `3\ ?/ 2-`),
    ("backspace", false, `?\ ?/ 2-`),
    ("h h h", false, `1\ 1/ 2-`),
    ("ctrl+z", false, `1\ ?/ 2-`),
    ("ctrl+y", false, `1\ ?/ 2-`),
    ("3 ctrl+z ctrl+z", false, `1\ ?/ 2-`),
    ("ctrl+z ctrl+z", true, `1\ ?/ 2-`),
  )
  tab.click(bat(1, 0))
  if starts_over { tab.click("Start over") }
  press_all(tab, keys)
  expect top_row(tab) == expected
  tab.reload()
  expect top_row(tab) == expected
}

test "the game goes on when nothing can be saved" {
  tab = open_tab("/")
  tab.set_storage_full(true)
  number(tab, [(1, 0, 1), (2, 0, 3)])
  expect drawn(tab, 1, 0) == `1\` and drawn(tab, 2, 0) == "3/"
}

test "a damaged save gives a fresh game" {
  tab = open_tab("/")
  tab.store(:local, "progress", "\{\"sheets\": 7")
  tab.reload()
  number(tab, [(1, 0, 1)])
  expect tab.is_visible("1 of 9 bats awake")
}

test "a move that changes nothing isn't a step to undo" {
  tab = open_tab("/")
  tab.press("l")
  tab.press("backspace")
  expect tab.is_disabled("Undo")
}

test "Undo ends at a reload, and doesn't reach back into another roost" {
  tab = open_tab("/")
  number(tab, [(1, 0, 1)])
  tab.reload()
  expect tab.is_disabled("Undo")
  number(tab, [(2, 0, 1)])
  tab.click("Roosts")
  tab.click("Nook 1")
  tab.back()
  expect tab.is_disabled("Undo") and drawn(tab, 2, 0) == "1/"
}

test "a game that's started over stays blank after a reload, and isn't listed as begun" {
  tab = open_tab("/")
  number(tab, [(1, 0, 1)])
  tab.click("Start over")
  tab.reload()
  expect drawn(tab, 1, 0) == `?\`
  tab.click("Roosts")
  expect tab.count(css("a[data-status=unplayed]")) == 77
}

test "tabs that play different roosts keep each other's games" {
  (one, two) = (open_tab("/?roost=lesson-1"), open_tab("/?roost=lesson-2"))
  number(one, [(1, 0, 1)])
  two.press("shift+r")
  number(one, [(2, 0, 3)])
  for tab in [one, two] { tab.reload() }
  expect drawn(one, 1, 0) == `1\` and drawn(one, 2, 0) == "3/"
  expect two.attribute(css("#bat_1_0 .cross"), "data-wings") == "rising"
}

test "Start over can still be undone after a move in another tab's roost" {
  (one, two) = (open_tab("/?roost=lesson-1"), open_tab("/?roost=lesson-2"))
  number(one, [(1, 0, 1)])
  one.click("Start over")
  two.press("l")
  wait(1s)
  one.press("ctrl+z")
  expect top_row(one) == `1\ ?/ ?-`
}

test "another tab ends Undo and Redo just when it changes this game" {
  set_time_limit(120s)
  one = open_tab("/?roost=lesson-2")
  press_all(one, "l r ctrl+z")
  slug = each("lesson-2", "lesson-4")
  two = open_tab("/?roost={slug}")
  (keys, is_a_change) = each(("right", false), ("f", true), ("shift+f", true), ("f ctrl+z", false))
  press_all(two, keys)
  wait(1s)
  has_ended = slug == "lesson-2" and is_a_change
  expect one.is_disabled("Undo") == has_ended and one.is_disabled("Redo") == has_ended
  shown = drawn(one, 1, 0)
  for (key, expected) in [("ctrl+y", "1/"), ("ctrl+z", "1-"), ("ctrl+z", "1?")] {
    one.press(key)
    expect drawn(one, 1, 0) == if has_ended { shown } else { expected }
  }
}

test "a game that the first version of the page saved still opens" {
  tab = open_tab("/?roost=lesson-4")
  marks = `"marks":[[{"q":1,"r":0},{"wave":3,"wings":"rising"}]]`
  crosses = `"crosses":[{"cell":{"q":1,"r":0},"axis":"level"}]`
  sheets = `"sheets":{"lesson-4":{` + "{marks},{crosses}" + `}}`
  tab.store(:local, "progress", `{"solved":["nook-2"],` + sheets + `}`)
  tab.reload()
  expect drawn(tab, 1, 0) == "3/"
  expect tab.attribute(css("#bat_1_0 .cross"), "data-wings") == "level"
  tab.click("Roosts")
  expect tab.is_visible("Nook 2, solved")
}

test "a save with a note keeps its names, as it's read and as it's written" {
  text = `{"sheets":{"lesson-3":{"marks":[[{"q":2,"r":0},{"wings":"falling"}]],`
    + `"crosses":[{"cell":{"q":2,"r":0},"axis":"level"}],`
    + `"limits":[[{"q":2,"r":0},{"lower":3,"upper":4}]]}},"solved":["nook-2"]}`
  tab = open_blank_tab()
  tab.store(:local, "progress", text)
  tab.visit("/?roost=lesson-3")
  expect tab.count(css(".toast")) == 0
  expect tab.name_of(bat(2, 0)) == "Row 1, column 4: waves 3 to 4, wings falling, not level"
  tab.click("Roosts")
  expect tab.is_visible("Lesson 3: Think backward, begun") and tab.is_visible("Nook 2, solved")
  click_all(tab, ["Close", "Level"])
  written = tab.stored(:local, "progress") else panic("nothing was saved")
  (_, some(ending)) = text.cut_text(`"crosses"`) else panic("the text has crosses")
  expect written.ends_with(ending)
}

const apology = "Your saved games couldn’t be read, so every roost starts afresh."

fn is_told(tab: BrowserTab) -> Bool { tab.screen().contains(apology) }

test "a save with one bad value is announced until the next move, and its text is kept" {
  tab = open_tab("/?roost=nook-1")
  expect not is_told(tab)
  tab.press("1")
  tab.visit("/?roost=nook-2")
  tab.press("2")
  text = tab.stored(:local, "progress") else panic("nothing was saved")
  (nook_1, some(nook_2)) = text.cut_text("nook-2") else panic("Nook 2 wasn't saved")
  (start, some(rest)) = nook_2.cut_text(`"wave":2`) else panic("the 2 wasn't saved")
  damaged = "{nook_1}nook-2{start}\"wave\":0{rest}"
  tab.store(:local, "progress", damaged, is_heard: false)
  tab.reload()
  expect is_told(tab)
  wait(1m)
  expect is_told(tab)
  tab.click("Wave 3")
  expect not is_told(tab)
  tab.reload()
  expect not is_told(tab) and is_pressed(tab, "Wave 3")
  expect tab.stored(:local, "progress.unread") == damaged
}

// Each way that a tab comes to read the save. In all but the first, it has slept through the
// damage.
type Reading = as_it_changes | reload | list | mark | hint | start_over | undo | redo

fn come_upon(tab: BrowserTab, damaged: Str, reading: Reading) {
  tab.store(:local, "progress", damaged, is_heard: reading == :as_it_changes)
  match reading {
    :as_it_changes => wait(1s)
    :reload => tab.reload()
    :list => click_all(tab, ["Roosts", "Close"])
    :mark => tab.press("3")
    :hint => for _ in 0..3 { tab.press("h") }
    :start_over => tab.click("Start over")
    :undo => tab.press("ctrl+z")
    :redo => tab.press("ctrl+y")
  }
}

test "however the page comes upon an unreadable save, it says so until the next move" {
  set_time_limit(240s)
  tab = open_tab("/")
  number(tab, [(1, 0, 1), (2, 0, 1)])
  tab.click("Undo")
  damaged = each("", `{"sheets": 7`, `{"solved":[1]}`)
  come_upon(tab, damaged, each(Reading.all))
  wait(1m)
  expect tab.count(css(".toast")) == 1 and is_told(tab)
  number(tab, [(3, 0, 2)])
  expect not is_told(tab) and drawn(tab, 3, 0) == "2-"
  expect tab.stored(:local, "progress.unread") == damaged
}

fn tab_with_unreadable_save() -> BrowserTab {
  tab = open_blank_tab()
  tab.store(:local, "progress", "7")
  tab.visit("/")
  tab
}

test "once it's dismissed, the message comes back only if the page finds a bad save again" {
  set_time_limit(120s)
  tab = tab_with_unreadable_save()
  tab.click(each("OK", "Dismiss"))
  click_all(tab, ["Roosts", "Close"])
  expect not is_told(tab)
  again = each(Reading.as_it_changes, :reload, :mark)
  come_upon(tab, "8", again)
  expect is_told(tab)
  tab.click("OK")
  number(tab, [(3, 0, 2)])
  expect not is_told(tab)
}

test "the same damage is announced again if it comes back after a move" {
  tab = tab_with_unreadable_save()
  number(tab, [(1, 0, 1)])
  come_upon(tab, "7", each(Reading.as_it_changes, :mark))
  expect is_told(tab)
}

test "a tab that's open as the save is damaged keeps the games that it had read" {
  tab = open_tab("/")
  number(tab, [(1, 0, 1)])
  come_upon(tab, "7", :as_it_changes)
  number(tab, [(2, 0, 3)])
  tab.reload()
  expect top_row(tab) == `1\ 3/ ?-` and not is_told(tab)
}

test "the message outlasts all that isn't a move of this tab's" {
  tab = tab_with_unreadable_save()
  tab.click(bat(2, 0))
  press_all(tab, "right l backspace ctrl+z h")
  tab.click("Roosts")
  tab.click("Nook 1")
  number(open_tab("/?roost=lesson-1"), [(1, 0, 1)])
  wait(1h)
  expect is_told(tab)
}

test "a move ends the message even when nothing can be saved" {
  tab = tab_with_unreadable_save()
  tab.set_storage_full(true)
  for move in [(1, 0, 1), (2, 0, 3)] {
    number(tab, [move])
    click_all(tab, ["Roosts", "Close"])
    expect not is_told(tab)
  }

  expect top_row(tab) == `1\ 3/ ?-` and tab.stored(:local, "progress") == "7"
}
