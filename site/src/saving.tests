import test_tabs { BrowserTab, css, open_blank_tab, open_tab, wait }
import ./helpers { bat, click_all, drawn, is_pressed, number, press_all, top_row }

with test_tabs

test "a game is still there after a reload" {
  tab = open_tab("/")
  number(tab, [(2, 1, 4)])
  tab.reload()
  expect drawn(tab, 2, 1) == "4-"
}

test "a game that's started over stays blank after a reload, and isn't listed as begun" {
  tab = open_tab("/")
  number(tab, [(1, 0, 1)])
  tab.click("Start over")
  tab.reload()
  expect drawn(tab, 1, 0) == `?\`
  tab.click("Roosts")
  expect tab.count(css("a[data-status=unplayed]")) == 77
}

test "the game goes on when nothing can be saved" {
  tab = open_tab("/")
  tab.set_storage_full(true)
  number(tab, [(1, 0, 1), (2, 0, 3)])
  expect drawn(tab, 1, 0) == `1\` and drawn(tab, 2, 0) == "3/"
}

test "a game that the first version of the page saved still opens" {
  tab = open_tab("/?roost=lesson-4")
  marks = `"marks":[[{"q":1,"r":0},{"wave":3,"wings":"rising"}]]`
  crosses = `"crosses":[{"cell":{"q":1,"r":0},"axis":"level"}]`
  sheets = `"sheets":{"lesson-4":{` + "{marks},{crosses}" + `}}`
  tab.store(:local, "progress", `{"solved":["nook-2"],` + sheets + `}`)
  tab.reload()
  expect drawn(tab, 1, 0) == "3/"
  expect tab.attribute(css("#bat_1_0 .cross"), "data-wings") == "level"
  tab.click("Roosts")
  expect tab.is_visible("Nook 2, solved")
}

test "a save with a note keeps its names, as it's read and as it's written" {
  text = `{"sheets":{"lesson-3":{"marks":[[{"q":2,"r":0},{"wings":"falling"}]],`
    + `"crosses":[{"cell":{"q":2,"r":0},"axis":"level"}],`
    + `"limits":[[{"q":2,"r":0},{"lower":3,"upper":4}]]}},"solved":["nook-2"]}`
  tab = open_blank_tab()
  tab.store(:local, "progress", text)
  tab.visit("/?roost=lesson-3")
  expect tab.count(css(".toast")) == 0
  expect tab.name_of(bat(2, 0)) == "Row 1, column 4: waves 3 to 4, wings falling, not level"
  tab.click("Roosts")
  expect tab.is_visible("Lesson 3: Think backward, begun") and tab.is_visible("Nook 2, solved")
  click_all(tab, ["Close", "Level"])
  written = tab.stored(:local, "progress") else panic("nothing was saved")
  (_, some(ending)) = text.cut_text(`"crosses"`) else panic("the text has crosses")
  expect written.ends_with(ending)
}

test "tabs that play different roosts keep each other's games" {
  (one, two) = (open_tab("/?roost=lesson-1"), open_tab("/?roost=lesson-2"))
  number(one, [(1, 0, 1)])
  two.press("shift+r")
  number(one, [(2, 0, 3)])
  for tab in [one, two] { tab.reload() }
  expect drawn(one, 1, 0) == `1\` and drawn(one, 2, 0) == "3/"
  expect two.attribute(css("#bat_1_0 .cross"), "data-wings") == "rising"
}

test "a tab that slept through another's moves doesn't wipe them out" {
  other = open_tab("/", browser: "other")
  number(other, [(1, 0, 1), (2, 0, 1)])
  tab = open_tab("/")
  tab.store(:local, "progress", other.stored(:local, "progress"), is_heard: false)
  number(tab, [(3, 0, 2)])
  tab.reload()
  expect top_row(tab) == `1\ 1/ 2-`
}

test "whatever a tab does, it builds on what another has saved, even if it never heard of that" {
  set_time_limit(120s)
  (tab, other) = (open_tab("/"), open_tab("/", browser: "other"))
  number(tab, [(1, 0, 1), (2, 0, 1)])
  tab.click("Undo")
  number(other, [(1, 0, 1), (3, 0, 2)])
  tab.store(:local, "progress", other.stored(:local, "progress"), is_heard: each(true, false))
  (keys, starts_over, expected) = each(
    ("3", false, `3\ ?/ 2-`),
    ("backspace", false, `?\ ?/ 2-`),
    ("h h h", false, `1\ 1/ 2-`),
    ("ctrl+z", false, `1\ ?/ 2-`),
    ("ctrl+y", false, `1\ ?/ 2-`),
    ("3 ctrl+z ctrl+z", false, `1\ ?/ 2-`),
    ("ctrl+z ctrl+z", true, `1\ ?/ 2-`),
  )
  tab.click(bat(1, 0))
  if starts_over { tab.click("Start over") }
  press_all(tab, keys)
  expect top_row(tab) == expected
  tab.reload()
  expect top_row(tab) == expected
}

test "a damaged save gives a fresh game" {
  tab = open_tab("/")
  tab.store(:local, "progress", "\{\"sheets\": 7")
  tab.reload()
  number(tab, [(1, 0, 1)])
  expect tab.is_visible("1 of 9 bats awake")
}

const apology = "Your saved games couldn’t be read, so every roost starts afresh."

fn is_told(tab: BrowserTab) -> Bool { tab.screen().contains(apology) }

test "a save with one bad value is announced until the next move, and its text is kept" {
  tab = open_tab("/?roost=nook-1")
  expect not is_told(tab)
  tab.press("1")
  tab.visit("/?roost=nook-2")
  tab.press("2")
  text = tab.stored(:local, "progress") else panic("nothing was saved")
  (nook_1, some(nook_2)) = text.cut_text("nook-2") else panic("Nook 2 wasn't saved")
  (start, some(rest)) = nook_2.cut_text(`"wave":2`) else panic("the 2 wasn't saved")
  damaged = "{nook_1}nook-2{start}\"wave\":0{rest}"
  tab.store(:local, "progress", damaged, is_heard: false)
  tab.reload()
  expect is_told(tab)
  wait(1m)
  expect is_told(tab)
  tab.click("Wave 3")
  expect not is_told(tab)
  tab.reload()
  expect not is_told(tab) and is_pressed(tab, "Wave 3")
  expect tab.stored(:local, "progress.unread") == damaged
}

// Each way that a tab comes to read the save. In all but the first, it has slept through the
// damage.
type Reading = as_it_changes | reload | list | mark | hint | start_over | undo | redo

fn come_upon(tab: BrowserTab, damaged: Str, reading: Reading) {
  tab.store(:local, "progress", damaged, is_heard: reading == :as_it_changes)
  match reading {
    :as_it_changes => wait(1s)
    :reload => tab.reload()
    :list => click_all(tab, ["Roosts", "Close"])
    :mark => tab.press("3")
    :hint => for _ in 0..3 { tab.press("h") }
    :start_over => tab.click("Start over")
    :undo => tab.press("ctrl+z")
    :redo => tab.press("ctrl+y")
  }
}

test "however the page comes upon an unreadable save, it says so until the next move" {
  set_time_limit(240s)
  tab = open_tab("/")
  number(tab, [(1, 0, 1), (2, 0, 1)])
  tab.click("Undo")
  damaged = each("", `{"sheets": 7`, `{"solved":[1]}`)
  come_upon(tab, damaged, each(Reading.all))
  wait(1m)
  expect tab.count(css(".toast")) == 1 and is_told(tab)
  number(tab, [(3, 0, 2)])
  expect not is_told(tab) and drawn(tab, 3, 0) == "2-"
  expect tab.stored(:local, "progress.unread") == damaged
}

fn tab_with_unreadable_save() -> BrowserTab {
  tab = open_blank_tab()
  tab.store(:local, "progress", "7")
  tab.visit("/")
  tab
}

test "once it's dismissed, the message comes back only if the page finds a bad save again" {
  set_time_limit(120s)
  tab = tab_with_unreadable_save()
  tab.click(each("OK", "Dismiss"))
  click_all(tab, ["Roosts", "Close"])
  expect not is_told(tab)
  again = each(Reading.as_it_changes, :reload, :mark)
  come_upon(tab, "8", again)
  expect is_told(tab)
  tab.click("OK")
  number(tab, [(3, 0, 2)])
  expect not is_told(tab)
}

test "the same damage is announced again if it comes back after a move" {
  tab = tab_with_unreadable_save()
  number(tab, [(1, 0, 1)])
  come_upon(tab, "7", each(Reading.as_it_changes, :mark))
  expect is_told(tab)
}

test "a tab that's open as the save is damaged keeps the games that it had read" {
  tab = open_tab("/")
  number(tab, [(1, 0, 1)])
  come_upon(tab, "7", :as_it_changes)
  number(tab, [(2, 0, 3)])
  tab.reload()
  expect top_row(tab) == `1\ 3/ ?-` and not is_told(tab)
}

test "the message outlasts all that isn't a move of this tab's" {
  tab = tab_with_unreadable_save()
  tab.click(bat(2, 0))
  press_all(tab, "right l backspace ctrl+z h")
  tab.click("Roosts")
  tab.click("Nook 1")
  number(open_tab("/?roost=lesson-1"), [(1, 0, 1)])
  wait(1h)
  expect is_told(tab)
}

test "a move ends the message even when nothing can be saved" {
  tab = tab_with_unreadable_save()
  tab.set_storage_full(true)
  for move in [(1, 0, 1), (2, 0, 3)] {
    number(tab, [move])
    click_all(tab, ["Roosts", "Close"])
    expect not is_told(tab)
  }

  expect top_row(tab) == `1\ 3/ ?-` and tab.stored(:local, "progress") == "7"
}
