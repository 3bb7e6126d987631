import json
import test_tabs { css, open_blank_tab, open_tab, wait }
import ./game { Sheet }
import ./player { bat, drawn, first_lesson, number, write_a_mark }
import ./progress { Progress }

with test_tabs

test "a roost is chosen from the list, and Back returns to the game as it was left" {
  tab = open_tab("/")
  number(tab, [(2, 1, 4)])
  tab.click("Roosts")
  tab.click("Canopy 3")
  expect tab.texts(css("h2")) == ["Canopy 3"] and tab.address() == "/?roost=canopy-3"
  expect tab.is_disabled("Undo") and tab.count(css(".perch")) > 40
  expect tab.count(css(".perch[aria-pressed=true]")) == 1
  tab.back()
  expect tab.attribute(bat(1, 0), "aria-pressed") == "true"
  expect tab.texts(css("h2")) == ["Lesson 1: Count the waves"] and drawn(tab, 2, 1) == "4-"
}

test "the list shows what's solved and what's begun" {
  tab = open_tab("/")
  number(tab, first_lesson)
  tab.visit("/?roost=lesson-2")
  tab.click(bat(1, 0))
  tab.click("Level")
  tab.click("Roosts")
  expect tab.texts(css("h3")) == [
    "Lessons 1 of 4 solved",
    "Tonight 0 of 1 solved",
    "Nook 0 of 24 solved",
    "Bough 0 of 24 solved",
    "Canopy 0 of 24 solved",
  ]
  expect tab.is_visible("Lesson 1: Count the waves, solved")
  expect tab.is_visible("Lesson 2: Find the wings, begun")
  expect tab.count(css("a[data-status=unplayed]")) == 75
}

test "the page opens at the roost that was open last, and leaves other tabs at theirs" {
  one = open_tab("/")
  two = open_tab("/?roost=nook-7")
  wait(1s)
  expect one.texts(css("h2")) == ["Lesson 1: Count the waves"]
  two.close()
  expect open_tab("/").texts(css("h2")) == ["Nook 7"]
}

test "a link to no roost says so" {
  tab = open_tab("/?roost=nook-99")
  expect tab.has_text(css(".toast"), "That link doesn’t lead to a roost")
  expect tab.address() == "/?roost=lesson-1"
}

test "tonight goes by the date where the player is" {
  set_time_limit(120s)
  var nights = List<Text>()
  for zone in ["Pacific/Pago_Pago", "Pacific/Kiritimati"] {
    tab = open_blank_tab(browser: zone)
    tab.set_time_zone(zone)
    tab.visit("/")
    tab.click("Roosts")
    tab.click(css(`a[href*="night"]`))
    nights.push(tab.address())
  }

  // The second is 25 hours ahead of the first.
  expect nights[0].starts_with("/?roost=night-") and nights[0] < nights[1]
}

// The page's clock starts on Mar 1, 2027.
test "a night that was left unfinished is opened from the list, as it was left" {
  tab = open_tab("/?roost=night-2027-02-27")
  write_a_mark(tab)
  marked = tab.name_of(css(".perch[aria-pressed=true]"))
  tab.visit("/?roost=nook-1")
  tab.click("Roosts")
  tab.click("Night of Feb 27, 2027, begun")
  expect tab.texts(css("h2")) == ["Night of Feb 27, 2027"]
  expect tab.name_of(css(".perch[aria-pressed=true]")) == marked and tab.is_enabled("Erase")
}

// Draws roosts of every kind, with nights both from any year and from around tonight.
type Drawn = anywhere(RoostId) | nearby(Offset)
type Offset = Int where -2 <= it <= 2

fn Drawn.id(self) -> RoostId {
  match self {
    :anywhere(id) => id
    :nearby(days) => :nightly(Date.of(2027, 3, 1)?.plus_days(days) else panic("that's a date"))
  }
}

test "every roost that's begun and never solved is on the list, once" (
  begun: [Drawn; 6],
  solved: [Drawn; 2],
  is_heard: Bool,
) {
  set_time_limit(120s)
  kept = Progress {
    sheets: Map.of(begun, it => (it.id().slug(), Sheet {})),
    solved: Set.of(solved.map(it => it.id().slug())),
  }

  // A tab that was asleep while another played hasn't heard of those games.
  tab = open_tab("/")
  tab.store(:local, "progress", json.encode(kept), is_heard: is_heard)
  tab.click("Roosts")
  unfinished = kept.sheets.keys().filter(slug => not kept.solved.has(slug))
  for slug in unfinished {
    expect (slug, tab.count(css("dialog a[href$='={slug}'][data-status=begun]"))) == (slug, 1)
  }

  expect tab.count(css("dialog a[data-status=begun]")) == unfinished.size
}
