import json
import test_tabs { BrowserTab, css, open_blank_tab, open_tab, wait }
import ./helpers { bat, drawn, first_lesson, is_picked, number, write_a_mark, write_answer }
import ./progress { Progress }
import ./sheet { Sheet }

with test_tabs

test "a roost is chosen from the list, and Back returns to the game as it was left" {
  tab = open_tab("/")
  number(tab, [(2, 1, 4)])
  tab.click("Roosts")
  tab.click("Canopy 3")
  expect tab.texts(css("h2")) == ["Canopy 3"] and tab.address() == "/?roost=canopy-3"
  expect tab.is_disabled("Undo") and tab.count(css(".perch")) > 40
  expect tab.count(css(".perch[aria-pressed=true]")) == 1
  tab.back()
  expect is_picked(tab, 1, 0)
  expect tab.texts(css("h2")) == ["Lesson 1: Count the waves"] and drawn(tab, 2, 1) == "4-"
}

test "the list shows what's solved and what's begun" {
  tab = open_tab("/")
  number(tab, first_lesson)
  tab.visit("/?roost=lesson-2")
  tab.click(bat(1, 0))
  tab.click("Level")
  tab.click("Roosts")
  expect tab.texts(css("h3")) == [
    "Lessons 1 of 4 solved",
    "Tonight 0 of 1 solved",
    "Nook 0 of 24 solved",
    "Bough 0 of 24 solved",
    "Canopy 0 of 24 solved",
  ]
  expect tab.is_visible("Lesson 1: Count the waves, solved")
  expect tab.is_visible("Lesson 2: Find the wings, begun")
  expect tab.count(css("a[data-status=unplayed]")) == 75
}

test "the page opens at the roost that was open last, and leaves other tabs at theirs" {
  one = open_tab("/")
  two = open_tab("/?roost=nook-7")
  wait(1s)
  expect one.texts(css("h2")) == ["Lesson 1: Count the waves"]
  two.close()
  expect open_tab("/").texts(css("h2")) == ["Nook 7"]
}

test "a link to no roost says so" {
  tab = open_tab("/?roost=nook-99")
  expect tab.has_text(css(".toast"), "That link doesn’t lead to a roost")
  expect tab.address() == "/?roost=lesson-1"
}

test "a link to an impossible night opens the roost that was open last" {
  tab = open_tab("/?roost=nook-7")
  tab.visit("/?roost=night-2027-02-30")
  expect tab.is_visible("That link doesn’t lead to a roost, so here is Nook 7.")
  expect tab.address() == "/?roost=nook-7"
}

test "tonight goes by the date where the player is" {
  set_time_limit(120s)
  var nights = List<Text>()
  for zone in ["Pacific/Pago_Pago", "Pacific/Kiritimati"] {
    tab = open_blank_tab(browser: zone)
    tab.set_time_zone(zone)
    tab.visit("/")
    tab.click("Roosts")
    tab.click(css(`a[href*="night"]`))
    nights.push(tab.address())
  }

  // The second is 25 hours ahead of the first.
  expect nights[0].starts_with("/?roost=night-") and nights[0] < nights[1]
}

// The page's clock starts on Mar 1, 2027.
test "a night that was left unfinished is opened from the list, as it was left" {
  tab = open_tab("/?roost=night-2027-02-27")
  write_a_mark(tab)
  marked = tab.name_of(css(".perch[aria-pressed=true]"))
  tab.visit("/?roost=nook-1")
  tab.click("Roosts")
  tab.click("Night of Feb 27, 2027, begun")
  expect tab.texts(css("h2")) == ["Night of Feb 27, 2027"]
  expect tab.name_of(css(".perch[aria-pressed=true]")) == marked and tab.is_enabled("Erase")
}

// Draws roosts of every kind, with nights both from any year and from around tonight.
type Drawn = anywhere(RoostId) | nearby(Offset)
type Offset = Int where -2 <= it <= 2

fn Drawn.id(self) -> RoostId {
  match self {
    :anywhere(id) => id
    :nearby(days) => :nightly(Date.of(2027, 3, 1)?.plus_days(days) else panic("that's a date"))
  }
}

test "every roost that's begun and never solved is on the list, once" (
  begun: [Drawn; 6],
  solved: [Drawn; 2],
  is_heard: Bool,
) {
  set_time_limit(120s)
  kept = Progress {
    sheets: Map.of(begun, it => (it.id().slug(), Sheet {})),
    solved: Set.of(solved.map(it => it.id().slug())),
  }

  // A tab that was asleep while another played hasn't heard of those games.
  tab = open_tab("/")
  tab.store(:local, "progress", json.encode(kept), is_heard: is_heard)
  tab.click("Roosts")
  unfinished = kept.sheets.keys().filter(slug => not kept.solved.has(slug))
  for slug in unfinished {
    expect (slug, tab.count(css("dialog a[href$='={slug}'][data-status=begun]"))) == (slug, 1)
  }

  expect tab.count(css("dialog a[data-status=begun]")) == unfinished.size
}

// Opens the list, reads the shelf of unfinished nights if there is one, and closes the list again.
fn shelved_nights(tab: BrowserTab) -> List<Text>? {
  tab.click("Roosts")
  dates = if tab.is_visible("Unfinished nights") { tab.texts(css(".dates a")) } else { none }
  tab.click("Close")
  dates
}

test "the other unfinished nights are shelved below Tonight, with the latest first" {
  set_time_limit(120s)
  tab = open_blank_tab()
  for date in ["2027-02-27", "2026-12-31", "2027-03-05", "2027-03-01"] {
    tab.visit("/?roost=night-{date}")
    write_a_mark(tab)
  }

  tab.visit("/?roost=night-2027-02-28")
  expect shelved_nights(tab) == some(["Mar 5, 2027", "Feb 27, 2027", "Dec 31, 2026"])
  tab.click("Roosts")
  expect tab.texts(css("h3"))[1..4]
    == ["Tonight 0 of 1 solved", "Unfinished nights", "Nook 0 of 24 solved"]
  expect tab.name_of(css(".tiles a[href*=night]")) == "Night of Mar 1, 2027, begun"
  tab.click("Close")
  wait(24h)
  expect shelved_nights(tab) == some(["Mar 5, 2027", "Mar 1, 2027", "Feb 27, 2027", "Dec 31, 2026"])
}

test "a night is on the shelf only while it has marks and has never been solved" {
  set_time_limit(120s)
  tab = open_tab("/?roost=night-2027-02-27")
  write_a_mark(tab)
  tab.click("Start over")
  expect shelved_nights(tab) is none
  tab.click("Undo")
  expect shelved_nights(tab) == some(["Feb 27, 2027"])
  write_answer(tab, "night-2027-02-27")
  expect shelved_nights(tab) is none
  tab.click("Start over")
  write_a_mark(tab)
  expect shelved_nights(tab) is none
}

test "forty unfinished nights can all be read on a phone" {
  set_time_limit(120s)
  first = Date.of(2026, 11, 20) else panic("that's a date")
  nights = first.through(first.plus_days(39) else panic("that's a date"))
  kept = Progress { sheets: Map.of(nights, night => ("night-{night}", Sheet {})) }
  tab = open_tab("/")
  tab.resize(375, 667)
  tab.store(:local, "progress", json.encode(kept))
  tab.click("Roosts")
  dates = tab.texts(css(".dates a"))
  expect dates.size == 40 and dates[0] == "Dec 29, 2026" and dates[39] == "Nov 20, 2026"
  expect not tab.overflows_horizontally(css("html, dialog, .dates, .dates a"))
  expect tab.bounding_boxes(css(".dates a")).all(box => box.x >= 0.0 and box.x + box.width <= 375.0)
  tab.click("Night of Nov 20, 2026, begun")
  expect tab.address() == "/?roost=night-2026-11-20"
}

test "a tab that slept while another began a night still lists it" {
  other = open_tab("/?roost=night-2027-02-27", browser: "other")
  write_a_mark(other)
  tab = open_tab("/")
  tab.store(:local, "progress", other.stored(:local, "progress"), is_heard: false)
  expect shelved_nights(tab) == some(["Feb 27, 2027"])
}
