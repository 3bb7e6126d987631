import test_tabs { BrowserTab, css, open_tab, wait }
import ./helpers {
  bat, click_all, drawn, first_lesson, is_picked, number, press_all, type_on, wave_shown,
}

with test_tabs

fn sentences(tab: BrowserTab) -> List<Text> { tab.texts(css(".hint li")) }

fn letter_at(tab: BrowserTab, place: Str) -> List<Text> {
  tab.texts(css(".letter[transform='translate({place})']"))
}

fn follow_hints(tab: BrowserTab, count: Int) {
  for _ in 0..count { click_all(tab, ["Hint", "Show me why", "Fill it in"]) }
}

test "a hint says where to look, then why, and only then fills it in" {
  tab = open_tab("/?roost=lesson-4")
  tab.click("Hint")
  expect sentences(tab) == ["You can work out which way bat A opens its wings."]
  expect tab.texts(css(".letter")) == ["A"] and tab.count(css(".cross")) == 0
  tab.click("Show me why")
  expect sentences(tab) == [
    "A’s wings can’t be level: it and B would wait for each other.",
    "A’s wings can’t be falling: it and C would wait for each other.",
    "So A’s wings are rising.",
  ]
  expect letter_at(tab, "86.6 0.0") == ["A"]
  expect letter_at(tab, "173.2 0.0") == ["B"]
  expect letter_at(tab, "129.9 75.0") == ["C"]
  expect tab.count(css(".cross")) == 2 and tab.count(css(".cross[data-wings=rising]")) == 0
  expect drawn(tab, 1, 0) == "??"

  // The fact goes on the hint's bat, even if another has been picked since.
  tab.click(bat(3, 0))
  tab.click("Fill it in")
  expect drawn(tab, 1, 0) == "?/" and drawn(tab, 3, 0) == "??"
  expect tab.count(css(".hint, .letter")) == 0
}

test "a mistake that breaks no rule yet is found, and taken off" {
  tab = open_tab("/")
  number(tab, [(2, 1, 3)])
  expect tab.count(css(".alarm")) == 0
  tab.click("Hint")
  expect letter_at(tab, "216.5 75.0") == ["A"]
  tab.click("Show me what")
  expect sentences(tab) == ["A doesn’t leave in that wave."]
  tab.click("Take it off")
  expect drawn(tab, 2, 1) == "?-"
}

test "wrong wings and a wrong cross are taken off too" {
  tab = open_tab("/?roost=lesson-4")
  tab.press(each("l", "shift+r"))
  for _ in 0..3 { tab.press("h") }
  expect tab.is_disabled("Start over")
}

test "a wrong note is a mistake, and only its wrong limit is taken off" {
  tab = open_tab("/")
  type_on(tab, 2, 1, "n 2 b 3")
  expect tab.count(css(".alarm")) == 0
  tab.click(bat(1, 0))
  tab.click("Hint")
  expect is_picked(tab, 2, 1)
  expect sentences(tab) == ["Something that you’ve marked on bat A isn’t right."]
  tab.click("Show me what")
  expect sentences(tab) == ["A doesn’t leave within the waves that you’ve noted."]
  tab.click("Take it off")
  expect wave_shown(tab, 2, 1) == "2+"
  follow_hints(tab, 9)
  expect tab.is_visible("Watch again")
  expect tab.stored(:local, "progress") is some(saved) and saved.contains(`"limits":[]`)
}

test "a wrong lower limit is taken off too" {
  tab = open_tab("/")
  type_on(tab, 2, 2, "n 3 b 4 h h h")
  expect wave_shown(tab, 2, 2) == "≤4"
}

test "a hint fills in a number, even while a limit's button is pressed" {
  tab = open_tab("/")
  type_on(tab, 1, 0, "n h h h")
  expect wave_shown(tab, 1, 0) == "1"
}

fn reasons(tab: BrowserTab) -> List<Text> {
  click_all(tab, ["Hint", "Show me why"])
  sentences(tab)
}

test "a hint starts from the player's crosses" {
  tab = open_tab("/?roost=lesson-3")
  number(tab, [(0, 1, 1)])
  type_on(tab, 1, 0, "shift+r")
  expect reasons(tab) == [
    "A’s wings can’t be falling: B is in the way, and doesn’t leave before it.",
    "So A’s wings are level.",
  ]
  expect tab.attribute(bat(1, 0), "aria-description") == "A"
  click_all(tab, ["Close hint", "Rule out falling"])
  expect reasons(tab) == ["You’ve ruled out the other two ways, so A’s wings are level."]
  tab.click("Fill it in")
  expect drawn(tab, 1, 0) == "5-"
}

test "a hint starts from the player's notes" {
  set_time_limit(120s)
  tab = open_tab("/?roost=canopy-24")
  follow_hints(tab, 16)
  second = "B waits for A and leaves in wave 7, so A leaves in wave 6."
  expect reasons(tab) == [
    "Every way that A could open is still blocked in wave 5, so it leaves in wave 6 or later.",
    second,
  ]
  click_all(tab, ["Close hint", "Not before", "Wave 6"])
  expect tab.texts(css(".perch[aria-pressed=true] .note")) == ["6+"]
  picked = tab.attribute(css(".perch[aria-pressed=true]"), "id") else panic("a bat has no id")
  expect reasons(tab) == [second]
  tab.click("Fill it in")
  expect tab.texts(css("#{picked} .wave-badge")) == ["6"] and tab.count(css(".note")) == 0
}

test "a hint closes at a move, at Escape and in another roost" {
  tab = open_tab("/")
  tab.click("Hint")
  tab.click("Wave 1")
  expect sentences(tab).is_empty()
  tab.click("Hint")
  tab.press("escape")
  expect sentences(tab).is_empty()
  tab.click("Hint")
  expect sentences(tab).size == 1
  tab.click("Roosts")
  tab.click("Nook 1")
  expect sentences(tab).is_empty()
}

test "Escape, Fill it in and Go back leave the focus on the picked bat" {
  tab = open_tab("/")
  press_all(tab, "down down right right h escape")
  expect is_picked(tab, 1, 0) and tab.is_focused(bat(1, 0))
  press_all(tab, "h enter enter")
  expect is_picked(tab, 1, 0) and tab.is_focused(bat(1, 0)) and wave_shown(tab, 1, 0) == "1"
  type_on(tab, 2, 2, "3 h tab enter")
  expect is_picked(tab, 2, 2) and tab.is_focused(bat(2, 2)) and wave_shown(tab, 2, 2) == ""
}

// A way to close a hint that doesn't itself move the focus out of it.
type Closing = keys(Text) | button(Text) | another_tab | browser_back

const closings: List<Closing> = [
  :keys("escape"), :keys("h h"), :keys("2"), :keys("backspace"), :keys("ctrl+z"),
  :button("Close hint"), :button("Go back 1 move"), :another_tab, :browser_back,
]

fn close_by(tab: BrowserTab, closing: Closing) {
  match closing {
    :keys(keys) => press_all(tab, keys)
    :button(name) => tab.click(name)
    :another_tab => tab.store(:local, "progress", none)
    :browser_back => tab.back()
  }

  wait(1s)
  expect sentences(tab).is_empty()
}

// The hint is about a mistake, and there's another roost to go back to.
fn tab_with_hint() -> BrowserTab {
  tab = open_tab("/?roost=lesson-2")
  click_all(tab, ["Roosts", "Lesson 1: Count the waves"])
  type_on(tab, 2, 2, "3 h")
  tab
}

test "however a hint closes with the focus in it, the picked bat gets the focus" {
  tab = tab_with_hint()
  match each(none, "Show me what", "Go back 1 move", "Close hint") {
    some(button) => tab.focus(button)
    none => tab.click(css(".hint li"))
  }

  close_by(tab, closings[each(0..closings.size)])
  expect tab.is_focused(css(".perch[aria-pressed=true]"))
}

test "a hint that closes with the focus elsewhere leaves it there" {
  tab = tab_with_hint()
  tab.focus("How to play")
  elsewhere = closings.filter(it => it is not :button(_))
  close_by(tab, elsewhere[each(0..elsewhere.size)])
  expect tab.is_focused("How to play")
}

test "a hint that solves the roost leaves the focus on the finale" {
  tab = open_tab("/")
  number(tab, first_lesson[..8])
  press_all(tab, each("h enter enter", "h h h", "h 2"))
  expect tab.is_focused(css(".finale"))
}

test "three mistakes on one bat are taken off one at a time" {
  tab = open_tab("/?roost=lesson-3")
  type_on(tab, 2, 0, "2 l shift+f")
  for (sentence, left) in [
    ("A doesn’t leave in that wave.", "no wave, wings level, not falling"),
    ("A’s wings don’t open that way.", "no wave, wings folded, not falling"),
    ("You’ve ruled out the way that A’s wings really open.", "no wave, wings folded"),
  ] {
    click_all(tab, ["Hint", "Show me what"])
    expect sentences(tab) == [sentence]
    tab.click("Take it off")
    expect tab.name_of(bat(2, 0)) == "Row 1, column 4: {left}"
  }

  expect tab.is_disabled("Start over")
}

test "mistakes are taken off in the order that their bats really leave" {
  tab = open_tab("/")
  number(tab, [(3, 0, 4), (1, 2, 2), (2, 1, 1)])
  for left in ["4,,1", ",,1", ",,"] {
    click_all(tab, ["Hint", "Show me what", "Take it off"])
    expect [(3, 0), (1, 2), (2, 1)].map(((q, r)) => wave_shown(tab, q, r)).join(",") == left
  }
}
