import test_tabs { BrowserTab, css, open_tab }
import ./helpers { bat, click_all, drawn, press_all }

with test_tabs

// In the second lesson the first bat is at (86.6, 0), and the one at (303.1, 75) has its wings
// given.
fn begin_drag(tab: BrowserTab, x: F64, y: F64, across: F64, down: F64) {
  tab.point_at(css(".board"), x, y)
  tab.pointer_down()
  tab.point_at(css(".board"), x + across, y + down)
}

test "a drag opens a bat's wings along its line, as one move" {
  tab = open_tab("/?roost=lesson-2")
  begin_drag(tab, 86.6, 0.0, 60.0, 0.0)
  expect drawn(tab, 1, 0) == "1-"
  tab.point_at(css(".board"), 120.0, 60.0)
  tab.pointer_up()
  expect drawn(tab, 1, 0) == `1\` and drawn(tab, 2, 0) == "1?"
  tab.click("Undo")
  expect drawn(tab, 1, 0) == "1?" and tab.is_disabled("Undo")
}

test "a drag takes off its axis's cross, and the same drag again is no move" {
  tab = open_tab("/?roost=lesson-2")
  tab.click("Rule out level")
  for _ in 0..2 {
    begin_drag(tab, 86.6, 0.0, 60.0, 0.0)
    tab.pointer_up()
    expect drawn(tab, 1, 0) == "1-" and tab.count(css(".cross")) == 0
  }

  tab.click("Undo")
  expect drawn(tab, 1, 0) == "1?" and tab.attribute(css("#bat_1_0 .cross"), "data-wings") == "level"
}

test "a drag that comes back to where it began changes nothing" {
  tab = open_tab("/?roost=lesson-2")
  begin_drag(tab, 86.6, 0.0, 60.0, 0.0)
  tab.point_at(css(".board"), 88.0, 0.0)
  tab.pointer_up()
  expect drawn(tab, 1, 0) == "1?" and tab.is_disabled("Undo")
}

test "a drag doesn't turn given wings" {
  tab = open_tab("/?roost=lesson-2")
  begin_drag(tab, 303.1, 75.0, -60.0, 0.0)
  expect drawn(tab, 3, 1) == "?/"
  tab.pointer_up()
  expect drawn(tab, 3, 1) == "?/" and tab.is_disabled("Undo")
}

test "a drag stays with its own bat if the selection moves meanwhile" {
  tab = open_tab("/?roost=lesson-2")
  begin_drag(tab, 86.6, 0.0, 60.0, 0.0)
  tab.press("right")
  tab.pointer_up()
  expect drawn(tab, 1, 0) == "1-" and drawn(tab, 2, 0) == "1?"
}

test "a drag writes nothing once its tab has been left, or its roost" {
  tab = open_tab("/?roost=lesson-4")
  click_all(tab, ["Roosts", "Lesson 2: Find the wings"])
  begin_drag(tab, 86.6, 0.0, 60.0, 0.0)
  expect drawn(tab, 1, 0) == "1-"
  if each(true, false) {
    tab.hide()
    tab.show()
  } else {
    tab.back()
  }

  expect drawn(tab, 1, 0).ends_with("?")
  tab.pointer_up()
  expect tab.is_disabled("Start over")
}

test "a drag is dropped if its roost is solved meanwhile" {
  tab = open_tab("/?roost=lesson-2")
  for _ in 0..8 { press_all(tab, "h h h") }
  begin_drag(tab, 86.6, 0.0, 60.0, 0.0)
  press_all(tab, "h h h")
  tab.focus("Start over")
  tab.press("enter")
  expect drawn(tab, 1, 0) == "1?"
  tab.pointer_up()
  expect tab.is_disabled("Start over")
}

test "a drag is dropped if the browser takes its finger" {
  tab = open_tab("/?roost=lesson-2")
  tab.finger_down(css(".board"), 173.2, 0.0)
  tab.finger_move(css(".board"), 200.0, 0.0)
  expect drawn(tab, 2, 0) == "1-"
  tab.cancel_touch()
  expect drawn(tab, 2, 0) == "1?" and tab.is_disabled("Undo")
}

test "a finger drags too" {
  tab = open_tab("/?roost=lesson-2")
  tab.finger_down(css(".board"), 173.2, 0.0)
  tab.finger_move(css(".board"), 200.0, -50.0)
  tab.finger_up()
  expect drawn(tab, 2, 0) == "1/"
}

test "an axis that's ruled out is crossed on the bat" {
  tab = open_tab("/?roost=lesson-2")
  tab.click(bat(2, 0))
  tab.click("Rule out falling")
  expect tab.attribute(css("#bat_2_0 .cross"), "data-wings") == "falling"
  tab.click("Falling")
  expect tab.count(css(".cross")) == 0 and drawn(tab, 2, 0) == `1\`
}

test "a drag that turns into a pinch is dropped" {
  set_time_limit(120s)
  tab = open_tab("/?roost=lesson-2")
  tab.finger_down(css(".board"), 173.2, 0.0)
  tab.finger_move(css(".board"), 200.0, 0.0)
  expect drawn(tab, 2, 0) == "1-"
  tab.finger_down(css(".board"), 130.0, 75.0, finger: 2)
  tab.finger_move(css(".board"), 60.0, 170.0, finger: 2)
  tab.finger_up(finger: 2)
  tab.finger_up()
  expect drawn(tab, 2, 0) == "1?" and tab.is_disabled("Undo")
}

test "a pinch that begins on given wings doesn't turn the bat under the other finger" {
  set_time_limit(120s)
  tab = open_tab("/?roost=lesson-2")
  tab.finger_down(css(".board"), 303.1, 75.0)
  tab.finger_move(css(".board"), 323.0, 75.0)
  tab.finger_down(css(".board"), 86.6, 150.0, finger: 2)
  tab.finger_move(css(".board"), 30.0, 160.0, finger: 2)
  tab.finger_up(finger: 2)
  tab.finger_up()
  expect drawn(tab, 0, 2) == "1?" and tab.is_disabled("Undo")
}

// Somewhere that a finger can land, as a target and a point of it.
table Spot  | target: Str | x: F64 | y: F64 {
  free_bat  | ".board"    | 173.2  | 0.0
  given_bat | ".board"    | 303.1  | 75.0
  gap       | ".board"    | 129.9  | 75.0
  title     | "h1"        | 40.0   | 10.0
}

fn land(tab: BrowserTab, spot: Spot, finger: Int) {
  tab.finger_down(css(spot.target), spot.x, spot.y, finger: finger)
  tab.finger_move(css(spot.target), spot.x + 20.0, spot.y, finger: finger)
}

test "two fingers never write on a bat, wherever the other is and whichever lands first" {
  set_time_limit(240s)
  tab = open_tab("/?roost=lesson-2")
  for spot in Spot.all {
    for is_first in [true, false] {
      if is_first { land(tab, spot, 2) }
      tab.finger_down(css(".board"), 86.6, 150.0)
      tab.finger_move(css(".board"), 50.0, 150.0)
      if not is_first { land(tab, spot, 2) }
      tab.finger_up()
      tab.finger_up(finger: 2)
      expect (spot, is_first, tab.is_disabled("Undo")) == (spot, is_first, true)
    }
  }

  // One finger still drags afterward.
  land(tab, :free_bat, 1)
  tab.finger_up()
  expect drawn(tab, 2, 0) == "1-"
}
