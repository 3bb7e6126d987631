import test_tabs { open_tab }
import ./player { bat, drawn }

with test_tabs

test "the arrows move the focus, and a digit numbers the bat that has it" {
  tab = open_tab("/")
  tab.press("right")
  tab.press("down")
  expect tab.is_focused(bat(2, 1))
  tab.press("4")
  expect drawn(tab, 2, 1) == "4-"

  // This roost has no fifth wave.
  tab.press("5")
  expect drawn(tab, 2, 1) == "4-"
  tab.press("backspace")
  expect drawn(tab, 2, 1) == "?-"
  tab.press("ctrl+z")
  expect drawn(tab, 2, 1) == "4-"
  tab.press("ctrl+shift+z")
  expect drawn(tab, 2, 1) == "?-"
}

test "letters choose wings, or rule them out with Shift" {
  tab = open_tab("/?roost=lesson-2")
  for (key, shown) in [("l", "1-"), ("r", "1/"), ("f", `1\`), ("f", "1?"), ("3", "1?")] {
    tab.press(key)
    expect drawn(tab, 1, 0) == shown
  }

  tab.press("shift+r")
  expect tab.attribute(bat(1, 0), "aria-label")
    == "Row 1, column 2: wave 1 (given), wings folded, not rising"
}

test "keys don't reach the roost behind a dialog" {
  tab = open_tab("/")
  tab.click("Roosts")
  tab.press("1")
  tab.press("escape")
  expect drawn(tab, 1, 0) == `?\`
  tab.press("1")
  expect drawn(tab, 1, 0) == `1\`
}
