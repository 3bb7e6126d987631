import test_tabs { css, open_tab }
import ./catalog { RoostId, RoostSize }
import ./helpers { bat, drawn }

with test_tabs

test "the arrows move the focus, and a digit numbers the bat that has it" {
  tab = open_tab("/")
  tab.press("right")
  tab.press("down")
  expect tab.is_focused(bat(2, 1))
  tab.press("4")
  expect drawn(tab, 2, 1) == "4-"

  // This roost has no fifth wave.
  tab.press("5")
  expect drawn(tab, 2, 1) == "4-"
  tab.press("backspace")
  expect drawn(tab, 2, 1) == "?-"
  tab.press("ctrl+z")
  expect drawn(tab, 2, 1) == "4-"
  tab.press("ctrl+shift+z")
  expect drawn(tab, 2, 1) == "?-"
}

test "letters choose wings, or rule them out with Shift" {
  tab = open_tab("/?roost=lesson-2")
  for (key, shown) in [("l", "1-"), ("r", "1/"), ("f", `1\`), ("f", "1?"), ("3", "1?")] {
    tab.press(key)
    expect drawn(tab, 1, 0) == shown
  }

  tab.press("shift+r")
  expect tab.attribute(bat(1, 0), "aria-label")
    == "Row 1, column 2: wave 1 (given), wings folded, not rising"
}

test "keys don't reach the roost behind a dialog" {
  tab = open_tab("/")
  tab.click("Roosts")
  tab.press("1")
  tab.press("escape")
  expect drawn(tab, 1, 0) == `?\`
  tab.press("1")
  expect drawn(tab, 1, 0) == `1\`
}

test "every wave that any roost can have has a key, and a button on the pad" {
  set_time_limit(120s)
  most_waves = RoostSize.all.map(size => size.recipe.last_wave).max() else panic("there's no size")
  clues = RoostId.numbered(:canopy, 1).puzzle().clues
  cell = clues.keys().first_where(it => clues[it].wave is none) else panic("every wave is given")
  tab = open_tab("/?roost=canopy-1")
  tab.click(bat(cell.q, cell.r))
  badge = css("#bat_{cell.q}_{cell.r} .wave-badge")
  expect tab.count(css(".waves button")) == most_waves
  for wave in 1..=most_waves {
    tab.press("{wave}")
    expect tab.texts(badge) == ["{wave}"]

    // Choosing the same wave again takes it off.
    tab.click("Wave {wave}")
    expect tab.count(badge) == 0
  }
}

test "Shift rules out each axis, Delete erases, and Ctrl+Y redoes" {
  (key, axis) = each(("l", "level"), ("r", "rising"), ("f", "falling"))
  tab = open_tab("/?roost=lesson-2")
  tab.press("shift+{key}")
  expect tab.attribute(css("#bat_1_0 .cross"), "data-wings") == axis
  for (next, crosses) in [("delete", 0), ("ctrl+z", 1), ("ctrl+y", 0)] {
    tab.press(next)
    expect tab.count(css(".cross")) == crosses
  }
}

test "each arrow goes its own way" {
  tab = open_tab("/")
  tab.click(bat(2, 1))
  for (key, q, r) in [("up", 2, 0), ("left", 1, 0), ("down", 0, 1), ("right", 2, 1)] {
    tab.press(key)
    expect tab.is_focused(bat(q, r))
  }
}

test "a held arrow goes on moving, but a held digit is written once" {
  tab = open_tab("/")
  for key in ["right", "2"] {
    tab.key_down(key)
    tab.key_repeat(key)
    tab.key_up(key)
  }

  expect drawn(tab, 3, 0) == "2-"
}
