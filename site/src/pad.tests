import test_tabs { BrowserTab, css, open_tab, wait }
import ./helpers {
  bat, click_all, drawn, is_picked, number, press_all, roost_named, type_on, wave_shown,
}

with test_tabs

fn pressed(tab: BrowserTab) -> List<Text> { tab.texts(css(".bounds [aria-pressed=true]")) }

fn dimmed(tab: BrowserTab) -> Text { tab.texts(css(".wave.dimmed")).join(" ") }

test "a note is written from the pad or the keys, shown, read out, saved and erased" {
  tab = open_tab("/")
  click_all(tab, [bat(2, 1), "Not before"])
  expect pressed(tab) == ["Not before"] and dimmed(tab) == ""
  tab.click("Wave 2")
  expect wave_shown(tab, 2, 1) == "2+" and pressed(tab).is_empty()
  expect tab.name_of(bat(2, 1)) == "Row 2, column 5: wave 2 or later, wings level (given)"
  press_all(tab, "b 4")
  expect wave_shown(tab, 2, 1) == "2–4" and dimmed(tab) == "1"
  expect tab.name_of(bat(2, 1)) == "Row 2, column 5: waves 2 to 4, wings level (given)"
  click_all(tab, ["Not before", "Wave 2"])
  expect wave_shown(tab, 2, 1) == "≤4" and dimmed(tab) == ""
  tab.reload()
  expect wave_shown(tab, 2, 1) == "≤4" and tab.is_visible("0 of 9 bats awake")
  expect tab.name_of(bat(2, 1)) == "Row 2, column 5: by wave 4, wings level (given)"
  click_all(tab, [bat(2, 1), "Erase"])
  expect wave_shown(tab, 2, 1) == "" and tab.is_disabled("Start over")
  click_all(tab, ["By", bat(3, 1), "Wave 3"])
  expect drawn(tab, 3, 1) == "3/" and tab.count(css(".note")) == 0
}

test "limits that cross or meet, and numbers, take each other's place" {
  tab = open_tab("/")
  type_on(tab, 2, 1, "b 2")
  expect dimmed(tab) == "3 4"
  click_all(tab, ["Not before", "Wave 3"])
  expect wave_shown(tab, 2, 1) == "3+"
  type_on(tab, 2, 1, "b 3")
  expect wave_shown(tab, 2, 1) == "3" and tab.is_visible("1 of 9 bats awake") and dimmed(tab) == ""
  for (button, shown) in [("Undo", "3+"), ("Redo", "3"), ("Undo", "3+"), ("Wave 4", "4")] {
    tab.click(button)
    expect wave_shown(tab, 2, 1) == shown
  }

  tab.click("Wave 4")
  expect wave_shown(tab, 2, 1) == ""
  for (keys, shown) in [("b 1", "1"), ("b 1", "1"), ("n 1", "1"), ("b 2", "≤2"), ("b 2", "")] {
    type_on(tab, 1, 2, keys)
    expect wave_shown(tab, 1, 2) == shown and pressed(tab).is_empty()
  }
}

test "one button is pressed at a time, until a number, itself or another bat releases it" {
  tab = open_tab("/?roost=lesson-4")
  (keys, expected) = each(
    ("n b", "By"),
    ("b n", "Not before"),
    ("n n", ""),
    ("n 1", ""),
    ("n right left", ""),
    ("n 9", "Not before"),
    ("n l shift+r backspace ctrl+z", "Not before"),
  )
  type_on(tab, 1, 0, keys)
  tab.click(bat(1, 0))
  expect pressed(tab).join(" ") == expected
}

test "another roost releases the button, though its first bat is in the same place" {
  tab = open_tab("/")
  click_all(tab, ["By", "Roosts", "Lesson 4: No standoffs"])
  expect is_picked(tab, 1, 0) and pressed(tab).is_empty()
}

test "notes and numbers leave wings and crosses alone, and the other way round" {
  tab = open_tab("/?roost=lesson-4")
  type_on(tab, 1, 0, "n 2 r shift+l b 3")
  expect tab.name_of(bat(1, 0)) == "Row 1, column 2: waves 2 to 3, wings rising, not level"
  type_on(tab, 1, 0, "4")
  expect tab.name_of(bat(1, 0)) == "Row 1, column 2: wave 4, wings rising, not level"
}

test "a given number takes no note" {
  clues = roost_named("nook-1").puzzle().clues
  cell = clues.keys().first_where(it => clues[it].wave == 5) else panic("no 5 is given")
  tab = open_tab("/?roost=nook-1")
  type_on(tab, cell.q, cell.r, "n")
  expect tab.is_disabled("Not before") and tab.is_disabled("By") and pressed(tab).is_empty()
  tab.press("3")
  expect wave_shown(tab, cell.q, cell.r) == "5" and tab.is_disabled("Undo")
}

test "a note begins a night, and is shared by two tabs, started over and brought back" {
  slug = "night-2027-02-27"
  clues = roost_named(slug).puzzle().clues
  [a, b, ..] = clues.keys().filter(it => clues[it].wave is none) else panic("too much is given")
  one = open_tab("/?roost={slug}")
  type_on(one, a.q, a.r, "n 2")
  click_all(one, ["Roosts", "Night of Feb 27, 2027, begun"])
  two = open_tab("/?roost={slug}")
  number(two, [(b.q, b.r, 3)])
  for tab in [one, two] {
    tab.reload()
    expect wave_shown(tab, a.q, a.r) == "2+" and wave_shown(tab, b.q, b.r) == "3"
  }

  for (button, note, wave) in [("Start over", "", ""), ("Undo", "2+", "3")] {
    one.click(button)
    wait(1s)
    for tab in [one, two] {
      expect wave_shown(tab, a.q, a.r) == note and wave_shown(tab, b.q, b.r) == wave
    }
  }
}

test "a tab that slept through another's notes builds on them" {
  (tab, other) = (open_tab("/"), open_tab("/", browser: "other"))
  type_on(other, 2, 1, "n 2")
  type_on(other, 3, 1, "b 3")
  tab.store(:local, "progress", other.stored(:local, "progress"), is_heard: false)
  type_on(tab, 2, 1, "b 4")
  expect tab.texts(css(".note")) == ["2–4", "≤3"]
}

test "a saved note that couldn't have been played is dropped, and costs nothing else" {
  tab = open_tab("/")
  bad = each(`{"lower":3,"upper":3}`, `{"lower":0}`, `{"upper":5}`, `{"upper":100}`, `{}`)
  notes = `[[{"q":2,"r":1},` + bad + `],[{"q":3,"r":1},{"lower":2,"upper":3}]]`
  tab.store(:local, "progress", `{"sheets":{"lesson-1":{"limits":` + notes + `}}}`)
  tab.reload()
  expect tab.texts(css(".note")) == ["2–3"] and tab.count(css(".toast")) == 0
}

test "on a phone a note leaves wings and crosses in view, and the roost and the pad still fit" {
  set_time_limit(120s)
  tab = open_tab("/?roost=canopy-24")
  tab.resize(375, 667)
  press_all(tab, "n 3 b 5 l shift+r shift+f")
  wait(1s)
  expect tab.texts(css(".note")) == ["3–5"]
  expect tab.bounding_boxes(css(".hollow"))[0].width.to_fixed(1) == "36.7"
  for target in ["Not before", "By", "Hint"].map(it => Text(it))
      + List.filled_by(9, i => "Wave {i + 1}") {
    box = tab.bounding_box(target)
    expect box.x >= 0.0 and box.x + box.width <= 375.0 and box.y + box.height <= 667.0
  }

  // The letters are as tall as a number's, and fit on their tag.
  (tag, letters) = (tab.bounding_box(css(".note rect")), tab.bounding_box(css(".note text")))
  expect letters.height >= tab.bounding_boxes(css(".wave-badge text"))[0].height - 0.1
  expect letters.width <= tag.width

  // Each wing sticks out by nearly half its length, and each cross lies wholly above or below.
  wings = tab.bounding_boxes(css(".perch[aria-pressed=true] .skin"))
  expect wings.size == 2 and wings.all(wing => tag.width / 2.0 < 0.55 * wing.width)
  crosses = tab.bounding_boxes(css(".cross"))
  expect crosses.size == 2 and crosses.all(cross => cross.height > 2.0 * tag.height)
}
