import test_tabs { BrowserTab, css, open_tab, wait }
import ./helpers { drawn, first_lesson, number, press_all }

with test_tabs

fn solved_tab() -> BrowserTab {
  tab = open_tab("/")
  number(tab, first_lesson)
  tab
}

fn expect_flown_through(tab: BrowserTab, last_wave: Int) {
  for (q, r, wave) in first_lesson {
    expect (tab.count(css("#bat_{q}_{r}.flown")) == 1) == (wave <= last_wave)
    place = tab.attribute(css("#bat_{q}_{r}"), "transform") else panic("the bat has no place")
    left_behind = tab.texts(css(".left-behind[transform='{place}']")).join("")
    expect left_behind == if wave <= last_wave { "{wave}" } else { "" }
  }
}

test "the roost empties one wave at a time, and each bat joins the flock in the sky" {
  tab = solved_tab()
  evening = [
    (0, "Solved. The sun is going down."),
    (5, "Wave 1: 5 bats take off."),
    (7, "Wave 2: 2 bats take off."),
    (8, "Wave 3: 1 bat takes off."),
    (9, "The roost is empty: 9 bats in 4 waves."),
  ]
  for wave, (flown, commentary) in evening {
    expect_flown_through(tab, wave)
    expect tab.count(css(".distant-bat")) == flown and tab.count(css(".vacated")) == flown
    expect tab.texts(css(".commentary")) == [commentary]
    wait(1400ms)
  }

  expect [1, 2, 3, 4].map(wave => tab.count(css(".tally [data-wave='{wave}'] i"))) == [5, 2, 1, 1]
}

test "one wave can be watched by itself, and then all of them again" {
  tab = solved_tab()
  wait(1s)
  tab.click("Wave 3, 1 bat")
  expect_flown_through(tab, 2)
  wait(10s)
  expect_flown_through(tab, 3)
  tab.click("Watch again")
  tab.click("Watch again")
  expect_flown_through(tab, 0)
  wait(1s)
  expect_flown_through(tab, 1)
}

test "a solved roost can't be written on or undone" {
  tab = solved_tab()
  press_all(tab, "3 backspace ctrl+z ctrl+y h")
  expect drawn(tab, 2, 2) == "2-" and tab.is_visible("Watch again") and not tab.is_visible("Redo")
}

test "going on in the middle of the flight leaves the next roost at sunset" {
  tab = solved_tab()
  wait(3s)
  tab.click("On to Lesson 2: Find the wings")
  wait(10s)
  expect tab.count(css(".perch")) == 9 and tab.count(css(".distant-bat, .vacated")) == 0
  tab.back()
  expect_flown_through(tab, 0)
  wait(1s)
  expect_flown_through(tab, 1)
}

test "a roost that's started over still counts as solved" {
  tab = solved_tab()
  wait(3s)
  tab.click("Start over")
  expect tab.is_visible("0 of 9 bats awake") and tab.count(css(".distant-bat")) == 0
  tab.click("Roosts")
  expect tab.is_visible("Lesson 1: Count the waves, solved")
}
