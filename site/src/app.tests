import test_tabs { css, open_tab }
import ./player { bat, drawn, first_lesson, number }

with test_tabs

test "a newcomer gets the first lesson, with every bat's wings drawn" {
  tab = open_tab("/")
  expect tab.texts(css("h2")) == ["Lesson 1: Count the waves"]
  expect tab.count(css(".perch")) == 9
  expect first_lesson.map(((q, r, _)) => drawn(tab, q, r)).join(" ") == `?\ ?/ ?- ?- ?- ?/ ?/ ?\ ?-`
  expect tab.texts(css(".waves button")) == ["1", "2", "3", "4"]
  expect tab.is_visible("0 of 9 bats awake")
}

test "a number is written, changed, taken off and erased" {
  tab = open_tab("/")
  tab.click(bat(2, 1))
  expect tab.is_disabled("Erase")
  tab.click("Wave 3")
  expect drawn(tab, 2, 1) == "3-" and tab.is_visible("1 of 9 bats awake")
  expect tab.attribute(bat(2, 1), "aria-label") == "Row 2, column 5: wave 3, wings level (given)"
  tab.click("Wave 4")
  expect drawn(tab, 2, 1) == "4-"
  tab.click("Wave 4")
  expect drawn(tab, 2, 1) == "?-" and tab.is_visible("0 of 9 bats awake")
  tab.click("Wave 2")
  tab.click("Erase")
  expect drawn(tab, 2, 1) == "?-"
}

test "given wings can't be changed" {
  tab = open_tab("/")
  expect tab.is_disabled("Level") and tab.is_disabled("Rule out level")
  expect not tab.is_disabled("Wave 1")
}

test "the cells at the selected bat's wingtips are outlined" {
  tab = open_tab("/")
  tab.click(bat(3, 1))
  expect tab.attribute(css(".selection"), "transform") == "translate(303.1 75.0)"
  expect tab.count(css(".wingtip")) == 2
  expect tab.count(css(`.wingtip[transform^="translate(259.8 150.0)"]`)) == 1
  expect tab.count(css(`.wingtip[transform^="translate(346.4 0.0)"]`)) == 1
}

test "the roost is solved by its last right number, and not by a wrong one" {
  tab = open_tab("/")
  number(tab, first_lesson[..8])
  number(tab, [(2, 2, 3)])
  expect tab.is_visible("9 of 9 bats awake") and not tab.is_visible("Watch again")
  tab.click("Wave 2")
  expect tab.is_visible("Watch again")
}

test "the largest roost and its pad fit on a phone" {
  tab = open_tab("/?roost=canopy-1")
  tab.resize(375, 667)
  expect not tab.overflows_horizontally(css("html"))
  for target in [css(".board"), "Wave 9", "Hint"] {
    box = tab.bounding_box(target)
    expect box.x >= 0.0 and box.x + box.width <= 375.0 and box.y + box.height <= 667.0
  }
}
