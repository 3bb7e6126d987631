import test_tabs { css, open_tab }
import ./puzzle { Puzzle }

test "the example keeps the rules" { expect Puzzle.of(example) is not none }

test "the help opens, draws its example and closes" with test_tabs {
  tab = open_tab("/")
  tab.click("How to play")
  expect tab.texts(css("figure .wave-badge")) == ["1", "3", "2", "1"]
  tab.click("Close")
  expect tab.count(css("figure")) == 0
}

test "the help explains notes, and lists their keys" with test_tabs {
  tab = open_tab("/")
  tab.click("How to play")
  expect tab.screen().contains("Press Not before (key N) or By (key B), and then a number.")
  tab.click("Keyboard")
  rows = tab.texts(css("details dl")).join(" ")
  expect rows.contains("Not before N") and rows.contains("By B")
}

test "the help mentions Go back" with test_tabs {
  tab = open_tab("/")
  tab.click("How to play")
  expect tab.screen().contains("When a hint finds a mistake, Go back takes back all your moves")
}
