import test_tabs { css, open_tab }
import ./puzzle { Puzzle }

test "the example keeps the rules" { expect Puzzle.of(example) is not none }

test "the help opens, draws its example and closes" with test_tabs {
  tab = open_tab("/")
  tab.click("How to play")
  expect tab.texts(css("figure .wave-badge")) == ["1", "3", "2", "1"]
  tab.click("Close")
  expect tab.count(css("figure")) == 0
}
