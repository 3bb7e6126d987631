import test_tabs { css, open_tab }
import ./player { solve }

with test_tabs

test "the hardest roost doesn't lead to the first lesson" {
  set_time_limit(120s)
  tab = open_tab("/?roost=canopy-24")
  solve(tab, "canopy-24")
  expect tab.texts(css(".finale a")) == ["On to Nook 1"]
}
