// Where the panel's controls are, as a hint comes and goes.
import test_tabs { BoundingBox, BrowserTab, css, open_tab, wait }
import ./player { drawn, number }

with test_tabs

fn controls(tab: BrowserTab) -> List<BoundingBox> {
  tab.bounding_boxes(css(".pad button, .tools button"))
}

fn is_in_window(tab: BrowserTab, target: Str, height: Int) -> Bool {
  tab.bounding_boxes(target).all(box => box.y >= 0.0 and box.y + box.height <= F64(height))
}

test "a second click where Go back was changes nothing" {
  set_time_limit(120s)
  tab = open_tab("/")
  number(tab, [(1, 2, 1), (2, 2, 3)])
  tab.click("Hint")
  tab.hover("Go back 1 move")
  for _ in 0..2 {
    tab.pointer_down()
    tab.pointer_up()
    wait(700ms)
  }

  expect drawn(tab, 1, 2) == `1\` and drawn(tab, 2, 2) == "?-"
}

test "in a lesson, the pad and the tools stay where they are through a hint" {
  set_time_limit(120s)
  tab = open_tab("/?roost=lesson-{each(1..=4)}")
  for (width, height) in [(1280, 800), (1366, 650), (1024, 768)] {
    tab.resize(width, height)
    before = controls(tab)
    for button in ["Hint", "Show me why", "Close hint"] {
      tab.click(button)
      expect (height, button, controls(tab)) == (height, button, before)
    }
  }
}

test "a short laptop shows the first lesson's advice, and then its hint, without scrolling" {
  set_time_limit(120s)
  tab = open_tab("/")
  tab.resize(1366, 650)
  expect is_in_window(tab, css("header, .advice, .message"), 650)
  for _ in 0..2 {
    tab.press("h")
    expect is_in_window(tab, css("header, .hint button"), 650)
  }
}

test "on a phone, a hint takes the pad's place" {
  set_time_limit(120s)
  tab = open_tab("/")
  (width, height) = each((375, 667), (667, 375))
  tab.resize(width, height)
  for (button, is_shown) in [("Hint", false), ("Close hint", true)] {
    tab.click(button)
    for part in [".advice", ".pad", ".tools"] { expect tab.is_visible(css(part)) == is_shown }
  }
}
