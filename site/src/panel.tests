// Where the panel's controls are, as a hint comes and goes.
import test_tabs { BoundingBox, BrowserTab, css, open_tab, wait }
import ./helpers { drawn, number }

with test_tabs

fn controls(tab: BrowserTab) -> List<BoundingBox> {
  tab.bounding_boxes(css(".pad button, .tools button"))
}

fn is_in_window(tab: BrowserTab, target: Str, height: Int) -> Bool {
  tab.bounding_boxes(target).all(box => box.y >= 0.0 and box.y + box.height <= F64(height))
}

test "a second click where Go back was changes nothing" {
  set_time_limit(120s)
  tab = open_tab("/")
  number(tab, [(1, 2, 1), (2, 2, 3)])
  tab.click("Hint")
  tab.hover("Go back 1 move")
  for _ in 0..2 {
    tab.pointer_down()
    tab.pointer_up()
    wait(700ms)
  }

  expect drawn(tab, 1, 2) == `1\` and drawn(tab, 2, 2) == "?-"
}

test "in a lesson, the pad and the tools stay where they are through a hint" {
  set_time_limit(120s)
  tab = open_tab("/?roost=lesson-{each(1..=4)}")
  for (width, height) in [(1280, 800), (1366, 650), (1024, 768)] {
    tab.resize(width, height)
    before = controls(tab)
    for button in ["Hint", "Show me why", "Close hint"] {
      tab.click(button)
      expect (height, button, controls(tab)) == (height, button, before)
    }
  }
}

test "a short laptop shows the first lesson's advice, and then its hint, without scrolling" {
  set_time_limit(120s)
  tab = open_tab("/")
  tab.resize(1366, 650)
  expect is_in_window(tab, css("header, .advice, .message"), 650)
  for _ in 0..2 {
    tab.press("h")
    expect is_in_window(tab, css("header, .hint button"), 650)
  }
}

test "on a phone, a hint takes the pad's place" {
  set_time_limit(120s)
  tab = open_tab("/")
  (width, height) = each((375, 667), (667, 375))
  tab.resize(width, height)
  for (button, is_shown) in [("Hint", false), ("Close hint", true)] {
    tab.click(button)
    for part in [".advice", ".pad", ".tools"] { expect tab.is_visible(css(part)) == is_shown }
  }
}

test "the panel is below the roost in a narrow or an upright window, and otherwise beside it" {
  set_time_limit(120s)
  tab = open_tab("/")
  for (width, height, is_below) in [
    (566, 320, true), (820, 1180, true), (567, 320, false), (821, 1180, false),
  ] {
    tab.resize(width, height)
    (stage, panel) = (tab.bounding_box(css(".stage")), tab.bounding_box(css(".panel")))
    expect (width, panel.y >= stage.y + stage.height) == (width, is_below)
    expect (width, panel.x >= stage.x + stage.width) == (width, not is_below)
  }
}

test "a lesson's advice stays above the pad in a tall window, and otherwise makes way for a hint" {
  set_time_limit(120s)
  tab = open_tab("/")
  tab.resize(1280, 821)
  above = tab.bounding_box(css(".advice"))
  expect above.y + above.height <= tab.bounding_box(css(".pad")).y
  tab.click("Hint")
  expect tab.bounding_box(css(".advice")) == above
  tab.click("Close hint")

  tab.resize(1280, 820)
  tools = tab.bounding_box(css(".tools"))
  expect tab.bounding_box(css(".advice")).y >= tools.y + tools.height
  tab.click("Hint")
  expect not tab.is_visible(css(".advice"))
}

// These show the pad with a hint. They include the smallest, and both sides of each change of
// style.
const wide_windows = [
  (821, 561), (1366, 650), (1024, 700), (1024, 701), (1280, 820), (1280, 821), (1920, 1080),
]

// Like a player who's looking for the hint's buttons, this scrolls the page as far as it goes.
fn scroll_down(tab: BrowserTab) {
  tab.scroll_by(css(".pad"), 0.0, 2000.0)
  wait(500ms)
}

// Opens the next hint in each window, and closes it with this button. The game is put back each
// time, so the hint is always the same.
fn check_hint(tab: BrowserTab, button: Str, put_back: fn()) {
  for (width, height) in wide_windows {
    tab.resize(width, height)
    scroll_down(tab)
    before = controls(tab)
    var places = List<BoundingBox>()
    for _ in 0..2 {
      tab.press("h")
      scroll_down(tab)
      expect (height, controls(tab) == before) == (height, true)
      expect (height, is_in_window(tab, css(".hint button"), height)) == (height, true)
      places.extend(tab.bounding_boxes(css(".hint button")))
    }

    tab.click(button)
    others = tab.bounding_boxes(css("button, a, .perch"))
    expect (height, others.any(box => places.any(it => it.overlaps(box)))) == (height, false)
    if tab.is_visible(css(".pad")) { expect (height, controls(tab) == before) == (height, true) }
    put_back()
  }
}

test "wherever the pad shows with a hint, nothing moves, and no button takes the place of the hint's" {
  set_time_limit(240s)
  (slug, wrong_key) = each(("lesson-1", "3"), ("lesson-4", "l"), ("canopy-24", "3"))
  tab = open_tab("/?roost={slug}")
  tab.press(wrong_key)
  check_hint(tab, "Go back 1 move", () => tab.press("ctrl+z"))
  tab.click("Start over")
  check_hint(tab, "Close hint", () => {})
}

test "nor for a hint of nine steps, or one that solves the roost" {
  set_time_limit(240s)
  (slug, earlier_hints, steps, is_last) =
    each(("canopy-24", 70, 9, false), ("canopy-1", 76, 1, true))
  tab = open_tab("/?roost={slug}")
  for _ in 0..3 * earlier_hints { tab.press("h") }
  saved = tab.stored(:local, "progress")
  for _ in 0..2 { tab.press("h") }
  expect tab.count(css(".hint li")) == steps
  tab.press("escape")
  check_hint(tab, "Fill it in", () => {
    expect tab.is_visible("Watch again") == is_last
    tab.store(:local, "progress", saved)
    tab.reload()
  })
}
