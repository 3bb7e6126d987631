// Go back, as it's played on the page. Most of these play on three bats of the first lesson, at
// (3, 1), (1, 2) and (2, 2), whose waves are 3, 1 and 2.
import random
import test_tabs { BrowserTab, css, open_tab, wait }
import ./helpers {
  click_all, drawn, first_lesson, is_picked, is_pressed, number, type_on, wave_shown,
}

with test_tabs

// The first lesson's numbers and notes, row by row.
fn written(tab: BrowserTab) -> Text {
  shown = first_lesson.map(((q, r, _)) => wave_shown(tab, q, r))
  shown
    .map(it => if it.is_empty() { Text(".") } else { it })
    .chunks(3)
    .map(row => row.join(""))
    .join(" ")
}

fn buttons(tab: BrowserTab) -> List<Text> { tab.texts(css(".hint button")) }

// Asks for a hint, and returns the name of its Go back button.
fn offer(tab: BrowserTab) -> Text? {
  tab.click("Hint")
  buttons(tab).first_where(name => name.starts_with("Go back"))
}

fn go_back(tab: BrowserTab, name: Str) {
  expect offer(tab) == name
  tab.click(name)
}

fn three_moves_astray() -> BrowserTab {
  tab = open_tab("/")
  number(tab, [(1, 2, 1), (2, 2, 3), (3, 1, 4), (1, 0, 1)])
  tab
}

test "Go back takes back every move since the mistake, picks its bat and is saved" {
  tab = three_moves_astray()
  expect not tab.screen().contains("Go back")
  tab.click("Hint")
  expect buttons(tab) == ["Show me what", "Go back 3 moves", "Close hint"]
  expect tab.is_focused("Show me what")
  tab.click("Show me what")
  expect buttons(tab) == ["Take it off", "Go back 3 moves", "Close hint"]
  expect tab.is_focused("Take it off")
  tab.click("Go back 3 moves")
  expect buttons(tab).is_empty() and is_picked(tab, 2, 2)
  expect written(tab) == "... ... .1." and tab.is_visible("1 of 9 bats awake")
  tab.reload()
  expect written(tab) == "... ... .1."
}

test "Go back is one step for Undo and Redo, and the moves before it are still there" {
  tab = three_moves_astray()
  go_back(tab, "Go back 3 moves")
  tab.press("ctrl+z")
  expect written(tab) == "1.. ..4 .13"
  tab.click("Redo")
  expect written(tab) == "... ... .1."
  tab.click("Undo")
  expect offer(tab) == "Go back 3 moves"
  tab.click("Undo")
  expect written(tab) == "... ..4 .13" and offer(tab) == "Go back 2 moves"
}

test "Go back stops short of a mistake that was mended, and isn't in a hint about something new" {
  tab = open_tab("/")
  number(tab, [(2, 2, 3), (2, 2, 2), (1, 2, 1)])
  type_on(tab, 3, 1, "n 4")
  expect written(tab) == "... ..4+ .12"
  go_back(tab, "Go back 1 move")
  expect written(tab) == "... ... .12"
  tab.click("Hint")
  expect buttons(tab) == ["Show me why", "Close hint"]
}

test "Go back goes past a mistake that was mended while another stood" {
  tab = open_tab("/")
  number(tab, [(2, 2, 3), (1, 2, 1), (3, 1, 2), (2, 2, 2)])
  expect offer(tab) == "Go back 4 moves" and is_picked(tab, 3, 1)
  tab.click("Go back 4 moves")
  expect written(tab) == "... ... ..." and is_picked(tab, 2, 2) and tab.is_disabled("Start over")
  tab.click("Roosts")
  expect tab.count(css("a[data-status=unplayed]")) == 77
}

test "Go back counts no move that's undone, changed nothing or came before Start over" {
  tab = open_tab("/")
  number(tab, [(2, 2, 3), (1, 2, 1)])
  tab.click("Undo")
  type_on(tab, 3, 1, "n 1")
  expect offer(tab) == "Go back 1 move"
  click_all(tab, ["Close hint", "Start over"])
  number(tab, [(3, 1, 2)])
  go_back(tab, "Go back 1 move")
  expect written(tab) == "... ... ..." and is_picked(tab, 3, 1)
}

test "there's no Go back for a mistake from before a reload" {
  tab = open_tab("/")
  number(tab, [(2, 2, 3)])
  tab.reload()
  number(tab, [(1, 2, 1)])
  expect offer(tab) is none
  click_all(tab, ["Show me what", "Take it off"])
  expect written(tab) == "... ... .1."
  number(tab, [(3, 1, 2)])
  go_back(tab, "Go back 1 move")
  expect written(tab) == "... ... .1."
}

test "the key H still takes off just the one mistake" {
  tab = open_tab("/?roost=lesson-3")
  type_on(tab, 1, 0, "shift+l")
  type_on(tab, 0, 1, "1 h")
  expect buttons(tab) == ["Show me what", "Go back 2 moves", "Close hint"]
  expect tab.count(css(".cross")) == 1
  for _ in 0..2 { tab.press("h") }
  expect tab.count(css(".cross")) == 0 and drawn(tab, 0, 1) == `1\`
}

test "Take it off is a move too, while another mistake is left" {
  tab = three_moves_astray()
  for _ in 0..3 { tab.press("h") }
  go_back(tab, "Go back 4 moves")
  expect written(tab) == "... ... .1." and is_picked(tab, 2, 2)
}

test "there's no Go back once another roost has been opened" {
  tab = three_moves_astray()
  click_all(tab, ["Roosts", "Nook 1"])
  tab.back()
  expect written(tab) == "1.. ..4 .13" and offer(tab) is none
}

test "Go back never takes back another tab's moves" {
  (one, two) = (three_moves_astray(), open_tab("/"))
  number(two, [(2, 0, 1)])
  wait(1s)
  expect offer(one) is none
  number(one, [(3, 0, 2)])
  expect offer(one) is none
  two.click("Start over")
  number(two, [(1, 2, 1)])
  wait(1s)
  number(one, [(3, 1, 2)])
  go_back(one, "Go back 1 move")
  wait(1s)
  for tab in [one, two] { expect written(tab) == "... ... .1." }
}

test "Go back changes nothing in a tab that slept through another's moves" {
  (tab, other) = (three_moves_astray(), open_tab("/", browser: "other"))
  number(other, [(2, 2, 3), (2, 0, 1)])
  tab.store(:local, "progress", other.stored(:local, "progress"), is_heard: false)
  go_back(tab, "Go back 3 moves")
  expect buttons(tab).is_empty() and written(tab) == ".1. ... ..3" and tab.is_disabled("Undo")
  expect tab.stored(:local, "progress") == other.stored(:local, "progress")
}

test "a limit's button outlasts Go back, unless that picks another bat" {
  tab = open_tab("/")
  (q, r, is_kept) = each((3, 1, true), (2, 2, false))
  number(tab, [(q, r, 1), (3, 1, 2)])
  tab.click("By")
  go_back(tab, "Go back 2 moves")
  expect is_pressed(tab, "By") == is_kept
}

test "the hint and the roost fit on a phone, and Go back keeps its place" {
  set_time_limit(120s)
  tab = open_tab("/?roost=canopy-24")
  tab.resize(375, 667)
  tab.press("3")
  for _ in 0..11 { tab.click("Level") }
  expect offer(tab) == "Go back 12 moves"
  place = tab.bounding_box("Go back 12 moves")
  for main_button in ["Show me what", "Take it off"] {
    names: List<Text> = [main_button, "Go back 12 moves", "Close hint"]
    expect names.all(name => not tab.overflows_horizontally(name))
    for target in names + [css("header"), css(".board"), css(".hint ol")] {
      box = tab.bounding_box(target)
      expect box.x >= 0.0 and box.x + box.width <= 375.0
      expect box.y >= 0.0 and box.y + box.height <= 667.0
    }

    expect tab.bounding_box("Go back 12 moves") == place
    tab.click(main_button)
  }
}

// The random game is played on just these two bats.
const bat_r = (2, 2)
const bat_s = (1, 2)

// What R and S show, and the bat that was picked as they came to show it.
data Scene { shown: List<Text>, picked: (Int, Int) }

fn scene(tab: BrowserTab, picked: (Int, Int)) -> Scene {
  Scene { shown: [bat_r, bat_s].map(((q, r)) => wave_shown(tab, q, r)), picked }
}

fn Scene.is_right(self) -> Bool { @shown[0] is "" | "2" | "2+" and @shown[1] is "" | "1" }

type Press = one | two | note | erase | undo | redo | start_over | go_back | reload

// The model keeps every scene since the roost was opened, and searches them from the end.
test "Go back agrees with a plain list of the moves, whatever is pressed" (seed: u32) {
  set_time_limit(240s)
  var rng = random.new(seed)
  tab = open_tab("/")
  var scenes: List<Scene> = [scene(tab, bat_r)], undone = List<Scene>()
  for _ in 0..20 {
    picked = if rng.chance(0.5) { bat_r } else { bat_s }
    press = Press.all[rng.below(if rng.chance(0.5) { 3 } else { Press.all.size })]
    last_right = scenes.find_last_where(it => it.is_right())
    count = scenes.size - 1 - (last_right else scenes.size - 1)
    name: Text = if count == 1 { "Go back 1 move" } else { "Go back {count} moves" }
    tab.press("h")
    expect buttons(tab)[1] == if count == 0 { Text("Close hint") } else { name }
    if press != :go_back or count == 0 { tab.press("escape") }
    match press {
      :one => type_on(tab, picked.0, picked.1, "1")
      :two => type_on(tab, picked.0, picked.1, "2")
      :note => type_on(tab, picked.0, picked.1, "n 2")
      :erase => type_on(tab, picked.0, picked.1, "backspace")
      :undo => {
        tab.press("ctrl+z")
        if scenes.size > 1 { undone.push(scenes.remove(scenes.size - 1)) }
      }
      :redo => {
        tab.press("ctrl+y")
        if undone.pop() is some(later) { scenes.push(later) }
      }
      :start_over => if tab.is_enabled("Start over") { tab.click("Start over") }
      :go_back => if count > 0 {
        tab.click(name)
        expect scene(tab, picked).shown == scenes[scenes.size - 1 - count].shown
        (q, r) = scenes[scenes.size - count].picked
        expect is_picked(tab, q, r)
      }
      :reload => {
        tab.reload()
        scenes = [scenes[scenes.size - 1]]
        undone.clear()
      }
    }

    now = scene(tab, picked)
    if now.shown != scenes[scenes.size - 1].shown {
      expect press is not (:undo | :redo | :reload)
      scenes.push(now)
      undone.clear()
    }
  }
}
