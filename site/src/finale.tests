import json
import test_tabs { css, open_blank_tab, open_tab }
import ./catalog { course }
import ./helpers { roost_named, write_answer }
import ./marks { mark_of }
import ./progress { Progress }
import ./sheet { Sheet }

with test_tabs

test "the hardest roost doesn't lead to the first lesson" {
  set_time_limit(120s)
  tab = open_tab("/?roost=canopy-24")
  write_answer(tab, "canopy-24")
  expect tab.texts(css(".finale a")) == ["On to Nook 1"]
}

// What a roost's finale offers when that roost and these others are solved.
fn offer_after(slug: Str, others: List<Text>) -> Text {
  bats = roost_named(slug).puzzle().answer.bats
  won = Sheet { marks: Map.of(bats.keys(), cell => (cell, mark_of(bats[cell]))) }
  var kept = Progress { solved: Set.of(others) }
  kept.sheets[slug] = won
  kept.solved.add(slug)
  tab = open_blank_tab()
  tab.store(:local, "progress", json.encode(kept))
  tab.visit("/?roost={slug}")
  tab.texts(css(".finale > .tip + *")).join("")
}

test "a numbered roost leads round to the next unsolved one, and a lesson to the next lesson" {
  set_time_limit(120s)
  expect offer_after("canopy-24", ["nook-1", "nook-2"]) == "On to Nook 3"
  expect offer_after("lesson-2", []) == "On to Lesson 3: Think backward"
}

test "a lesson is offered once all the numbered roosts are solved, and then nothing is" {
  set_time_limit(120s)
  slug = each("bough-5", "night-2027-02-27")
  all = course().map(id => id.slug())
  expect offer_after(slug, all[..1] + all[4..]) == "On to Lesson 2: Find the wings"
  expect offer_after(slug, all) == "That’s every roost on the list. There’s a new one each night."
}
