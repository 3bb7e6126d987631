import ./comb { Cell }
import ./helpers { waves_by_watching }

fn roost(slug: Str) -> RoostId {
  find_roost(slug) else panic("there's no roost called {slug}")
}

test "a roost is found by its own name" {
  expect course().size == 76
  for id in course() { expect find_roost(id.slug()) == id }
  expect roost("night-2027-01-08").slug() == "night-2027-01-08"
}

test "other names find nothing" {
  expect find_roost(each("", "nook", "nook-0", "nook-25", "lesson-5", "night-2027-02-30")) is none
}

test "titles" {
  expect roost("lesson-2").title() == "Lesson 2: Find the wings"
  expect roost("canopy-24").title() == "Canopy 24"
  expect roost("night-2027-12-31").title() == "Night of Dec 31, 2027"
}

fn expect_sound(puzzle: Puzzle) {
  bats = puzzle.answer.bats
  watched = waves_by_watching(Map.of(bats.keys(), cell => (cell, bats[cell].wings)))
  expect bats.all((cell, bat) => watched.get(cell) == bat.wave)

  // A wave is typed as one digit.
  expect 4 <= puzzle.answer.wave_count() <= 9
}

test "every roost of the course can be made, and empties as it says" {
  set_time_limit(180s)
  for id in course() { expect_sound(id.puzzle()) }
}

test "so can the roost of any night" {
  expect_sound(roost(each("night-0000-01-01", "night-2027-01-08", "night-9999-12-31")).puzzle())
}

test "the next roost is the next one that isn't solved" {
  expect next_roost(roost("lesson-4"), Set()) == roost("nook-1")
  expect next_roost(roost("nook-1"), Set.of([Text("nook-2")])) == roost("nook-3")
  expect next_roost(roost("canopy-24"), Set.of([Text("lesson-1")])) == roost("lesson-2")
  expect next_roost(roost("night-2027-01-08"), Set()) == roost("nook-1")
  expect next_roost(roost("nook-1"), Set.of(course().map(id => id.slug()))) is none
}

// People have links to these and saved games of them, so a change to the setter mustn't alter them.
test "a name goes on giving the same puzzle" {
  drawn = read_sketch(`
    ..  ??  ..  ??
      ??  ??  ??  ??
    ??  5?  ..  ?-  4?
      5?  ??  4?  ?-
    ..  ..  ??  ??
    `)
  clues = roost("nook-1").puzzle().clues
  expect clues.size == drawn.size
  for cell, clue in clues {
    expect drawn.get(Cell { q: cell.q + 1, r: cell.r + 2 }) == clue
  }
}
