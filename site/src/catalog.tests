import codec
import sha256
import test_tabs { css, open_tab }
import ./comb { Cell }
import ./helpers { drawn, roost_named }
import ./slow_model { waves_by_watching }

test "a roost is found by its own name" {
  expect course().size == 76
  for id in course() { expect find_roost(id.slug()) == id }
  expect roost_named("night-2027-01-08").slug() == "night-2027-01-08"
}

test "other names find nothing" {
  expect find_roost(each("", "nook", "nook-0", "nook-25", "lesson-5", "night-2027-02-30")) is none
}

test "titles" {
  expect roost_named("lesson-2").title() == "Lesson 2: Find the wings"
  expect roost_named("canopy-24").title() == "Canopy 24"
  expect roost_named("night-2027-12-31").title() == "Night of Dec 31, 2027"
}

fn expect_sound(puzzle: Puzzle) {
  bats = puzzle.answer.bats
  watched = waves_by_watching(Map.of(bats.keys(), cell => (cell, bats[cell].wings)))
  expect bats.all((cell, bat) => watched.get(cell) == bat.wave)

  // The solver finds that answer from the clues alone.
  expect Puzzle.of(puzzle.clues) == puzzle
  expect puzzle.clues.all((_, clue) => not clue.is_complete())

  // The arrow keys follow the order of the clues, and hints look for mistakes in that of the
  // answer.
  expect puzzle.clues.keys() == bats.keys().sorted_by(cell => (cell.r, cell.q))
  expect bats.keys() == puzzle.clues.keys().sorted_by(cell => bats[cell].wave)

  // A wave is typed as one digit.
  expect 4 <= puzzle.answer.wave_count() <= 9
}

test "every roost of the course can be made, and empties as it says" {
  set_time_limit(180s)
  for id in course() { expect_sound(id.puzzle()) }
}

test "so can the roost of any night" {
  expect_sound(
    roost_named(each("night-0000-01-01", "night-2027-01-08", "night-9999-12-31")).puzzle()
  )
}

test "every night of a year is sound, and has a puzzle of its own" {
  set_time_limit(180s)
  first = Date.of(2027, 1, 1) else panic("that's a date")
  var seen = List<Puzzle>()
  for day in 0..365 {
    puzzle = RoostId.nightly(first.plus_days(day) else panic("that's a date")).puzzle()
    expect_sound(puzzle)
    expect not seen.has(puzzle)
    seen.push(puzzle)
  }
}

test "the next roost is the next one that isn't solved" {
  expect next_roost(roost_named("lesson-4"), Set()) == roost_named("nook-1")
  expect next_roost(roost_named("nook-1"), Set.of([Text("nook-2")])) == roost_named("nook-3")
  expect next_roost(roost_named("canopy-24"), Set.of([Text("lesson-1")])) == roost_named("nook-1")
  expect next_roost(roost_named("night-2027-01-08"), Set()) == roost_named("nook-1")
  expect next_roost(roost_named("nook-1"), Set.of(course().map(id => id.slug()))) is none
}

// People have links to these and saved games of them, so a change to the setter mustn't alter them.
test "a name goes on giving the same puzzle" {
  drawn = read_sketch(`
    ..  ??  ..  ??
      ??  ??  ??  ??
    ??  5?  ..  ?-  4?
      5?  ??  4?  ?-
    ..  ..  ??  ??
    `)
  clues = roost_named("nook-1").puzzle().clues
  expect clues.size == drawn.size
  for cell, clue in clues {
    expect drawn.get(Cell { q: cell.q + 1, r: cell.r + 2 }) == clue
  }
}

// A short digest of where a roost's bats hang and what each one shows, which settles its answer.
fn fingerprint(slug: Str) -> Text {
  bats = roost_named(slug).puzzle().clues.map((cell, clue) => {
    "{cell.q},{cell.r},{clue.wave else 0},{clue.wings?.name else ""}"
  })

  codec.hex(sha256.sha256(bats.sorted().join(" "))[..3])
}

fn expect_pinned(shelf: Str, pins: Str) {
  for i, pin in pins.words().list() {
    slug = "{shelf}-{i + 1}"
    expect "{slug} is {fingerprint(slug)}" == "{slug} is {pin}"
  }
}

test "every roost of the course keeps its puzzle" {
  set_time_limit(180s)
  expect_pinned("lesson", "2adb5a c45f02 4b24a9 07dd8b")
  expect_pinned(
    "nook",
    """
      e82a32 71fb73 40e778 8d9e67 56c694 9818c8 7c1149 42d2b7 afa117 1e5e15 a21606 5308c8
      4a5d2b e7908e 9064eb e789bc 7facde 6d28ba bffa78 d859d4 e37dff e16f17 15eabf 9703bc
      """,
  )
  expect_pinned(
    "bough",
    """
      6bad05 e4c114 3d6b8b 594ce3 5e39f9 e29a4f 3b39f8 e334f8 6343c2 758631 73f0a1 6badae
      db8622 9e7152 c14d20 91f402 fbfcd1 656a8d 0de683 57b2ab 18c6a3 8a3e9a 62c02c 24bd1f
      """,
  )
  expect_pinned(
    "canopy",
    """
      ab75d7 c3978c 12c3d3 20943e 660b50 be5077 eda9ef 820e21 a431eb fe27ad a8f750 e12d08
      6995b9 fecb35 500933 2679fa 85c21c 812223 1533de a0b54c ce29e7 2784b2 1c2724 c0158b
      """,
  )
}

// Some of these differ only in the day, the month or the year, so each has to reach the seed.
test fingerprint {
  "night-0000-01-01" => "7ca10c"
  "night-1969-12-31" => "d6a82b"
  "night-2027-01-08" => "035ed3"
  "night-2027-01-09" => "bc5dcf"
  "night-2027-02-08" => "9b9f56"
  "night-2028-01-08" => "c6b0e6"
  "night-2028-02-29" => "c03f81"
  "night-9999-12-31" => "a58594"
}

// The pins are checked on native code, and the page runs the setter as JavaScript.
test "a link opens the puzzle that's pinned" with test_tabs {
  set_time_limit(120s)
  slug = each("bough-7", "canopy-24", "night-0000-01-01", "night-2027-01-08")
  tab = open_tab("/?roost={slug}")
  clues = roost_named(slug).puzzle().clues
  expect tab.count(css(".perch")) == clues.size
  for cell, clue in clues {
    expect read_sketch(drawn(tab, cell.q, cell.r)).values() == [clue]
  }
}

// The lessons have places 0 to 3 in the course, and the numbered roosts 4 to 75.
type Place = Int where 0 <= it < 76

// How far down the order of offers a place comes, after the roost at `from` or else after a night.
fn remoteness(place: Int, from: Int?) -> Int {
  if from is some(lesson) and lesson < 4 { return (place - lesson - 1).floor_mod(76) }
  if place < 4 { 72 + place } else { (place - (from else 75) - 1).floor_mod(72) }
}

test "after any roost, the nearest one that's left is offered" (
  left: List<Place>,
  lessons: [Bool; 4],
) {
  set_time_limit(120s)
  all = course()
  unsolved = left + [0, 1, 2, 3].filter(place => lessons[place]).map(place => Place(place))
  solved =
    Set.of(all.filter(id => not unsolved.any(place => all[place] == id)).map(id => id.slug()))
  for after in all + [roost_named("night-2027-01-08")] {
    nearest = unsolved.min_by(place => remoteness(place, all.find(after)))
    expect (after, next_roost(after, solved)) == (after, nearest.map(place => all[place]))
  }
}
