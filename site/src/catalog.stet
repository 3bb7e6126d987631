// The roosts that there are to play. Each has a name, from which anyone gets the same puzzle.
import time { Date }
import ./lessons { Lesson }
import ./puzzle { Puzzle }
import ./setter { Recipe, set_puzzle }
import ./sketch { read_sketch }

pub table RoostSize | title: Str | blurb: Str                         | recipe: Recipe {
  nook              | "Nook"     | "Small, and one step at a time"    | Recipe { radius: 2, last_wave: 5, depth: 1 }
  bough             | "Bough"    | "Larger, with some thinking ahead" | Recipe { radius: 3, last_wave: 7, depth: 2 }
  canopy            | "Canopy"   | "About fifty bats in long chains"  | Recipe { radius: 4, last_wave: 9, depth: 3 }
}

pub const roosts_per_size = 24

pub type Number = Int where 1 <= it <= roosts_per_size

pub type RoostId = lesson(Lesson) | numbered(RoostSize, Number) | nightly(Date)

pub const first_roost = RoostId.lesson(:counting)

pub fn lesson_roosts() -> List<RoostId> { Lesson.all.map(lesson => RoostId.lesson(lesson)) }

pub fn roosts_of(size: RoostSize) -> List<RoostId> {
  List.filled_by(roosts_per_size, i => RoostId.numbered(size, Number(i + 1)))
}

fn numbered_roosts() -> List<RoostId> {
  claim every id: RoostId { result.has(id) == (id is :numbered(_, _)) }

  RoostSize.all.flat_map(size => roosts_of(size))
}

// Every roost but the nightly ones, from the easiest to the hardest.
pub fn course() -> List<RoostId> { lesson_roosts() + numbered_roosts() }

// This goes in the page's address, and in the key that a game is saved under.
pub fn RoostId.slug(self) -> Text {
  match self {
    :lesson(lesson) => "lesson-{Int(lesson) + 1}"
    :numbered(size, number) => "{size.name}-{number}"
    :nightly(date) => "night-{date}"
  }
}

pub fn find_night(slug: Str) -> Date? {
  // A night is found by its own name, and by no other.
  claim every night: Date { (result == night) == (slug == RoostId.nightly(night).slug()) }

  Date.parse(try slug.strip_prefix("night-"))
}

pub fn find_roost(slug: Str) -> RoostId? {
  if find_night(slug) is some(date) { return :nightly(date) }
  course().first_where(id => id.slug() == slug)
}

pub fn RoostId.title(self) -> Text {
  match self {
    :lesson(lesson) => "Lesson {Int(lesson) + 1}: {lesson.title}"
    :numbered(size, number) => "{size.title} {number}"
    :nightly(date) => "Night of {date_title(date)}"
  }
}

pub fn date_title(date: Date) -> Text { "{month_names[date.month - 1]} {date.day}, {date.year}" }

const month_names: List<Text> =
  "Jan Feb Mar Apr May Jun Jul Aug Sep Oct Nov Dec".split(' ').map(name => Text(name))

pub fn RoostId.puzzle(self) -> Puzzle {
  // A wave is typed as one digit. For the lessons, that's only tested.
  claim self is :lesson(_) or every _, bat in result.answer.bats { bat.wave <= 9 }

  match self {
    :lesson(lesson) => {
      Puzzle.of(read_sketch(lessons.sketch(lesson))) else panic("a lesson can't be solved")
    }
    :numbered(size, number) => set_puzzle(size.recipe, 100 * Int(size) + number)
    :nightly(date) => nightly_puzzle(date)
  }
}

fn nightly_puzzle(date: Date) -> Puzzle {
  // Every night that a link can name has a puzzle.
  claim never panics
  claim terminates

  set_puzzle(RoostSize.bough.recipe, 1_000_000 + date.day_number())
}

// The roost to offer once this one is solved.
pub fn next_roost(after: RoostId, solved: Set<Text>) -> RoostId? {
  // What's offered isn't solved, and something is offered until the whole course is.
  claim result is not some(next) or not solved.has(next.slug())
  claim (result is none) == every id: RoostId { id is :nightly(_) or solved.has(id.slug()) }

  // Nobody is sent back to the lessons while there's a numbered roost to solve.
  claim if after is not :lesson(_) and result is some(:lesson(_)) {
    every size: RoostSize, number: Number { solved.has(RoostId.numbered(size, number).slug()) }
  }

  // Whoever has solved a numbered or a nightly roost is past the lessons, so those come last.
  order = if after is :lesson(_) {
    going_round(course(), after)
  } else {
    going_round(numbered_roosts(), after) + lesson_roosts()
  }

  order.first_where(id => not solved.has(id.slug()))
}

// The same roosts, beginning just after this one if it's among them.
fn going_round(ids: [RoostId], after: RoostId) -> List<RoostId> {
  claim every id: RoostId { result.has(id) == ids.has(id) }

  start = if ids.find(after) is some(at) { at + 1 } else { 0 }
  ids[start..] + ids[..start]
}
