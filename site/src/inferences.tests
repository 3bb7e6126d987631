import ./sketch { read_sketch }

const first = Cell { q: 0, r: 0 }
const second = Cell { q: 1, r: 0 }
const third = Cell { q: 2, r: 0 }

fn knowledge_of(sketch: Str) -> Knowledge { knowledge_from(read_sketch(sketch)) }

// The earliest and latest wave that one look leaves, or none if it shows nothing new.
fn waves_after(sketch: Str, cell: Cell, look: Look) -> (Int, Int)? {
  options = try conclusion(knowledge_of(sketch), Inference { cell, look })
  (options.earliest, options.latest)
}

test "a bat leaves one wave after its last blocker" {
  expect waves_after("?-", first, :blockers) == (1, 1)
  expect waves_after("4?  ?-  2?", second, :blockers) == (5, 5)
  expect waves_after("4?  ?-  ??", second, :blockers) == (5, wave_limit)
  expect waves_after("4?  ??  2?", second, :blockers) == (1, 5)
}

test "a blocker leaves before the bat that waits for it, and just before if it's the last" {
  expect waves_after("??  4-  3?", first, :waiter(:level, :right)) == (1, 3)
  expect waves_after("??  4-  2?", first, :waiter(:level, :right)) == (3, 3)
  expect waves_after("..  4-  ??", third, :waiter(:level, :left)) == (3, 3)
  expect waves_after("??  4/  2?", first, :waiter(:level, :right)) is none
}

test "wings can't open toward a bat that stays, or that waits, or where they'd be free too soon" {
  expect objection(knowledge_of("3?  3?  2?"), second, :level) == :stays_too_long(first)
  expect objection(knowledge_of("..  1?  ??"), second, :level) == :stays_too_long(third)
  expect objection(knowledge_of("?-  ??"), second, :level) == :deadlock(first)
  expect objection(knowledge_of("1?  3?  1?"), second, :level) == :clear_too_soon
  expect objection(knowledge_of("1?  3?  2?"), second, :level) is none
  expect objection(knowledge_of("1?  3?  ??"), second, :level) is none
}
