import ./catalog { course }
import ./game { Game }
import ./hints { hint_for, move_for }
import ./marks { Fact }
import ./notes { Look }
import ./sketch { read_sketch }

// The words for one look at the second bat of the sketch.
fn words(sketch: Str, look: Look) -> Text {
  cell = Cell { q: 1, r: 0 }
  deduction = Deduction { cell, fact: :wave(1), chain: [Inference { cell, look }] }
  explain(:next(deduction), read_sketch(sketch)).sentences.join(" ")
}

test words {
  "..  ?-", :blockers                       => "Nothing blocks A’s wings, so it leaves in wave 1."
  "2?  ?-  4?", :blockers                   => "A waits for B and C, so it leaves in wave 5."
  "2?  ?-  ??", :blockers                   => "A waits for B and C, so it leaves in wave 3 or later."
  "2?  ??  4?", :blockers                   => "Every way that A could open is clear by wave 5, so it leaves by wave 5."
  "..  ??  4-", :waiter(:level, :right)     => "B leaves in wave 4, and only A can hold it up that long. So A leaves in wave 3."
  "..  ??  4-  3?", :waiter(:level, :right) => "B waits for A and leaves in wave 4, so A leaves by wave 3."
  "?-  ??", :room(:level)                   => "A’s wings can’t be level: it and B would wait for each other."
  "3?  3?", :room(:level)                   => "A’s wings can’t be level: B is in the way, and doesn’t leave before it."
  "1?  4?", :room(:level)                   => "A’s wings can’t be level: it would be gone by wave 2, but it leaves in wave 4."
}

test "a bat with a neighbor on every axis can't leave first" {
  expect words("..  ??  ??\n  ??  ??", :blockers)
    == "Every way that A could open is still blocked in wave 1, so it leaves in wave 2 or later."
}

table ending(fact: Fact) -> Text {
  :wave(wave)  => "leaves in wave {wave}."
  :wings(axis) => "So A’s wings are {axis.name}."
}

test "every hint of the course is told in full, and ends with its fact" {
  set_time_limit(300s)
  for id in course() {
    var game = Game(id.puzzle())
    while hint_for(game) is some(:next(deduction)) {
      told = explain(:next(deduction), game.sheet.marks)
      expect told.sentences.size >= deduction.chain.size
      expect told.sentences.join(" ").ends_with(ending(deduction.fact))
      expect told.lettered.all(cell => game.sheet.marks.has(cell))
      game.play(deduction.cell, move_for(deduction.fact))
    }
  }
}
