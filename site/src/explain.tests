import codec
import random
import sha256
import time { Date }
import ./catalog { RoostId, course }
import ./game { Game }
import ./hints { hint_for, move_for }
import ./inferences { Look, Time }
import ./listener { Listener }
import ./marks { Fact }
import ./roost { Wave }
import ./sketch { read_sketch }

// The words for one look at the second bat of the sketch.
fn words(sketch: Str, look: Look) -> Text {
  cell = Cell { q: 1, r: 0 }
  deduction = Deduction { cell, fact: :wave(1), chain: [Inference { cell, look }] }
  explain(:next(deduction), Sheet { marks: read_sketch(sketch) }).sentences.join(" ")
}

test words {
  "..  ?-", :blockers                       => "Nothing blocks A’s wings, so it leaves in wave 1."
  "2?  ?-  4?", :blockers                   => "A waits for B and C, so it leaves in wave 5."
  "2?  ?-  ??", :blockers                   => "A waits for B and C, so it leaves in wave 3 or later."
  "2?  ??  4?", :blockers                   => "Every way that A could open is clear by wave 5, so it leaves by wave 5."
  "..  ??  4-", :waiter(:level, :right)     => "B leaves in wave 4, and only A can hold it up that long. So A leaves in wave 3."
  "..  ??  4-  3?", :waiter(:level, :right) => "B waits for A and leaves in wave 4, so A leaves by wave 3."
  "?-  ??", :room(:level)                   => "A’s wings can’t be level: it and B would wait for each other."
  "3?  3?", :room(:level)                   => "A’s wings can’t be level: B is in the way, and doesn’t leave before it."
  "1?  4?", :room(:level)                   => "A’s wings can’t be level: it would be gone by wave 2, but it leaves in wave 4."
}

test "a bat with a neighbor on every axis can't leave first" {
  expect words("..  ??  ??\n  ??  ??", :blockers)
    == "Every way that A could open is still blocked in wave 1, so it leaves in wave 2 or later."
}

fn span_of_waves(from: Time, to: Time) -> Text {
  when(Options { earliest: from, latest: to, axes: [] })
}

test span_of_waves {
  3, 3          => "in wave 3"
  3, wave_limit => "in wave 3 or later"
  1, 5          => "by wave 5"
  2, 5          => "in one of waves 2 to 5"
}

table ending(fact: Fact) -> Text {
  :wave(wave)  => "leaves in wave {wave}."
  :wings(axis) => "So A’s wings are {axis.name}."
}

// Follows the hints to the end of the game.
fn expect_true_hints(take game: Game) {
  while hint_for(game) is some(:next(deduction)) {
    told = explain(:next(deduction), game.sheet)
    expect told.sentences.size >= deduction.chain.size
    is_crossed_out = deduction.fact is :wings(_) and game.crossed_axes(deduction.cell).size == 2
    expect is_crossed_out or told.sentences.join(" ").ends_with(ending(deduction.fact))
    if deduction.fact is :wings(axis) and is_crossed_out {
      expect told.sentences
        == ["You’ve ruled out the other two ways, so A’s wings are {axis.name}."]
    }

    expect told.lettered.all(cell => game.sheet.marks.has(cell))
    expect told.letter_of(deduction.cell) == "A"

    crosses = game.sheet.crosses
    var listener = Listener {
      bats: game.puzzle.answer.bats,
      lettered: told.lettered,
      ruled_out: crosses,
    }

    for sentence in told.sentences {
      is_news = listener.is_news(sentence, game.sheet.notes)
      is_true = listener.believes(sentence)
      expect (sentence, is_true, is_news) == (sentence, true, true)
    }

    expect crosses + told.crosses == listener.ruled_out
    game.play(deduction.cell, move_for(:next(deduction)))
  }

  expect game.is_solved()
}

test "every hint of the course is told in full, is true at each step, and ends with its fact" {
  set_time_limit(300s)
  for id in course() { expect_true_hints(Game(id.puzzle())) }
}

test "so is every hint on any night, whichever right facts came first" (date: Date, seed: u32) {
  set_time_limit(120s)
  var rng = random.new(seed), game = Game(RoostId.nightly(date).puzzle())
  for cell, bat in copy game.puzzle.answer.bats {
    if rng.chance(0.1) { game.play(cell, :set_wave(bat.wave)) }
    if rng.chance(0.1) { game.play(cell, :set_wings(bat.wings)) }
  }

  expect_true_hints(game)
}

test "hints go on from any right notes and crosses, and never repeat one" (date: Date, seed: u32) {
  set_time_limit(240s)
  var rng = random.new(seed)
  id = rng.choice(course() + [RoostId.nightly(date)]) else panic("the course is empty")
  var game = Game(id.puzzle())
  share = 0.6 * rng.float()
  for cell, bat in copy game.puzzle.answer.bats {
    (lower, upper) = (Wave.of(bat.wave - rng.below(3)), Wave(bat.wave + rng.below(3)))
    if rng.chance(share) { game.play(cell, :set_limit(:lower, lower)) }
    if rng.chance(share) { game.play(cell, :set_limit(:upper, upper)) }
    for axis in Axis.all {
      if axis != bat.wings and rng.chance(share) { game.play(cell, :toggle_cross(axis)) }
    }
  }

  expect_true_hints(game)
}

// The pin was taken before hints knew of notes or crosses.
test "with no notes or crosses, every hint of the course keeps its bats and its words" {
  set_time_limit(300s)
  var transcript = ""
  for id in course() {
    var game = Game(id.puzzle())
    while hint_for(game) is some(:next(deduction)) {
      told = explain(:next(deduction), game.sheet)
      for cell in told.lettered { transcript.add("{cell.q},{cell.r} ") }
      transcript.add(told.sentences.join(" "))
      game.play(deduction.cell, move_for(:next(deduction)))
    }
  }

  expect codec.hex(sha256.sha256(transcript)[..8]) == "488cd281f1a5ffd1"
}

test "a hint's first words say which fact to look for, and a mistake is named for what it is" {
  cell = Cell { q: 0, r: 0 }
  expect nudge(:next(Deduction { cell, fact: :wave(3), chain: [] })).sentences
    == ["You can work out when bat A leaves."]
  expect nudge(:mistake(cell, :wave)).sentences
    == ["Something that you’ve marked on bat A isn’t right."]
  expect explain(:mistake(cell, :wings), Sheet {}).sentences == ["A’s wings don’t open that way."]
  expect explain(:mistake(cell, :cross(:level)), Sheet {}).sentences
    == ["You’ve ruled out the way that A’s wings really open."]
}
