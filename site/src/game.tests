import ./catalog { first_roost }
import ./helpers { free, pair, waiting }
import ./sketch { read_sketch }

test "the game is won once every fact is right" {
  var game = pair()
  expect game.is_untouched() and game.finished_count() == 0
  game.play(free, :set_wave(1))
  game.play(waiting, :set_wings(:rising))
  expect game.finished_count() == 2 and not game.is_solved()
  game.play(waiting, :set_wings(:level))
  expect game.is_solved() and not game.is_untouched()
}

test "clues and empty cells can't be written on" {
  var game = pair()
  game.play(free, :set_wings(:level))
  game.play(free, :toggle_cross(:rising))
  game.play(waiting, :set_wave(none))
  game.play(waiting, :erase)
  game.play(Cell { q: 5, r: 5 }, :set_wave(1))
  expect game.is_untouched()
}

test "wings are never both chosen and crossed out" {
  var game = pair()
  game.play(waiting, :toggle_cross(:level))
  game.play(waiting, :toggle_cross(:falling))
  expect game.crossed_axes(waiting) == [:level, :falling]
  game.play(waiting, :set_wings(:level))
  expect game.crossed_axes(waiting) == [:falling]
  game.play(waiting, :toggle_cross(:level))
  expect game.mark(waiting).wings is none
  game.play(waiting, :toggle_cross(:falling))
  expect game.crossed_axes(waiting) == [:level]
  game.play(waiting, :erase)
  expect game.is_untouched()
}

test "a saved sheet can't change the clues or add bats" {
  crosses = [Cross { cell: free, axis: :rising }]
  game = pair(saved: Sheet { marks: read_sketch("3-  4-  5-"), crosses })
  expect game.sheet == Sheet { marks: read_sketch("3/  2-") }
}

test "a saved sheet can't have wings that are both chosen and crossed out" {
  crosses = [Cross { cell: waiting, axis: :level }, Cross { cell: waiting, axis: :rising }]
  game = pair(saved: Sheet { marks: read_sketch("?/  2-"), crosses })
  expect game.mark(waiting).wings == :level and game.crossed_axes(waiting) == [:rising]
}

test "a game comes back from its saved sheet" (moves: List<(Bool, Move)>) {
  var game = pair()
  for (is_free, move) in moves {
    game.play(if is_free { free } else { waiting }, move)
  }

  expect pair(saved: json.decode<Sheet>(json.encode(game.sheet))).sheet == game.sheet
}

const noted = Cell { q: 2, r: 1 }

// The first lesson has four waves, and gives no numbers.
fn lesson(saved: Sheet = Sheet {}) -> Game { Game(first_roost.puzzle(), saved: saved) }

// A bat's number, and its lower and upper limits, after these moves.
fn after_moves(moves: List<Move>) -> (Wave?, Int, Int?) {
  var game = lesson()
  for move in moves { game.play(noted, move) }
  (game.mark(noted).wave, game.note(noted).lower, game.note(noted).upper)
}

test after_moves {
  [:set_limit(:lower, 2), :set_limit(:upper, 4)]                        => (none, 2, 4)
  [:set_limit(:lower, 2), :set_limit(:upper, 4), :set_limit(:lower, 3)] => (none, 3, 4)
  [:set_limit(:lower, 2), :set_limit(:upper, 4), :set_limit(:lower, 1)] => (none, 1, 4)
  [:set_limit(:lower, 2), :set_limit(:upper, 4), :set_limit(:upper, none)] => (none, 2, none)
  [:set_limit(:upper, 2), :set_limit(:lower, 3)]                        => (none, 3, none)
  [:set_limit(:lower, 3), :set_limit(:upper, 2)]                        => (none, 1, 2)
  [:set_limit(:lower, 3), :set_limit(:upper, 3)]                        => (3, 1, none)
  [:set_limit(:upper, 3), :set_limit(:lower, 3)]                        => (3, 1, none)
  [:set_limit(:lower, 3), :set_limit(:upper, 1)]                        => (1, 1, none)
  [:set_limit(:lower, 3), :set_wave(2)]                                 => (2, 1, none)
  [:set_limit(:lower, 3), :set_wave(none)]                              => (none, 3, none)
  [:set_limit(:lower, 3), :erase]                                       => (none, 1, none)
  [:set_wave(3), :set_limit(:upper, 3)]                                 => (none, 1, 3)
  [:set_wave(3), :set_limit(:lower, 1)]                                 => (3, 1, none)
  [:set_wave(3), :set_limit(:lower, 5)]                                 => (3, 1, none)
}

test "a note alone touches a game and can be erased, but finishes no bat" {
  var game = lesson()
  game.play(noted, :set_limit(:lower, 4))
  expect not game.is_untouched() and game.can_erase(noted) and game.finished_count() == 0
  game.play(noted, :set_limit(:lower, none))
  expect game.is_untouched()
}

test "a given number takes no note" {
  var game = pair()
  game.play(waiting, :set_limit(each(Bound.all), each(Wave(1), 2)))
  expect game.is_untouched()
}

test "a saved note is dropped unless some moves would have written it" {
  var playable = List<Note>()
  for lower in 1..=4 {
    for upper in 0..=4 {
      var game = lesson()
      game.play(noted, :set_limit(:lower, Wave(lower)))
      game.play(noted, :set_limit(:upper, Wave.of(upper)))
      playable.append(game.sheet.notes.values())
    }
  }

  lower = each(-1, 0, 1, 2, 3, 4, 5, 100)
  note = Note { lower, upper: each(none, some(0), 1, 2, 3, 4, 5, 100) }
  opened = lesson(saved: Sheet { notes: Map.of_pairs([(noted, note)]) })
  expect opened.sheet.notes.get(noted) == if playable.has(note) { note } else { none }
}

test "a saved note is dropped from an empty cell, and from a bat with a number" {
  notes = Map.of([free, waiting, Cell { q: 5, r: 5 }], cell => (cell, Note { upper: 2 }))
  expect pair(saved: Sheet { notes }).sheet.notes.keys() == [free]
  marks = read_sketch("1/  2?")
  expect pair(saved: Sheet { marks, notes }).sheet == Sheet { marks }
}
