import ./sketch { read_sketch }

const free = Cell { q: 0, r: 0 }
const waiting = Cell { q: 1, r: 0 }

// The answer is `1/  2-`.
fn pair(saved: Sheet = Sheet {}) -> Game {
  Game(Puzzle.of(read_sketch("?/  2?")) else panic("it should be a puzzle"), saved: saved)
}

test "the game is won once every fact is right" {
  var game = pair()
  expect game.is_untouched() and game.finished_count() == 0
  game.play(free, :set_wave(1))
  game.play(waiting, :set_wings(:rising))
  expect game.finished_count() == 2 and not game.is_solved()
  game.play(waiting, :set_wings(:level))
  expect game.is_solved() and not game.is_untouched()
}

test "clues and empty cells can't be written on" {
  var game = pair()
  game.play(free, :set_wings(:level))
  game.play(free, :toggle_cross(:rising))
  game.play(waiting, :set_wave(none))
  game.play(waiting, :erase)
  game.play(Cell { q: 5, r: 5 }, :set_wave(1))
  expect game.is_untouched()
}

test "wings are never both chosen and crossed out" {
  var game = pair()
  game.play(waiting, :toggle_cross(:level))
  game.play(waiting, :toggle_cross(:falling))
  expect game.crossed_axes(waiting) == [:level, :falling]
  game.play(waiting, :set_wings(:level))
  expect game.crossed_axes(waiting) == [:falling]
  game.play(waiting, :toggle_cross(:level))
  expect game.mark(waiting).wings is none
  game.play(waiting, :toggle_cross(:falling))
  expect game.crossed_axes(waiting) == [:level]
  game.play(waiting, :erase)
  expect game.is_untouched()
}

test "a saved sheet can't change the clues or add bats" {
  crosses = [Cross { cell: free, axis: :rising }]
  game = pair(saved: Sheet { marks: read_sketch("3-  4-  5-"), crosses })
  expect game.sheet == Sheet { marks: read_sketch("3/  2-") }
}

test "a saved sheet can't have wings that are both chosen and crossed out" {
  crosses = [Cross { cell: waiting, axis: :level }, Cross { cell: waiting, axis: :rising }]
  game = pair(saved: Sheet { marks: read_sketch("?/  2-"), crosses })
  expect game.mark(waiting).wings == :level and game.crossed_axes(waiting) == [:rising]
}

test "a game comes back from its saved sheet" (moves: List<(Bool, Move)>) {
  var game = pair()
  for (is_free, move) in moves {
    game.play(if is_free { free } else { waiting }, move)
  }

  expect pair(saved: json.decode<Sheet>(json.encode(game.sheet))).sheet == game.sheet
}
