import ./game { Game, Move }
import ./helpers { free, pair, waiting }

fn detour_after(take game: Game, moves: List<(Cell, Move)>) -> Detour? {
  var position = Position { sheet: game.sheet }
  for (cell, move) in moves {
    game.play(cell, move)
    position = position.after(game.sheet, cell, game.puzzle.answer)
  }

  position.detour
}

test "a wrong number, note, wings or cross begins a detour, and taking it off ends it" {
  slips: List<(Cell, Move)> = [
    (free, :set_wave(2)),
    (free, :set_limit(:lower, 2)),
    (waiting, :set_wings(:rising)),
    (waiting, :toggle_cross(:level)),
  ]
  for (cell, move) in slips {
    expect detour_after(pair(), [(cell, move)])
      == Detour { start: pair().sheet, cell, move_count: 1 }
    expect detour_after(pair(), [(cell, move), (cell, :erase)]) is none
  }
}

test "a detour lasts while anything is wrong, even once its first mistake is mended" {
  moves: List<(Cell, Move)> = [
    (free, :set_wave(2)),
    (waiting, :set_wings(:rising)),
    (free, :set_wave(1)),
  ]
  expect detour_after(pair(), moves) == Detour { start: pair().sheet, cell: free, move_count: 3 }
}

test "there's no way back from a sheet that was wrong to begin with" {
  var game = pair()
  game.play(free, :set_wave(2))
  expect detour_after(game, [(waiting, :set_wings(:rising))]) is none
}

test "the way back is kept for more than a thousand moves" {
  var moves: List<(Cell, Move)> = [(free, :set_wave(2))]
  for _ in 0..1000 { moves.push((waiting, :toggle_cross(:rising))) }
  expect detour_after(pair(), moves) == Detour { start: pair().sheet, cell: free, move_count: 1001 }
}
