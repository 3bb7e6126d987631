import ./catalog { first_roost }
import ./helpers { free, pair, waiting }

const noted = Cell { q: 2, r: 1 }

// The first lesson has four waves, and gives no numbers.
fn lesson(saved: Sheet = Sheet {}) -> Game { Game(first_roost.puzzle(), saved: saved) }

test "the game is won once every fact is right" {
  var game = pair()
  expect game.is_untouched() and game.finished_count() == 0
  game.play(free, :set_wave(1))
  game.play(waiting, :set_wings(:rising))
  expect game.finished_count() == 2 and not game.is_solved()
  game.play(waiting, :set_wings(:level))
  expect game.is_solved() and not game.is_untouched()
}

test "a note alone touches a game and can be erased, but finishes no bat" {
  var game = lesson()
  game.play(noted, :set_limit(:lower, 4))
  expect not game.is_untouched() and game.can_erase(noted) and game.finished_count() == 0
  game.play(noted, :set_limit(:lower, none))
  expect game.is_untouched()
}
