import ./helpers { free, pair, waiting }

test "clues and empty cells can't be written on" {
  var game = pair()
  game.play(free, :set_wings(:level))
  game.play(free, :toggle_cross(:rising))
  game.play(waiting, :set_wave(none))
  game.play(waiting, :erase)
  game.play(Cell { q: 5, r: 5 }, :set_wave(1))
  expect game.is_untouched()
}

test "wings are never both chosen and crossed out" {
  var game = pair()
  game.play(waiting, :toggle_cross(:level))
  game.play(waiting, :toggle_cross(:falling))
  expect game.crossed_axes(waiting) == [:level, :falling]
  game.play(waiting, :set_wings(:level))
  expect game.crossed_axes(waiting) == [:falling]
  game.play(waiting, :toggle_cross(:level))
  expect game.mark(waiting).wings is none
  game.play(waiting, :toggle_cross(:falling))
  expect game.crossed_axes(waiting) == [:level]
  game.play(waiting, :erase)
  expect game.is_untouched()
}

// A bat's number, and its lower and upper limits, after these moves.
fn after_moves(moves: List<Move>) -> (Wave?, Int, Int?) {
  var game = lesson()
  for move in moves { game.play(noted, move) }
  (game.mark(noted).wave, game.note(noted).lower, game.note(noted).upper)
}

test after_moves {
  [:set_limit(:lower, 2), :set_limit(:upper, 4)]                        => (none, 2, 4)
  [:set_limit(:lower, 2), :set_limit(:upper, 4), :set_limit(:lower, 3)] => (none, 3, 4)
  [:set_limit(:lower, 2), :set_limit(:upper, 4), :set_limit(:lower, 1)] => (none, 1, 4)
  [:set_limit(:lower, 2), :set_limit(:upper, 4), :set_limit(:upper, none)] => (none, 2, none)
  [:set_limit(:upper, 2), :set_limit(:lower, 3)]                        => (none, 3, none)
  [:set_limit(:lower, 3), :set_limit(:upper, 2)]                        => (none, 1, 2)
  [:set_limit(:lower, 3), :set_limit(:upper, 3)]                        => (3, 1, none)
  [:set_limit(:upper, 3), :set_limit(:lower, 3)]                        => (3, 1, none)
  [:set_limit(:lower, 3), :set_limit(:upper, 1)]                        => (1, 1, none)
  [:set_limit(:lower, 3), :set_wave(2)]                                 => (2, 1, none)
  [:set_limit(:lower, 3), :set_wave(none)]                              => (none, 3, none)
  [:set_limit(:lower, 3), :erase]                                       => (none, 1, none)
  [:set_wave(3), :set_limit(:upper, 3)]                                 => (none, 1, 3)
  [:set_wave(3), :set_limit(:lower, 1)]                                 => (3, 1, none)
  [:set_wave(3), :set_limit(:lower, 5)]                                 => (3, 1, none)
}

test "a given number takes no note" {
  var game = pair()
  game.play(waiting, :set_limit(each(Bound.all), each(Wave(1), 2)))
  expect game.is_untouched()
}
