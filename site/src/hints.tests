import random
import ./catalog { RoostId, RoostSize, course, lesson_roosts, roosts_of }
import ./comb { Axis, cells_within }
import ./grow { grow_roost }
import ./helpers { free, pair, waiting }
import ./marks { Mark }
import ./setter { set_puzzle }
import ./solver { solve }

test "the hint is the fact with the shortest reason" {
  chain: List<Inference> = [Inference { cell: free, look: :blockers }]
  expect hint_for(pair()) == :next(Deduction { cell: free, fact: :wave(1), chain })
}

test "a mistake is pointed out before anything else" {
  cases: List<(Cell, Move, Slip)> = [
    (free, :set_wave(2), :wave),
    (free, :set_limit(:lower, 2), :limit(:lower)),
    (waiting, :set_wings(:rising), :wings),
    (waiting, :toggle_cross(:level), :cross(:level)),
  ]
  for (cell, move, slip) in cases {
    var game = pair()
    game.play(cell, move)
    expect hint_for(game) == :mistake(cell, slip)
  }
}

test "there's a hint when all that's left is the way that two crosses leave" {
  var game = pair()
  game.play(free, :set_wave(1))
  for axis in [Axis.rising, :falling] { game.play(waiting, :toggle_cross(axis)) }
  expect hint_for(game) == :next(Deduction { cell: waiting, fact: :wings(:level), chain: [] })
}

// Plays a roost by its hints, and returns the most inferences that any of them took.
fn longest_hint(id: RoostId) -> Int {
  var game = Game(id.puzzle()), longest = 0
  while hint_for(game) is some(:next(deduction)) {
    longest = max(longest, deduction.chain.size)
    before = copy game.sheet
    game.play(deduction.cell, move_for(:next(deduction)))
    expect game.sheet != before
  }

  expect game.is_solved()
  longest
}

test "hints alone solve every roost of the course, and the larger ones take more thought" {
  set_time_limit(300s)
  shelves = [lesson_roosts(), roosts_of(:nook), roosts_of(:bough), roosts_of(:canopy)]
  expect shelves.map(ids => ids.map(longest_hint).max() else 0) == [2, 2, 5, 9]
}

test "there's a hint whichever right facts the player has found" (seed: u32) {
  var rng = random.new(seed)
  var game = Game((rng.choice(course()) else panic("the course is empty")).puzzle())
  for cell, bat in copy game.puzzle.answer.bats {
    if rng.chance(0.3) { game.play(cell, :set_wave(bat.wave)) }
    if rng.chance(0.3) { game.play(cell, :set_wings(bat.wings)) }
  }

  expect game.is_solved() or hint_for(game) is some(:next(_))
}

test "there's a hint where the player's own facts make the next one take longer to find" {
  var game = Game(set_puzzle(RoostSize.canopy.recipe, 1343))
  for cell, bat in copy game.puzzle.answer.bats {
    if (cell.q, cell.r) is not ((-1, 2) | (-1, 3)) { game.play(cell, :set_wave(bat.wave)) }
    if (cell.q, cell.r) is not ((-1, 2) | (0, 2)) { game.play(cell, :set_wings(bat.wings)) }
  }

  expect not game.is_solved()
  expect hint_for(game) is some(:next(_))
}

// These marks needn't make a puzzle, so boards that take long thought are common.
test "a fact is found whenever one follows, however many rounds that takes" (seed: u32) {
  set_time_limit(120s)
  var rng = random.new(seed)
  bats = grow_roost(cells_within(3), 7, edit rng).bats
  var shown = Marks()
  for cell, bat in bats {
    shown[cell] = if rng.chance(0.3) { Mark { wave: bat.wave } } else { Mark {} }
  }

  stuck = solve(shown)
  expect (easiest_deduction(Sheet { marks: stuck }) is none) == (solve(stuck, depth: 1000) == stuck)
}
