// Sets a puzzle: grows a roost, and then takes away every clue that the solver can do without.
import random { Rng }
import ./comb { Cell, Radius, cells_within }
import ./grow { grow_roost }
import ./marks { Mark, Marks, are_complete }
import ./puzzle { Puzzle }
import ./roost { Roost, Wave }
import ./solver { solve }

// `depth` is how many rounds of inference the hardest step may take.
pub data Recipe { radius: Radius, last_wave: Wave, depth: Int }

const roosts_to_try = 6

// The rest start out showing their wings. Numbers are the harder clue, so they get the larger
// share.
const share_of_numbers = 0.75

pub fn set_puzzle(recipe: Recipe, seed: Int) -> Puzzle {
  // Every seed gives a puzzle.
  claim never panics
  claim terminates
  claim not result.clues.is_empty()

  // It's over by the recipe's last wave, and no bat shows both of its facts.
  claim every _, bat in result.answer.bats { bat.wave <= recipe.last_wave }
  claim every _, clue in result.clues { not clue.is_complete() }

  // It takes no guessing.
  claim is_fair(result.clues, recipe.depth)

  var rng = random.new(seed)
  roost = choose_roost(recipe, edit rng)
  choose_clues(roost, recipe.depth, edit rng)
}

// Either the solver finishes it, or all the wings are shown and there's only counting to do.
spec fn is_fair(clues: Marks, depth: Int) -> Bool {
  are_complete(solve(clues, depth: depth)) or every _, clue in clues { clue.wings is not none }
}

// The best roost is the one with the most wings to work out, and the most waves.
fn choose_roost(recipe: Recipe, edit rng: Rng) -> Roost {
  claim every _, bat in result.bats { bat.wave <= recipe.last_wave }
  claim not result.bats.is_empty()

  cells = cells_within(recipe.radius)
  roosts = List.filled_by(roosts_to_try, _ => grow_roost(cells, recipe.last_wave, edit rng))
  roosts.max_by(roost => revealed_cells(roost).size + roost.wave_count())
    else panic("no roost was grown")
}

// The bats whose wings the order of departure reveals.
fn revealed_cells(roost: Roost) -> List<Cell> {
  roost.bats.keys().filter(cell => not roost.hides_wings(cell))
}

// This is a puzzle at every step, so there's no way for it to fail.
fn choose_clues(roost: Roost, depth: Int, edit rng: Rng) -> Puzzle {
  claim every cell: Cell { result.answer.bats.get(cell) == roost.bats.get(cell) }
  claim every _, clue in result.clues { not clue.is_complete() }
  claim is_fair(result.clues, depth)

  var puzzle = Puzzle.showing_wings(roost), cells = revealed_cells(roost)
  spec answer = puzzle.answer
  prove every cell: Cell { answer.hides_wings(cell) == roost.hides_wings(cell) }
  prove every cell in cells { roost.bats.has(cell) and not answer.hides_wings(cell) }

  rng.shuffle(edit cells)
  for cell in cells {
    invariant identical(puzzle.answer, answer)

    if rng.chance(share_of_numbers) {
      puzzle.try_clue(cell, Mark { wave: roost.bats[cell].wave }, depth)
    }
  }

  rng.shuffle(edit cells)
  for cell in cells {
    invariant identical(puzzle.answer, answer)

    puzzle.try_clue(cell, Mark {}, depth)
  }

  puzzle
}
