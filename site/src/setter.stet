// Sets a puzzle: grows a roost, and then takes away every clue that the solver can do without.
import random { Rng }
import ./comb { Cell, cells_within }
import ./grow { grow_roost }
import ./marks { Mark, Marks, are_complete }
import ./puzzle { Puzzle }
import ./roost { Roost }
import ./solver { solve }

// `depth` is how many rounds of inference the hardest step may take.
pub data Recipe { radius: i8, last_wave: Int, depth: Int }

const roosts_to_try = 6

// The rest start out showing their wings. Numbers are the harder clue, so they get the larger
// share.
const share_of_numbers = 0.75

pub fn set_puzzle(recipe: Recipe, seed: Int) -> Puzzle {
  var rng = random.new(seed)
  roost = choose_roost(recipe, edit rng)
  clues = choose_clues(roost, recipe.depth, edit rng)
  Puzzle.of(clues) else panic("the setter took away a clue that was needed")
}

// The best roost is the one with the most wings to work out, and the most waves.
fn choose_roost(recipe: Recipe, edit rng: Rng) -> Roost {
  cells = cells_within(recipe.radius)
  roosts = List.filled_by(roosts_to_try, _ => grow_roost(cells, recipe.last_wave, edit rng))
  roosts.max_by(roost => revealed_cells(roost).size + roost.wave_count())
    else panic("no roost was grown")
}

// The bats whose wings the order of departure reveals.
fn revealed_cells(roost: Roost) -> List<Cell> {
  roost.bats.keys().filter(cell => not roost.hides_wings(cell))
}

// This starts with every bat showing its wings, from which the waves can simply be counted.
fn choose_clues(roost: Roost, depth: Int, edit rng: Rng) -> Marks {
  in_reading_order = roost.bats.keys().sorted_by(cell => (cell.r, cell.q))
  var clues = Map.of(in_reading_order, cell => (cell, Mark { wings: roost.bats[cell].wings }))
  var cells = revealed_cells(roost)

  rng.shuffle(edit cells)
  for cell in cells {
    if rng.chance(share_of_numbers) {
      try_clue(edit clues, cell, Mark { wave: roost.bats[cell].wave }, depth)
    }
  }

  rng.shuffle(edit cells)
  for cell in cells { try_clue(edit clues, cell, Mark {}, depth) }
  clues
}

// Changes one bat's clue, and changes it back if the solver then gets stuck.
fn try_clue(edit clues: Marks, cell: Cell, clue: Mark, depth: Int) {
  before = replace(edit clues[cell], clue)
  if not are_complete(solve(clues, depth: depth)) { clues[cell] = before }
}
