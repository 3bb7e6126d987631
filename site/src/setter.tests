import ./comb { Axis }
import ./slow_model { waves_by_watching }

// Tries every way of turning every bat, and counts the evenings that agree with the clues.
fn count_answers(clues: Marks) -> Int {
  cells = clues.keys()
  var answers = 0
  for choice in 0..3.pow(cells.size) {
    var wings = Map<Cell, Axis>()
    for i, cell in cells { wings[cell] = Axis.all[choice / 3.pow(i) % 3] }
    waves = waves_by_watching(wings)
    agrees = clues.all((cell, clue) => {
      waves.get(cell) is some(wave)
        and (clue.wave else wave) == wave
        and (clue.wings else wings[cell]) == wings[cell]
    })

    if agrees { answers += 1 }
  }

  answers
}

expect count_answers(Map.of([Cell { q: 0, r: 0 }], cell => (cell, Mark { wave: 1 }))) == 3

test "trying every possibility finds just one answer to a small puzzle" (seed: u32) {
  puzzle = set_puzzle(Recipe { radius: 1, last_wave: 5, depth: 3 }, seed)
  expect count_answers(puzzle.clues) == 1
}

test "a puzzle needs no deeper thought than its recipe allows" (seed: u32) {
  depth = each(1, 2)
  puzzle = set_puzzle(Recipe { radius: 2, last_wave: 5, depth }, seed)
  expect are_complete(solve(puzzle.clues, depth: depth))
}

test "no bat shows both facts, and every clue is needed" (seed: u32) {
  puzzle = set_puzzle(Recipe { radius: 2, last_wave: 5, depth: 2 }, seed)
  for cell, clue in puzzle.clues {
    expect not clue.is_complete()
    if clue == Mark {} { continue }
    var fewer = copy puzzle.clues
    fewer[cell] = Mark {}
    expect not are_complete(solve(fewer, depth: 2))
  }
}
