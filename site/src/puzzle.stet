// A roost with enough clues to work it out.
import ./comb { Cell }
import ./marks { Mark, Marks, are_complete, fits }
import ./roost { Roost, leave_alike, wings_settle_waves }
import ./solver { solve }

pub type Puzzle { pub readonly answer: Roost, pub readonly clues: Marks }
  // The clues are true of the answer, and of no other roost.
  claim fits(@answer, @clues)
  claim every other: Roost {
    if fits(other, @clues) { other.bats == @answer.bats }
  }
  // Wings that the order of departure can't reveal are given.
  claim every cell, clue in @clues {
    if @answer.hides_wings(cell) { clue.wings is not none }
  }
  // In the brief's terms: if bats can be turned and all still leave as before, their wings are
  // given.
  claim every other: Roost {
    every cell, clue in @clues {
      if leave_alike(@answer, other) and clue.wings is none {
        other.bats.get(cell)?.wings == @answer.bats.get(cell)?.wings
      }
    }
  }

// Returns none unless these clues lead, with no guessing, to a roost that keeps the rules.
pub fn Puzzle.of(clues: Marks) -> Puzzle? {
  claim if result is some(puzzle) { puzzle.clues == clues }

  solved = solve(clues)
  answer = try roost_from(solved)
  if not (are_complete(solved) and fits(answer, clues)) { return none }
  if clues.any((cell, clue) => answer.hides_wings(cell) and clue.wings is none) { return none }
  Puzzle { answer, clues }
}

fn roost_from(marks: Marks) -> Roost? {
  var roost = Roost()
  for cell in marks.keys().sorted_by(cell => marks[cell].wave else 0) {
    if not roost.hang(cell, try marks[cell].wings) { return none }
  }

  roost
}

// The easiest puzzle of a roost. Every bat shows its wings, from which the waves can be counted.
pub fn Puzzle.showing_wings(roost: Roost) -> Puzzle {
  claim every cell: Cell { result.answer.bats.get(cell) == roost.bats.get(cell) }
  claim every _, clue in result.clues { clue.wave is none and clue.wings is not none }

  answer = roost.in_order_of_departure()
  in_reading_order = answer.bats.keys().sorted_by(cell => (cell.r, cell.q))
  clues = Map.of(in_reading_order, cell => (cell, Mark { wings: answer.bats[cell].wings }))
  prove every cell: Cell { clues.get(cell)?.wings == answer.bats.get(cell)?.wings }
  prove every other: Roost {
    every cell: Cell {
      if fits(other, clues) { other.bats.get(cell) == answer.bats.get(cell) }
    }
  } by {
    wings_settle_waves(other, answer, cell)
  }

  Puzzle { answer, clues }
}

// Changes one bat's clue, unless the solver would then get stuck.
pub fn Puzzle.try_clue(edit self, cell: Cell, clue: Mark, depth: Int) {
  proved require @answer.bats.get(cell) is some(bat) and clue.is_true_of(bat)
  proved require not @answer.hides_wings(cell)
  claim identical(@answer, old @answer)
  claim every other, it in @clues { it == clue or (old @clues).get(other) == it }
  claim identical(@clues, old @clues) or are_complete(solve(@clues, depth: depth))

  var clues = @clues
  clues[cell] = clue
  if are_complete(solve(clues, depth: depth)) { @clues = clues }
}
