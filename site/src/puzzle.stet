// A roost with enough clues to work it out.
import ./marks { Marks, are_complete, fits }
import ./roost { Roost, leave_alike }
import ./solver { solve }

pub type Puzzle { pub readonly answer: Roost, pub readonly clues: Marks }
  // The clues are true of the answer, and of no other roost.
  claim fits(@answer, @clues)
  claim every other: Roost {
    if fits(other, @clues) { other.bats == @answer.bats }
  }
  // Wings that the order of departure can't reveal are given.
  claim every cell, clue in @clues {
    if @answer.hides_wings(cell) { clue.wings is not none }
  }
  // In the brief's terms: if bats can be turned and all still leave as before, their wings are given.
  claim every other: Roost {
    every cell, clue in @clues {
      if leave_alike(@answer, other) and clue.wings is none {
        other.bats.get(cell)?.wings == @answer.bats.get(cell)?.wings
      }
    }
  }

// Returns none unless these clues lead, with no guessing, to a roost that keeps the rules.
pub fn Puzzle.of(clues: Marks) -> Puzzle? {
  claim if result is some(puzzle) { puzzle.clues == clues }

  solved = solve(clues)
  answer = try roost_from(solved)
  if not (are_complete(solved) and fits(answer, clues)) { return none }
  if clues.any((cell, clue) => answer.hides_wings(cell) and clue.wings is none) { return none }
  Puzzle { answer, clues }
}

fn roost_from(marks: Marks) -> Roost? {
  var roost = Roost()
  for cell in marks.keys().sorted_by(cell => marks[cell].wave else 0) {
    if not roost.hang(cell, try marks[cell].wings) { return none }
  }

  roost
}
