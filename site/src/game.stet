// A puzzle that's being played, and what's always true of it. Only its two parts make or change
// one.
import ./comb { Axis, Cell }
import ./marks { Mark, Marks, are_complete, fits, mark_of }
import ./notes { Bound, Note }
import ./puzzle { Puzzle }
import ./roost { Roost, Wave }
import ./sheet { Cross, Sheet }

part loading, moves

pub type Game { pub readonly puzzle: Puzzle, pub readonly sheet: Sheet }
  // Every bat shows its clue, whatever is played or loaded, and nothing is written in an empty
  // cell.
  claim every cell, clue in @puzzle.clues {
    @sheet.marks.get(cell) is some(mark) and mark == under(clue, mark)
  }
  claim every cell, _ in @sheet.marks { @puzzle.clues.has(cell) }
  // Wings are never both chosen and crossed out, and a bat whose wings are given has no crosses.
  claim every cross in @sheet.crosses { is_playable(cross, @puzzle.clues, @sheet.marks) }
  // A note's upper limit is above its lower one, and no bat has both a note and a number.
  claim every cell, note in @sheet.notes { is_notable(note, cell, @puzzle, @sheet.marks) }

spec fn is_playable(cross: Cross, clues: Marks, marks: Marks) -> Bool {
  clue = clues.get(cross.cell) else return false
  clue.wings is none and marks.get(cross.cell)?.wings != cross.axis
}

spec fn is_notable(note: Note, cell: Cell, puzzle: Puzzle, marks: Marks) -> Bool {
  mark = marks.get(cell) else return false
  last = puzzle.answer.wave_count()
  mark.wave is none and match note.upper {
    some(upper) => 1 <= note.lower < upper <= last
    none => 1 < note.lower <= last
  }
}

// The player's mark, with the clue written over it.
fn under(clue: Mark, mark: Mark) -> Mark {
  claim result.wave == if clue.wave is none { mark.wave } else { clue.wave }
  claim result.wings == if clue.wings is none { mark.wings } else { clue.wings }

  Mark { wave: clue.wave else mark.wave, wings: clue.wings else mark.wings }
}

pub fn Game.mark(self, cell: Cell) -> Mark { @sheet.marks.get(cell) else Mark {} }

pub fn Game.clue(self, cell: Cell) -> Mark { @puzzle.clues.get(cell) else Mark {} }

pub fn Game.note(self, cell: Cell) -> Note { @sheet.notes.get(cell) else Note {} }

fn Game.is_crossed(self, cell: Cell, axis: Axis) -> Bool {
  @sheet.crosses.has(Cross { cell, axis })
}

pub fn Game.crossed_axes(self, cell: Cell) -> List<Axis> {
  Axis.all.filter(axis => @is_crossed(cell, axis))
}

pub fn Game.can_erase(self, cell: Cell) -> Bool {
  @mark(cell) != @clue(cell) or @sheet.notes.has(cell) or not @crossed_axes(cell).is_empty()
}

pub fn Game.is_untouched(self) -> Bool { @sheet == Sheet { marks: @puzzle.clues } }

// How many bats have both facts written on them, rightly or wrongly.
pub fn Game.finished_count(self) -> Int { @sheet.marks.count((_, mark) => mark.is_complete()) }

pub fn Game.is_solved(self) -> Bool {
  // It's won just when every bat has both facts, and they describe a roost that keeps the rule. So
  // no right answer is turned down for being different from ours.
  claim result == (are_complete(@sheet.marks) and fits(@puzzle.answer, @sheet.marks))
  claim every roost: Roost {
    if are_complete(@sheet.marks) and fits(roost, @sheet.marks) { result }
  }

  @puzzle.answer.bats.all((cell, bat) => @mark(cell) == mark_of(bat))
}
