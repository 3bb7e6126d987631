// The way back to before the player went wrong.
import ./comb { Cell }
import ./marks { fits }
import ./roost { Roost }
import ./sheet { Sheet }

// The moves since the roost last had nothing wrong. The first was made on `start`, at `cell`.
pub data Detour { start: Sheet, cell: Cell, move_count: Int }

// Where the moves have led. Undo and Redo bring back the detour along with the sheet, so it never
// counts a move that's undone. There's none if the sheet is right, or if it was wrong to begin
// with.
pub data Position { sheet: Sheet = Sheet {}, detour: Detour? = none }

// The position once a move at this cell has changed the sheet to this one.
pub fn Position.after(self, sheet: Sheet, cell: Cell, answer: Roost) -> Position {
  claim identical(result.sheet, sheet)

  if is_right(sheet, answer) { return Position { sheet } }
  if is_right(@sheet, answer) {
    return Position { sheet, detour: Detour { start: @sheet, cell, move_count: 1 } }
  }

  Position { sheet, detour: @detour.map(it => Detour { ..it, move_count: it.move_count + 1 }) }
}

fn is_right(sheet: Sheet, answer: Roost) -> Bool {
  // This is just when a hint finds no mistake.
  claim result == sheet.is_true_of(answer)

  fits(answer, sheet.marks)
    and sheet.notes.all(
      (cell, note) => answer.bats.get(cell) is some(bat) and note.allows(bat.wave)
    )
    and sheet.crosses.all(cross => answer.bats.get(cross.cell)?.wings != cross.axis)
}

// Whether a position has the right detour after these moves, each of which is the sheet that it was
// made on and its cell.
spec fn Position.follows(self, moves: [(Sheet, Cell)], answer: Roost) -> Bool {
  detour = @detour
    else return @sheet.is_true_of(answer) or every move in moves { not move.0.is_true_of(answer) }

  // That many moves ago nothing was wrong, and something has been wrong ever since.
  first = moves.size - detour.move_count
  0 <= first < moves.size
    and identical(moves[first], (detour.start, detour.cell))
    and detour.start.is_true_of(answer)
    and not @sheet.is_true_of(answer)
    and every later in first + 1..moves.size { not moves[later].0.is_true_of(answer) }
}

// The detour is right before any move, and each move keeps it so.
pub proof fn detour_follows_the_moves(
  position: Position,
  moves: [(Sheet, Cell)],
  sheet: Sheet,
  cell: Cell,
  answer: Roost,
) {
  claim Position { sheet }.follows([], answer)
  claim if position.follows(moves, answer) {
    position.after(sheet, cell, answer).follows(moves + [(position.sheet, cell)], answer)
  }
}
