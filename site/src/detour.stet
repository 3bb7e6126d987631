// The way back to before the player went wrong.
import ./comb { Cell }
import ./game { Sheet }
import ./marks { fits }
import ./roost { Roost }

// The moves since the roost last had nothing wrong. The first was made on `start`, at `cell`.
pub data Detour { start: Sheet, cell: Cell, move_count: Int }

// Where the moves have led. Undo and Redo bring back the detour along with the sheet, so it never
// counts a move that's undone. There's none if the sheet is right, or if it was wrong to begin
// with.
pub data Position { sheet: Sheet = Sheet {}, detour: Detour? = none }

// The position once a move at this cell has changed the sheet to this one.
pub fn Position.after(self, sheet: Sheet, cell: Cell, answer: Roost) -> Position {
  if is_right(sheet, answer) { return Position { sheet } }
  if is_right(@sheet, answer) {
    return Position { sheet, detour: Detour { start: @sheet, cell, move_count: 1 } }
  }

  Position { sheet, detour: @detour.map(it => Detour { ..it, move_count: it.move_count + 1 }) }
}

fn is_right(sheet: Sheet, answer: Roost) -> Bool {
  fits(answer, sheet.marks)
    and sheet.limits.all((cell, limits) => limits.allows(answer.wave_at(cell)))
    and sheet.crosses.all(cross => answer.bats.get(cross.cell)?.wings != cross.axis)
}
