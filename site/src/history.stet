// Undo, Redo and Go back, for the moves that this tab has made since it opened the roost.
import extra/undo { History }
import ./comb { Cell }
import ./detour { Position }
import ./progress { Step }
import ./saving
import ./session
import ./sheet { Sheet }

var steps = History<Position>.new()

// What the steps lead up to. If another tab has changed the game since, Undo or Go back here would
// wipe out its moves.
var position = Position {}
live is_up_to_date = session.game.sheet == @position.sheet

pub live can_undo = @steps.can_undo() and @is_up_to_date
pub live can_redo = @steps.can_redo() and @is_up_to_date

// How many moves Go back would take back, if it can.
pub live moves_astray = if @is_up_to_date { @position.detour?.move_count } else { none }

task forget_in_another_roost {
  restart on session.id

  forget_moves()
}

// Takes a step that has just been saved, and the bat that it was made on.
pub fn remember(step: Step, cell: Cell) {
  if step.before != @position.sheet {
    forget_moves()
    @position.sheet = step.before
  }

  if step.is_a_move() {
    @steps.record(@position)
    @position = @position.after(step.after, cell, session.puzzle.answer)
  }
}

fn forget_moves() {
  @steps.clear()
  @position = Position {}
}

pub fn undo() {
  var earlier = copy @position
  if not session.is_solved and @steps.undo(edit earlier) and retrace_to(earlier.sheet) {
    @position = earlier
  }
}

// A solved roost has something to redo only if Undo has gone back past its Start over.
pub fn redo() {
  var later = copy @position
  if @steps.redo(edit later) and retrace_to(later.sheet) { @position = later }
}

// Like Start over, this is one more step that Undo can take back. It returns the bat of the
// earliest move that it took back, or none if it couldn't go back.
pub fn go_back() -> Cell? {
  detour = copy @position.detour else return none
  if not retrace_to(detour.start) { return none }
  remember(Step { before: @position.sheet, after: detour.start }, detour.cell)
  detour.cell
}

// Saves this sheet in place of the position's. Returns false if another tab has changed the game.
fn retrace_to(sheet: Sheet) -> Bool {
  step = Step { before: @position.sheet, after: sheet }
  is_saved = saving.retrace(session.id.slug(), session.puzzle, step)
  if not is_saved { forget_moves() }
  is_saved
}
