// The game that's on the screen, and all that the player can do to it.
import storage
import extra/undo { History }
import ./address
import ./clashes { all_clashes }
import ./comb { Axis, Cell }
import ./game { Move, Sheet }
import ./progress { Progress, Step }
import ./roost { Wave }

// If another tab has played, Undo here would wipe out its moves.
live saved = storage.slot("progress", Progress {}, on.outside_change: @history.clear())

pub var id = address.wanted_roost
live puzzle = @id.puzzle()

pub var selected = @puzzle.clues.keys()[0]
pub var history = History<Sheet>.new()

pub live progress = @saved.value
pub live game = @progress.game(@id.slug(), @puzzle)
pub live is_solved = @game.is_solved()
pub live clashes = all_clashes(@game.sheet.marks)
pub live wave_count = @puzzle.answer.wave_count()

task follow_address {
  restart on address.wanted_roost

  @id = address.wanted_roost
  @selected = @puzzle.clues.keys()[0]
  @history.clear()
}

pub fn select(cell: Cell) { @selected = cell }

// Makes a move on the selected bat.
pub fn play(move: Move) {
  (slug, open, cell, shown) = (@id.slug(), @puzzle, @selected, @game.sheet)
  remember(shown, @saved.change(it => it.play(slug, open, cell, move)))
}

// Choosing what a bat already shows takes it off again.
pub fn toggle_wave(wave: Wave) {
  play(:set_wave(if @game.mark(@selected).wave == wave { none } else { wave }))
}

pub fn toggle_wings(axis: Axis) {
  play(:set_wings(if @game.mark(@selected).wings == axis { none } else { axis }))
}

// This doesn't ask first, since it's one more step that Undo can take back.
pub fn start_over() {
  (slug, open, shown) = (@id.slug(), @puzzle, @game.sheet)
  remember(shown, @saved.change(it => it.start_over(slug, open)))
}

fn remember(shown: Sheet, step: Step) {
  if step.before != shown { @history.clear() }
  if step.after != step.before { @history.record(step.before) }
}

pub fn undo() {
  var sheet = copy @game.sheet
  if not @is_solved and @history.undo(edit sheet) { retrace_to(sheet) }
}

pub fn redo() {
  var sheet = copy @game.sheet
  if not @is_solved and @history.redo(edit sheet) { retrace_to(sheet) }
}

fn retrace_to(sheet: Sheet) {
  (slug, open, step) = (@id.slug(), @puzzle, Step { before: @game.sheet, after: sheet })
  if not @saved.change(it => it.retrace(slug, open, step)) { @history.clear() }
}
