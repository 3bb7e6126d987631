// The game that's on the screen, and all that the player can do to it.
import extra/undo { History }
import ./address
import ./clashes { all_clashes }
import ./comb { Axis, Cell }
import ./detour { Position }
import ./game { Move, Sheet }
import ./limits { Bound }
import ./progress { Step }
import ./roost { Wave }
import ./saving

pub var id = address.wanted_roost
live puzzle = @id.puzzle()

pub var selected = @puzzle.clues.keys()[0]

// The limit that the next number will be, while Not before or By is pressed.
pub var noting: Bound? = none

var history = History<Position>.new()

// What the history leads up to. If another tab has changed the game since, Undo or Go back here
// would wipe out its moves.
var position = Position {}

pub live game = saving.progress.game(@id.slug(), @puzzle)
pub live is_solved = @game.is_solved()
pub live clashes = all_clashes(@game.sheet)
pub live wave_count = @puzzle.answer.wave_count()
live is_up_to_date = @game.sheet == @position.sheet
pub live can_undo = @history.can_undo() and @is_up_to_date
pub live can_redo = @history.can_redo() and @is_up_to_date

// How many moves Go back would take back, if it can.
pub live moves_astray = if @is_up_to_date { @position.detour?.move_count } else { none }

task follow_address {
  restart on address.wanted_roost

  @id = address.wanted_roost
  @selected = @puzzle.clues.keys()[0]
  @noting = none
  forget_moves()
}

pub fn select(cell: Cell) {
  if cell != @selected { @noting = none }
  @selected = cell
}

pub fn toggle_noting(bound: Bound) {
  if @game.clue(@selected).wave is none {
    @noting = if @noting == bound { none } else { bound }
  }
}

// Makes a move on the selected bat.
pub fn play(move: Move) { remember(saving.play(@id.slug(), @puzzle, @selected, move)) }

// Choosing what a bat already shows takes it off again.
pub fn toggle_wave(wave: Wave) {
  if @noting.take() is some(bound) {
    play(:set_limit(bound, if @game.limits(@selected).limit(bound) == wave { none } else { wave }))
  } else {
    play(:set_wave(if @game.mark(@selected).wave == wave { none } else { wave }))
  }
}

pub fn toggle_wings(axis: Axis) {
  play(:set_wings(if @game.mark(@selected).wings == axis { none } else { axis }))
}

// This doesn't ask first, since it's one more step that Undo can take back.
pub fn start_over() { remember(saving.start_over(@id.slug(), @puzzle)) }

// Like Start over, this is one more step that Undo can take back.
pub fn go_back() {
  detour = copy @position.detour else return
  if retrace_to(detour.start) {
    remember(Step { before: @position.sheet, after: detour.start })
    select(detour.cell)
  }
}

fn remember(step: Step) {
  if step.before != @position.sheet {
    forget_moves()
    @position.sheet = step.before
  }

  if step.is_a_move() {
    @history.record(@position)
    @position = @position.after(step.after, @selected, @puzzle.answer)
  }
}

fn forget_moves() {
  @history.clear()
  @position = Position {}
}

pub fn undo() {
  var earlier = copy @position
  if not @is_solved and @history.undo(edit earlier) and retrace_to(earlier.sheet) {
    @position = earlier
  }
}

// A solved roost has something to redo only if Undo has gone back past its Start over.
pub fn redo() {
  var later = copy @position
  if @history.redo(edit later) and retrace_to(later.sheet) { @position = later }
}

// Saves this sheet in place of the position's. Returns false if another tab has changed the game.
fn retrace_to(sheet: Sheet) -> Bool {
  is_saved = saving.retrace(@id.slug(), @puzzle, Step { before: @position.sheet, after: sheet })
  if not is_saved { forget_moves() }
  is_saved
}
