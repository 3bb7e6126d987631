// The bat that's picked, and the moves that the player makes.
import ./comb { Axis, Cell }
import ./game { Move }
import ./history
import ./notes { Bound }
import ./roost { Wave }
import ./saving
import ./session

pub var selected = session.puzzle.clues.keys()[0]

// The limit that the next number will be, while Not before or By is pressed.
pub var noting: Bound? = none

task begin_each_roost {
  restart on session.id

  @selected = session.puzzle.clues.keys()[0]
  @noting = none
}

pub fn select(cell: Cell) {
  if cell != @selected { @noting = none }
  @selected = cell
}

pub fn toggle_noting(bound: Bound) {
  if session.game.clue(@selected).wave is none {
    @noting = if @noting == bound { none } else { bound }
  }
}

// Makes a move on the selected bat.
pub fn play(move: Move) {
  history.remember(saving.play(session.id.slug(), session.puzzle, @selected, move), @selected)
}

// Choosing what a bat already shows takes it off again.
pub fn toggle_wave(wave: Wave) {
  if @noting.take() is some(bound) {
    is_noted = session.game.note(@selected).limit(bound) == wave
    play(:set_limit(bound, if is_noted { none } else { wave }))
  } else {
    play(:set_wave(if session.game.mark(@selected).wave == wave { none } else { wave }))
  }
}

pub fn toggle_wings(axis: Axis) {
  play(:set_wings(if session.game.mark(@selected).wings == axis { none } else { axis }))
}

// This doesn't ask first, since it's one more step that Undo can take back.
pub fn start_over() {
  history.remember(saving.start_over(session.id.slug(), session.puzzle), @selected)
}
