// The game that's on the screen, and all that the player can do to it.
import ./catalog { first_roost }
import ./comb { Axis, Cell }
import ./game { Game, Move }
import ./roost { Wave }

pub var id = first_roost
pub var game = Game(@id.puzzle())
pub var selected = @game.puzzle.clues.keys()[0]

pub live is_solved = @game.is_solved()
pub live wave_count = @game.puzzle.answer.wave_count()

pub fn select(cell: Cell) { @selected = cell }

// Makes a move on the selected bat. A solved roost is left as it is.
pub fn play(move: Move) {
  if not @is_solved { @game.play(@selected, move) }
}

// Choosing what a bat already shows takes it off again.
pub fn toggle_wave(wave: Wave) {
  play(:set_wave(if @game.mark(@selected).wave == wave { none } else { wave }))
}

pub fn toggle_wings(axis: Axis) {
  play(:set_wings(if @game.mark(@selected).wings == axis { none } else { axis }))
}
