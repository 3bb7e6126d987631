// The roost as it's played.
import ./bat { Bat, WaveBadge }
import ./branches { Branches }
import ./comb { Cell }
import ./game { Game }
import ./layout { frame_around, gaps, hexagon, place }
import ./marks { Mark }

pub view Board(game: Game) {
  live bats = game.puzzle.clues.keys()
  live cells = @bats + gaps(game.puzzle.clues)
  live frame = frame_around(@cells)

  <svg
    class="board"
    viewBox="{@frame.left} {@frame.top} {@frame.width} {@frame.height}"
    role="group"
    aria-label="The roost"
  >
    for cell in @bats key cell {
      <path class="hollow" data-wave={game.mark(cell).wave} d={hexagon} transform={place(cell)}/>
    }
    <Branches cells={@cells}/>
    for cell in @bats key cell {
      <Perch cell={cell} mark={game.mark(cell)} clue={game.clue(cell)}/>
    }
  </svg>
}

view Perch(cell: Cell, mark: Mark, clue: Mark) {
  <g class="perch" transform={place(cell)} data-wave={mark.wave}>
    <Bat mark={mark} clue={clue}/>
    if mark.wave is some(wave) {
      <WaveBadge wave={wave} is_given={clue.wave is not none}/>
    }
  </g>
}
