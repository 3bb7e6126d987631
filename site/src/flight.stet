// The bats of a solved roost, which fly off wave by wave and leave their numbers behind.
import ./bat { Bat, WaveBadge }
import ./comb { Cell }
import ./dusk
import ./layout { place, scatter }
import ./session

pub view Flight() {
  live bats = session.game.puzzle.answer.bats

  <g aria-hidden="true">
    for cell in @bats.keys() if @bats[cell].wave <= dusk.wave key cell {
      <g class="left-behind" transform={place(cell)} data-wave={@bats[cell].wave}>
        <WaveBadge wave={@bats[cell].wave} is_given={false}/>
      </g>
    }

    // The first to leave are drawn last, so that they pass in front of those that are still
    // hanging.
    for cell in @bats.keys().sorted_by(cell => -@bats[cell].wave) key cell {
      <Flyer cell={cell} wave={@bats[cell].wave}/>
    }
  </g>
}

view Flyer(cell: Cell, wave: Int) {
  live has_left = wave <= dusk.wave
  live clue = session.game.clue(cell)
  live drift = (scatter(cell, 50) - 0.25) * 1000.0

  <g
    class="flyer"
    class.flown={@has_left}
    id="bat_{cell.q}_{cell.r}"
    transform={place(cell)}
    data-wave={wave}
  >
    <g class="drift" style.--drift="{@drift.round()}px">
      <g class="climb" style.--flight-time="{(3.0 + scatter(cell, 51)).round_to(2)}s">
        <Bat mark={session.game.mark(cell)} clue={@clue} is_flying={@has_left}/>
      </g>
    </g>
    <g class="number"><WaveBadge wave={wave} is_given={@clue.wave is not none}/></g>
  </g>
}
