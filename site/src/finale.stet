// What the panel shows once the roost is solved.
import icons { Icon }
import ./address { link_to }
import ./catalog { next_roost }
import ./dusk
import ./history
import ./playing
import ./roost { Roost }
import ./saving
import ./session

live answer = session.game.puzzle.answer

fn commentary(roost: Roost, wave: Int) -> Text {
  if wave == 0 { return "Solved. The sun is going down." }
  if wave == roost.wave_count() {
    return "The roost is empty: {roost.bats.size} bats in {wave} waves."
  }

  "Wave {wave}: {size_of(roost, wave).with_noun("bat takes", "bats take")} off."
}

fn size_of(roost: Roost, wave: Int) -> Int { roost.bats.count((_, bat) => bat.wave == wave) }

pub view Finale() {
  <div class="finale" id="finale" tabindex="-1" autofocus>
    <p class="commentary" role="status">{commentary(@answer, dusk.wave)}</p>
    <div class="tally">
      for wave in 1..=session.wave_count { <WaveColumn wave={wave}/> }
    </div>
    <p class="tip">"Each dot is a bat. Pick a wave to see it leave."</p>
    if next_roost(session.id, saving.progress.solved) is some(next) {
      <a class="button primary" href={link_to(next)}>
        "On to {next.title()}" <Icon name={icons.arrow_right}/>
      </a>
    } else {
      <p>"That’s every roost on the list. There’s a new one each night."</p>
    }
    <div class="again">
      <button on.click={dusk.watch()}><Icon name={icons.play}/>"Watch again"</button>
      <button on.click={playing.start_over()}><Icon name={icons.rotate_ccw}/>"Start over"</button>
      if history.can_redo {
        <button on.click={history.redo()}><Icon name={icons.redo_2}/>"Redo"</button>
      }
    </div>
  </div>
}

view WaveColumn(wave: Int) {
  live size = size_of(@answer, wave)

  <button
    class="plain wave-column"
    class.gone={wave <= dusk.wave}
    data-wave={wave}
    aria-label="Wave {wave}, {@size.with_noun("bat", "bats")}"
    aria-current={wave == dusk.wave}
    on.click={dusk.show(wave)}
  >
    <span class="dots">
      for i in 0..@size { <i></i> }
    </span>
    "{wave}"
  </button>
}
