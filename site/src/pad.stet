// The buttons that write on the selected bat.
import icons { Icon }
import ./bat { Bat }
import ./comb { Axis }
import ./labels { axis_title }
import ./layout { hexagon }
import ./marks { Mark }
import ./roost { Wave }
import ./session

live mark = session.game.mark(session.selected)
live clue = session.game.clue(session.selected)

pub view Pad() {
  <div class="pad">
    <fieldset disabled={@clue.wave is not none}>
      <legend>
        "Wave" if @clue.wave is not none { <small>" is given"</small> }
      </legend>
      <div class="waves">
        for wave in 1..=session.wave_count { <WaveButton wave={Wave(wave)}/> }
      </div>
    </fieldset>
    <fieldset disabled={@clue.wings is not none}>
      <legend>
        "Wings" if @clue.wings is not none { <small>" are given"</small> }
      </legend>
      <div class="axes">
        for axis in Axis.all { <WingButtons axis={axis}/> }
      </div>
    </fieldset>
  </div>
}

view WaveButton(wave: Wave) {
  <button
    class="wave"
    data-wave={wave}
    aria-label="Wave {wave}"
    aria-pressed={@mark.wave == wave}
    on.click={session.toggle_wave(wave)}
  >
    "{wave}"
  </button>
}

view WingButtons(axis: Axis) {
  <div class="axis">
    <button class="choose" aria-pressed={@mark.wings == axis} on.click={session.toggle_wings(axis)}>
      <svg viewBox="-50 -52 100 104" aria-hidden="true">
        <path class="cell" d={hexagon}/>
        <Bat mark={Mark { wings: axis }} clue={@clue}/>
      </svg>
      {axis_title(axis)}
    </button>
    <button
      class="rule-out"
      aria-label="Rule out {axis.name}"
      aria-pressed={session.game.crossed_axes(session.selected).has(axis)}
      on.click={session.play(:toggle_cross(axis))}
    >
      <Icon name={icons.x}/><span>"Rule out"</span>
    </button>
  </div>
}
