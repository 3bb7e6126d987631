// The buttons that write on the selected bat.
import icons { Icon }
import ./bat { Bat }
import ./comb { Axis }
import ./labels { axis_title, bound_title }
import ./layout { hexagon }
import ./marks { Mark }
import ./notes { Bound }
import ./playing
import ./roost { Wave }
import ./session

live mark = session.game.mark(playing.selected)
live note = session.game.note(playing.selected)
live clue = session.game.clue(playing.selected)

pub view Pad() {
  <div class="pad">
    <fieldset class="timing" disabled={@clue.wave is not none}>
      <legend>
        "Wave" if @clue.wave is not none { <small>" is given"</small> }
      </legend>
      <div class="bounds">
        for bound in Bound.all { <BoundButton bound={bound}/> }
      </div>
      <div class="waves">
        for wave in 1..=session.wave_count { <WaveButton wave={Wave(wave)}/> }
      </div>
    </fieldset>
    <fieldset disabled={@clue.wings is not none}>
      <legend>
        "Wings" if @clue.wings is not none { <small>" are given"</small> }
      </legend>
      <div class="axes">
        for axis in Axis.all { <WingButtons axis={axis}/> }
      </div>
    </fieldset>
  </div>
}

view BoundButton(bound: Bound) {
  <button aria-pressed={playing.noting == bound} on.click={playing.toggle_noting(bound)}>
    {bound_title(bound)}
  </button>
}

view WaveButton(wave: Wave) {
  <button
    class="wave"
    class.dimmed={not @note.allows(wave)}
    data-wave={wave}
    aria-label="Wave {wave}"
    aria-pressed={@mark.wave == wave}
    on.click={playing.toggle_wave(wave)}
  >
    "{wave}"
  </button>
}

view WingButtons(axis: Axis) {
  <div class="axis">
    <button class="choose" aria-pressed={@mark.wings == axis} on.click={playing.toggle_wings(axis)}>
      <svg viewBox="-50 -52 100 104" aria-hidden="true">
        <path class="cell" d={hexagon}/>
        <Bat mark={Mark { wings: axis }} clue={@clue}/>
      </svg>
      {axis_title(axis)}
    </button>
    <button
      class="rule-out"
      aria-label="Rule out {axis.name}"
      aria-pressed={session.game.crossed_axes(playing.selected).has(axis)}
      on.click={playing.play(:toggle_cross(axis))}
    >
      <Icon name={icons.x}/><span>"Rule out"</span>
    </button>
  </div>
}
