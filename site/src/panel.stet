// The column beside the roost, which says how the game stands and has its controls.
import icons { Icon }
import ./coach { HintCard }
import ./finale { Finale }
import ./history
import ./lessons { advice }
import ./pad { Pad }
import ./playing
import ./session

pub view Panel() {
  <aside class="panel" class.coaching={coach.is_open} aria-label="Controls">
    <Standing/>
    if session.is_solved {
      <Finale/>
    } else {
      if session.id is :lesson(lesson) { <p class="advice">{advice(lesson)}</p> }
      <div class="writing"><Pad/></div>
      <Tools/>
      <Message/>
    }
  </aside>
}

view Standing() {
  live bat_count = session.game.puzzle.clues.size
  live finished = session.game.finished_count()

  <div class="standing">
    <h2>{session.id.title()}</h2>
    <p>"{@finished} of {@bat_count} bats awake"</p>
    <progress aria-label="Bats awake" value={@finished} max={@bat_count}></progress>
  </div>
}

view Tools() {
  live can_erase = session.game.can_erase(playing.selected)

  <div class="tools">
    <button disabled={not history.can_undo} on.click={history.undo()}>
      <Icon name={icons.undo_2}/>"Undo"
    </button>
    <button disabled={not history.can_redo} on.click={history.redo()}>
      <Icon name={icons.redo_2}/>"Redo"
    </button>
    <button disabled={not @can_erase} on.click={playing.play(:erase)}>
      <Icon name={icons.eraser}/>"Erase"
    </button>
    <button disabled={session.game.is_untouched()} on.click={playing.start_over()}>
      <Icon name={icons.rotate_ccw}/>"Start over"
    </button>
    <button class="ask" disabled={coach.is_open} on.click={coach.tell_more()}>
      <Icon name={icons.lightbulb}/>"Hint"
    </button>
  </div>
}

view Message() {
  live clash_count = session.clashes.size

  <div class="message" role="status">
    if coach.is_open {
      <HintCard/>
    } else if session.clashes.get(playing.selected) is some(clash) {
      <p class="clash">{clash.sentence()}</p>
    } else if @clash_count > 0 {
      <p class="clash">
        "{@clash_count.with_noun("bat breaks", "bats break")} the rule. "
        "Pick one that’s marked ! to see why."
      </p>
    } else if session.game.mark(playing.selected).wings is not none {
      <p class="tip">"The dashed cells have to be empty before this bat can leave."</p>
    } else {
      <p class="tip">
        "Choose this bat’s wave and wings, or drag across any bat to open its wings that way."
      </p>
    }
  </div>
}
