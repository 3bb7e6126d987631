// A hint, which is given a little at a time: first where to look, then why, and then the answer.
import icons { Icon }
import ./board { focus_bat }
import ./explain { Explanation, explain, nudge }
import ./hints { Hint, hint_for, move_for }
import ./history
import ./playing
import ./session

data OpenHint { hint: Hint, words: Explanation, is_explained: Bool = false }

var open_hint: OpenHint? = none

pub live words = @open_hint?.words
pub live is_open = @open_hint is not none

// A hint is about the roost as it stood.
task close_after_a_move {
  restart on session.id, session.game.sheet

  close()
}

// The focus would be lost with the hint. In a solved roost, the finale takes it.
pub fn close() {
  has_focus = Window.find(".hint, .hint *", "class").any(((_, is_focused)) => is_focused)
  if has_focus and not session.is_solved { focus_bat(playing.selected) }
  @open_hint = none
}

// Each call gives away a little more.
pub fn tell_more() {
  given = @open_hint else return open()
  if given.is_explained { return follow(given.hint) }
  reasons = explain(given.hint, session.game.sheet)
  @open_hint = OpenHint { hint: given.hint, words: reasons, is_explained: true }
}

fn open() {
  hint = hint_for(session.game) else panic("an unsolved roost has no hint")
  playing.select(hint.cell())
  @open_hint = OpenHint { hint, words: nudge(hint) }
}

fn follow(hint: Hint) {
  playing.select(hint.cell())
  playing.play(move_for(hint))
  close()
}

fn go_back() {
  if history.go_back() is some(cell) { playing.select(cell) }
  close()
}

table offer(is_explained: Bool, is_mistake: Bool) -> Str {
  false | false => "Show me why"
  false | true  => "Show me what"
  true  | false => "Fill it in"
  true  | true  => "Take it off"
}

pub view HintCard() {
  given = @open_hint else return
  is_mistake = given.hint is :mistake(_, _)

  // With a tabindex, a click on its words keeps the focus in it.
  <div class="hint" tabindex="-1">
    <ol class.single={given.words.sentences.size == 1}>
      for i, sentence in given.words.sentences key i { <li>{sentence}</li> }
    </ol>
    <div class="row">
      <button class="primary" autofocus on.click={tell_more()}>
        {offer(given.is_explained, is_mistake)}
      </button>
      if is_mistake and history.moves_astray is some(count) {
        <button class="go-back" on.click={go_back()}>
          "Go back {count.with_noun("move", "moves")}"
        </button>
      }
      <button class="ghost" on.click={close()}><Icon name={icons.x}/>"Close hint"</button>
    </div>
  </div>
}
