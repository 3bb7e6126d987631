// The keyboard.
import browser
import widgets/shortcuts { Command, Keys }
import ./board { focus_bat }
import ./coach
import ./comb { Axis }
import ./history
import ./labels { bound_title }
import ./notes { Bound }
import ./playing
import ./roost { Wave }
import ./session
import ./steering { Heading, step }

pub type Action =
  | go(Heading)
  | wave(Wave)
  | note(Bound)
  | wings(Axis)
  | rule_out(Axis)
  | erase
  | undo
  | redo
  | hint
  | close_hint

fn command(id: Action, label: Str, keys: Str) -> Command<Action> {
  Command { id, label, keys: Keys(keys) }
}

// An axis goes by the first letter of its name.
pub const listed_commands: List<Command<Action>> = Axis.all.map(
  axis => command(:wings(axis), "Wings {axis.name}", axis.name[..1])
)
  + Axis.all.map(axis => command(:rule_out(axis), "Rule out {axis.name}", "shift+{axis.name[..1]}"))
  + [
    command(:note(:lower), bound_title(:lower), "n"),
    command(:note(:upper), bound_title(:upper), "b"),
    command(:erase, "Erase", "backspace"),
    command(:hint, "Hint, and again for more", "h"),
    command(:undo, "Undo", "mod+z"),
    command(:redo, "Redo", "mod+shift+z"),
  ]

// The help sums these up in a sentence, or leaves them out as second names for the ones above.
const other_commands: List<Command<Action>> = Heading.all.map(
  heading => command(:go(heading), "Move {heading.name}", heading.name)
)
  + List.filled_by(9, i => command(:wave(Wave(i + 1)), "Wave {i + 1}", "{i + 1}"))
  + [
    command(:erase, "Erase", "delete"),
    command(:redo, "Redo", "mod+y"),
    command(:close_hint, "Close hint", "escape"),
  ]

var listener = shortcuts.Listener()

// A Latin letter goes by its name, and any other by its place on a US keyboard.
fn as_latin(key: KeyEvent) -> KeyEvent {
  place = key.code.strip_prefix("Key") else return key

  // Given the place, the listener would take Ctrl+à for Ctrl+Z on a French Bépo keyboard.
  if RegExp(`^\p{Script=Latin}`, "u").test(key.key) { return KeyEvent { ..key, code: "" } }

  // Hindi and Thai write vowels as marks. With Shift, some Arabic letters' keys type signs.
  is_letter = RegExp(`^[\p{Letter}\p{Mark}]`, "u").test(key.key)
  is_sign = RegExp(`^[\p{Punctuation}\p{Symbol}]`, "u").test(key.key)
  if is_letter or (is_sign and key.shift and not key.ctrl and not key.meta) {
    return KeyEvent { ..key, key: place.lower_ascii() }
  }

  key
}

pub fn press(key: KeyEvent) {
  commands =
    (listed_commands + other_commands).filter(it => not session.is_solved or it.id == :redo)
  action = @listener.press(as_latin(key), commands) else return

  // Holding down any other key would flick a mark on and off, or run through all the hints.
  if key.repeat and action is not (:go(_) | :undo | :redo) { return }
  match action {
    :go(heading) => go(heading)
    :wave(wave) => if wave <= session.wave_count { playing.toggle_wave(wave) }
    :note(bound) => playing.toggle_noting(bound)
    :wings(axis) => playing.toggle_wings(axis)
    :rule_out(axis) => playing.play(:toggle_cross(axis))
    :erase => playing.play(:erase)
    :undo => history.undo()
    :redo => history.redo()
    :hint => coach.tell_more()
    :close_hint => coach.close()
  }
}

fn go(heading: Heading) {
  playing.select(step(session.game.puzzle.clues.keys(), playing.selected, heading))
  focus_bat(playing.selected)
}
