// Reads and writes the games that are kept in the browser, and tells the player if it can't read
// them.
import storage
import widgets/toasts
import ./comb { Cell }
import ./game { Move }
import ./progress { Progress, Step }
import ./puzzle { Puzzle }

live saved = storage.slot("progress", Progress {})

// The slot's own on.outside_change doesn't run for text that it can't read.
live other_tabs = storage.watch("progress", on.outside_change: catch_up())

// The save's text while it can't be read, so that the player is told of each such text just once.
var unreadable_text: Text? = none
var is_telling_of_loss = false

pub live progress = @saved.value

// These make Progress's changes to the newest save. The slot may run a change again, so one can't
// read the page's vars, and all that it needs comes as parameters.
pub fn play(slug: Str, puzzle: Puzzle, cell: Cell, move: Move) -> Step {
  change(it => it.play(slug, puzzle, cell, move), step => step.is_a_move())
}

pub fn start_over(slug: Str, puzzle: Puzzle) -> Step {
  change(it => it.start_over(slug, puzzle), step => step.is_a_move())
}

pub fn retrace(slug: Str, puzzle: Puzzle, step: Step) -> Bool {
  change(it => it.retrace(slug, puzzle, step), is_saved => is_saved)
}

// A move ends the message, unless it's the move that comes upon the unreadable save.
fn change<R: Owned>(make_change: pure fn(edit Progress) -> R, is_a_move: fn(R) -> Bool) -> R {
  was_telling = @is_telling_of_loss
  catch_up()
  outcome = @saved.change(make_change)
  if was_telling and is_a_move(outcome) { @is_telling_of_loss = false }
  outcome
}

// A tab that was frozen, or in the back/forward cache, hasn't heard what others saved meanwhile.
pub fn catch_up() {
  @saved.read_again()
  text = if @saved.is_unreadable { Storage.get(:local, "progress") } else { none }
  if text is not none and text != @unreadable_text { @is_telling_of_loss = true }
  @unreadable_text = text
}

task tell_of_loss {
  run while @is_telling_of_loss

  // Unlike a plain toast, one with a button goes when its task is stopped.
  message = "Your saved games couldn’t be read, so every roost starts afresh."
  _ = await toasts.show_with_button(message, "OK", kind: :warning, duration: 0s)
  @is_telling_of_loss = false
}

task check_save {
  restart on @saved.is_unreadable

  catch_up()
}
