// What things are called on the page.
import ./comb { Axis, Cell }
import ./game { Game }
import ./notes { Bound, Note }

pub table axis_title(axis: Axis) -> Str {
  :level   => "Level"
  :rising  => "Rising"
  :falling => "Falling"
}

pub table bound_title(bound: Bound) -> Str {
  :lower => "Not before"
  :upper => "By"
}

// A note as it's written on its bat.
pub fn note_text(note: Note) -> Text {
  upper = note.upper else return "{note.lower}+"
  if note.lower == 1 { "≤{upper}" } else { "{note.lower}–{upper}" }
}

fn describe_note(note: Note) -> Text {
  if note.is_blank() { return "no wave" }
  upper = note.upper else return "wave {note.lower} or later"
  if note.lower == 1 { "by wave {upper}" } else { "waves {note.lower} to {upper}" }
}

// What a screen reader says of a bat.
pub fn describe_bat(game: Game, cell: Cell) -> Text {
  (mark, clue) = (game.mark(cell), game.clue(cell))
  wave = if mark.wave is some(number) { "wave {number}" } else { describe_note(game.note(cell)) }
  wings = if mark.wings is some(axis) { "wings {axis.name}" } else { "wings folded" }
  facts: List<Text> = [
    wave + given_if(clue.wave is not none),
    wings + given_if(clue.wings is not none),
  ]
  crosses = game.crossed_axes(cell).map(axis => "not {axis.name}")
  "{position(game, cell)}: {(facts + crosses).join(", ")}"
}

fn given_if(is_given: Bool) -> Str {
  if is_given { " (given)" } else { "" }
}

// Columns are half a cell wide, so a level neighbor is two away and a slanting one is one away.
fn position(game: Game, cell: Cell) -> Text {
  cells = game.puzzle.clues.keys()
  top = cells.map(it => Int(it.r)).min() else 0
  left = cells.map(it => it.column()).min() else 0
  "Row {cell.r - top + 1}, column {cell.column() - left + 1}"
}
