// What things are called on the page.
import ./comb { Axis, Cell }
import ./game { Game }
import ./limits { Bound, Limits }

pub table axis_title(axis: Axis) -> Str {
  :level   => "Level"
  :rising  => "Rising"
  :falling => "Falling"
}

pub table bound_title(bound: Bound) -> Str {
  :lower => "Not before"
  :upper => "By"
}

// A note as it's written on its bat.
pub fn note_text(limits: Limits) -> Text {
  upper = limits.upper else return "{limits.lower}+"
  if limits.lower == 1 { "≤{upper}" } else { "{limits.lower}–{upper}" }
}

fn describe_note(limits: Limits) -> Text {
  if limits.is_blank() { return "no wave" }
  upper = limits.upper else return "wave {limits.lower} or later"
  if limits.lower == 1 { "by wave {upper}" } else { "waves {limits.lower} to {upper}" }
}

// What a screen reader says of a bat.
pub fn describe_bat(game: Game, cell: Cell) -> Text {
  (mark, clue) = (game.mark(cell), game.clue(cell))
  wave = if mark.wave is some(number) { "wave {number}" } else { describe_note(game.limits(cell)) }
  wings = if mark.wings is some(axis) { "wings {axis.name}" } else { "wings folded" }
  facts: List<Text> = [
    wave + given_if(clue.wave is not none),
    wings + given_if(clue.wings is not none),
  ]
  crosses = game.crossed_axes(cell).map(axis => "not {axis.name}")
  "{position(game, cell)}: {(facts + crosses).join(", ")}"
}

fn given_if(is_given: Bool) -> Str {
  if is_given { " (given)" } else { "" }
}

// Columns are half a cell wide, so a level neighbor is two away and a slanting one is one away.
fn position(game: Game, cell: Cell) -> Text {
  cells = game.puzzle.clues.keys()
  top = cells.map(it => Int(it.r)).min() else 0
  left = cells.map(it => it.column()).min() else 0
  "Row {cell.r - top + 1}, column {cell.column() - left + 1}"
}
