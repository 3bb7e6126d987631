// What each move does to a game.
part of game

pub type Move =
  | set_wave(Wave?)
  | set_limit(Bound, Wave?)
  | set_wings(Axis?)
  | toggle_cross(Axis)
  | erase

pub fn Game.play(edit self, cell: Cell, move: Move) {
  // A move changes no other bat, and it takes effect wherever there's no clue in the way.
  claim every other, mark in old @sheet.marks { other == cell or @sheet.marks.get(other) == mark }
  claim every other: Cell {
    other == cell or @sheet.notes.get(other) == (old @sheet.notes).get(other)
  }

  spec was = old @mark(cell)
  spec had = old @note(cell)
  claim if @puzzle.clues.get(cell) is some(clue) {
    match move {
      :set_wave(wave) => clue.wave is not none or @mark(cell).wave == wave
      :set_limit(bound, wave) => {
        now = (@mark(cell).wave, @note(cell))
        if clue.wave is not none or (wave else 0) > @puzzle.answer.wave_count() {
          now == (was.wave, had)
        } else {
          now == after_noting(bound, wave, was.wave, had)
        }
      }
      :set_wings(wings) => clue.wings is not none or @mark(cell).wings == wings
      :toggle_cross(axis) => {
        clue.wings is not none or @is_crossed(cell, axis) != old @is_crossed(cell, axis)
      }
      :erase => @mark(cell) == clue and every axis: Axis { not @is_crossed(cell, axis) }
    }
  }

  // It leaves the bat's other fact alone, except that ruling out its wings takes them off.
  claim match move {
    :set_wave(_) | :set_limit(_, _) => @mark(cell).wings == was.wings
    :set_wings(_) => @mark(cell).wave == was.wave
    :toggle_cross(axis) => {
      @mark(cell) == was or (was.wings == axis and @mark(cell) == Mark { wave: was.wave })
    }
    :erase => true
  }

  // Only a limit, a number or Erase changes its note.
  claim match move {
    :set_limit(_, _) => true
    :set_wave(some(_)) | :erase => not @sheet.notes.has(cell)
    else => @note(cell) == had
  }

  // It touches only the crosses that it's about, and never the puzzle.
  claim every cross: Cross {
    is_about_it = cross.cell == cell
      and (move == :toggle_cross(cross.axis) or move == :set_wings(cross.axis) or move == :erase)
    is_about_it or @sheet.crosses.has(cross) == old @sheet.crosses.has(cross)
  }

  claim identical(@puzzle, old @puzzle)

  clue = @puzzle.clues.get(cell) else return
  match move {
    :set_wave(wave) => if clue.wave is none { set_wave(edit @sheet, cell, wave) }
    :set_limit(bound, wave) => {
      is_on_pad = wave is not some(limit) or limit <= @puzzle.answer.wave_count()
      if clue.wave is none and is_on_pad { set_limit(edit @sheet, cell, bound, wave) }
    }
    :set_wings(wings) => if clue.wings is none { set_wings(edit @sheet, cell, wings) }
    :toggle_cross(axis) => if clue.wings is none { toggle_cross(edit @sheet, cell, axis) }
    :erase => erase(edit @sheet, cell, clue)
  }
}

// A number takes the place of a note.
fn set_wave(edit sheet: Sheet, cell: Cell, wave: Wave?) {
  sheet.marks[cell].wave = wave
  if wave is not none { sheet.notes.swap_remove(cell) }
}

// Notes a limit, or takes it off. If it crosses the other limit, the other goes.
fn set_limit(edit sheet: Sheet, cell: Cell, bound: Bound, wave: Wave?) {
  var note = sheet.notes.get(cell) else Note {}
  match bound {
    :lower => note.lower = wave else 1
    :upper => note.upper = wave
  }

  if note.upper is some(upper) and upper < note.lower {
    note = if bound == :lower { Note { lower: note.lower } } else { Note { upper } }
  }

  // Limits that meet are a number. Any other note takes the place of a number, unless it's blank.
  if note.upper == note.lower {
    set_wave(edit sheet, cell, Wave(note.lower))
  } else if note.is_blank() {
    sheet.notes.swap_remove(cell)
  } else {
    sheet.marks[cell].wave = none
    sheet.notes[cell] = note
  }
}

// Choosing wings takes off their cross.
fn set_wings(edit sheet: Sheet, cell: Cell, wings: Axis?) {
  sheet.marks[cell].wings = wings
  sheet.crosses.retain(cross => cross.cell != cell or cross.axis != wings)
}

// Ruling out the wings that a bat has folds them.
fn toggle_cross(edit sheet: Sheet, cell: Cell, axis: Axis) {
  cross = Cross { cell, axis }
  if sheet.crosses.has(cross) {
    sheet.crosses.retain(other => other != cross)
  } else {
    sheet.crosses.push(cross)
    if sheet.marks[cell].wings == axis { sheet.marks[cell].wings = none }
  }
}

fn erase(edit sheet: Sheet, cell: Cell, clue: Mark) {
  sheet.marks[cell] = clue
  sheet.notes.swap_remove(cell)
  sheet.crosses.retain(cross => cross.cell != cell)
}

// A bat's number and its note, once a limit has been noted or taken off. This is what
// `set_limit` is proved against, so the two share no code.
spec fn after_noting(bound: Bound, wave: Wave?, number: Wave?, had: Note) -> (Wave?, Note) {
  match (bound, wave) {
    (:lower, none | some(1)) => (number, Note { upper: had.upper })
    (:upper, none) => (number, Note { lower: had.lower })
    (:lower, some(lower)) => match had.upper {
      some(upper) if lower == upper => (wave, Note {})
      some(upper) if lower < upper => (none, Note { lower, upper })
      else => (none, Note { lower })
    }
    (:upper, some(upper)) if upper == 1 or upper == had.lower => (wave, Note {})
    (:upper, some(upper)) if upper > had.lower => (none, Note { lower: had.lower, upper })
    (:upper, some(upper)) => (none, Note { upper })
  }
}
