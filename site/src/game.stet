// A puzzle that's being played.
import json { Json }
import ./comb { Axis, Cell }
import ./marks { Mark, Marks, are_complete, fits, mark_of }
import ./notes { Bound, Note, leaves_within }
import ./puzzle { Puzzle }
import ./roost { Roost, Wave }

// The player's reminder that a bat's wings don't open this way.
pub data Cross { cell: Cell, axis: Axis }
pub Cross is Json

// What the player has done to a puzzle. This is what's saved, and what Undo brings back.
pub data Sheet { marks: Marks = Map(), crosses: List<Cross> = [], notes: Map<Cell, Note> = Map() }

// Saved games have always had their notes under this name.
pub Sheet is Json { notes as "limits" }

// Whether every mark, note and cross on it is right.
pub spec fn Sheet.is_true_of(self, roost: Roost) -> Bool {
  fits(roost, @marks)
    and leaves_within(roost, @notes)
    and every cross in @crosses { roost.bats.get(cross.cell)?.wings != cross.axis }
}

pub type Move =
  | set_wave(Wave?)
  | set_limit(Bound, Wave?)
  | set_wings(Axis?)
  | toggle_cross(Axis)
  | erase

pub type Game { pub readonly puzzle: Puzzle, pub readonly sheet: Sheet }
  // Every bat shows its clue, whatever is played or loaded, and nothing is written in an empty
  // cell.
  claim every cell, clue in @puzzle.clues {
    @sheet.marks.get(cell) is some(mark) and mark == under(clue, mark)
  }
  claim every cell, _ in @sheet.marks { @puzzle.clues.has(cell) }
  // Wings are never both chosen and crossed out, and a bat whose wings are given has no crosses.
  claim every cross in @sheet.crosses { is_playable(cross, @puzzle.clues, @sheet.marks) }
  // A note's upper limit is above its lower one, and no bat has both a note and a number.
  claim every cell, note in @sheet.notes { is_notable(note, cell, @puzzle, @sheet.marks) }

spec fn is_playable(cross: Cross, clues: Marks, marks: Marks) -> Bool {
  clue = clues.get(cross.cell) else return false
  clue.wings is none and marks.get(cross.cell)?.wings != cross.axis
}

spec fn is_notable(note: Note, cell: Cell, puzzle: Puzzle, marks: Marks) -> Bool {
  mark = marks.get(cell) else return false
  last = puzzle.answer.wave_count()
  mark.wave is none and match note.upper {
    some(upper) => 1 <= note.lower < upper <= last
    none => 1 < note.lower <= last
  }
}

// The player's mark, with the clue written over it.
fn under(clue: Mark, mark: Mark) -> Mark {
  claim result.wave == if clue.wave is none { mark.wave } else { clue.wave }
  claim result.wings == if clue.wings is none { mark.wings } else { clue.wings }

  Mark { wave: clue.wave else mark.wave, wings: clue.wings else mark.wings }
}

// A saved sheet may have been changed by hand, so this keeps only what could have been played.
pub fn Game.new(take puzzle: Puzzle, saved: Sheet = Sheet {}) -> Game {
  claim every cell, clue in result.puzzle.clues {
    result.mark(cell) == under(clue, saved.marks.get(cell) else Mark {})
  }

  claim identical(result.puzzle, old puzzle)
  claim every cross in result.sheet.crosses { saved.crosses.has(cross) }
  claim every cross in saved.crosses {
    result.sheet.crosses.has(cross) == is_playable(cross, result.puzzle.clues, result.sheet.marks)
  }

  claim result.sheet.crosses == saved.crosses or any cross in saved.crosses {
    not is_playable(cross, result.puzzle.clues, result.sheet.marks)
  }

  claim every cell, note in result.sheet.notes { saved.notes.get(cell) == note }
  claim every cell, note in saved.notes {
    result.sheet.notes.has(cell) == is_notable(note, cell, result.puzzle, result.sheet.marks)
  }

  var marks = Marks()
  for cell, clue in puzzle.clues {
    invariant every done, _ in marks { puzzle.clues.has(done) }
    invariant every done, given in puzzle.clues {
      _rest.has(done) or marks.get(done) == under(given, saved.marks.get(done) else Mark {})
    }

    marks[cell] = under(clue, saved.marks.get(cell) else Mark {})
  }

  crosses = saved.crosses.filter(cross => {
    puzzle.clues.get(cross.cell) is some(clue)
      and clue.wings is none
      and marks.get(cross.cell)?.wings != cross.axis
  })

  wave_count = puzzle.answer.wave_count()
  var notes = saved.notes
  notes.retain((cell, note) => {
    marks.get(cell) is some(mark) and mark.wave is none and note.can_be_noted(wave_count)
  })

  Game { puzzle, sheet: Sheet { marks, crosses, notes } }
}

// The page makes its game anew from the sheet after every move, which loses nothing written.
pub proof fn comes_back_from_its_sheet(game: Game) {
  claim Game(game.puzzle, saved: game.sheet).sheet == game.sheet

  // Nor is anything lost by not saving a game that's untouched.
  claim if game.is_untouched() { Game(game.puzzle).sheet == game.sheet }

  // Two Maps are equal if they agree at every key.
  blank = Game(game.puzzle).sheet
  prove every cell: Cell { blank.marks.get(cell) == game.puzzle.clues.get(cell) }
  prove blank.marks == game.puzzle.clues and blank.crosses.is_empty() and blank.notes.is_empty()
  again = Game(game.puzzle, saved: game.sheet).sheet
  prove every cell: Cell { again.notes.get(cell) == game.sheet.notes.get(cell) }
  prove every cell: Cell { again.marks.get(cell) == game.sheet.marks.get(cell) }
  prove again.marks == game.sheet.marks and again.notes == game.sheet.notes
}

// A sheet with nothing wrong opens with nothing wrong.
pub proof fn stays_right(puzzle: Puzzle, saved: Sheet, opened: Sheet) {
  claim if saved.is_true_of(puzzle.answer) and opened == Game(puzzle, saved: saved).sheet {
    opened.is_true_of(puzzle.answer)
  }

  game = Game(puzzle, saved: saved)
  if saved.is_true_of(puzzle.answer) and opened == game.sheet {
    prove opened.marks == game.sheet.marks and opened.notes == game.sheet.notes
    prove every cell: Cell { opened.marks.get(cell) == game.sheet.marks.get(cell) }
    prove every cell, mark in opened.marks {
      puzzle.clues.get(cell) is some(clue)
        and mark == under(clue, saved.marks.get(cell) else Mark {})
    }

    prove every cell, mark in opened.marks {
      puzzle.answer.bats.get(cell) is some(bat) and mark.is_true_of(bat)
    }

    prove every cell, _ in puzzle.answer.bats { opened.marks.has(cell) }
  }
}

pub fn Game.mark(self, cell: Cell) -> Mark { @sheet.marks.get(cell) else Mark {} }

pub fn Game.clue(self, cell: Cell) -> Mark { @puzzle.clues.get(cell) else Mark {} }

pub fn Game.note(self, cell: Cell) -> Note { @sheet.notes.get(cell) else Note {} }

fn Game.is_crossed(self, cell: Cell, axis: Axis) -> Bool {
  @sheet.crosses.has(Cross { cell, axis })
}

pub fn Game.crossed_axes(self, cell: Cell) -> List<Axis> {
  Axis.all.filter(axis => @is_crossed(cell, axis))
}

pub fn Game.play(edit self, cell: Cell, move: Move) {
  // A move changes no other bat, and it takes effect wherever there's no clue in the way.
  claim every other, mark in old @sheet.marks { other == cell or @sheet.marks.get(other) == mark }
  claim every other: Cell {
    other == cell or @sheet.notes.get(other) == (old @sheet.notes).get(other)
  }

  spec was = old @mark(cell)
  spec had = old @note(cell)
  claim if @puzzle.clues.get(cell) is some(clue) {
    match move {
      :set_wave(wave) => clue.wave is not none or @mark(cell).wave == wave
      :set_limit(bound, wave) => {
        now = (@mark(cell).wave, @note(cell))
        if clue.wave is not none or (wave else 0) > @puzzle.answer.wave_count() {
          now == (was.wave, had)
        } else {
          now == after_noting(bound, wave, was.wave, had)
        }
      }
      :set_wings(wings) => clue.wings is not none or @mark(cell).wings == wings
      :toggle_cross(axis) => {
        clue.wings is not none or @is_crossed(cell, axis) != old @is_crossed(cell, axis)
      }
      :erase => @mark(cell) == clue and every axis: Axis { not @is_crossed(cell, axis) }
    }
  }

  // It leaves the bat's other fact alone, except that ruling out its wings takes them off.
  claim match move {
    :set_wave(_) | :set_limit(_, _) => @mark(cell).wings == was.wings
    :set_wings(_) => @mark(cell).wave == was.wave
    :toggle_cross(axis) => {
      @mark(cell) == was or (was.wings == axis and @mark(cell) == Mark { wave: was.wave })
    }
    :erase => true
  }

  // Only a limit, a number or Erase changes its note.
  claim match move {
    :set_limit(_, _) => true
    :set_wave(some(_)) | :erase => not @sheet.notes.has(cell)
    else => @note(cell) == had
  }

  // It touches only the crosses that it's about, and never the puzzle.
  claim every cross: Cross {
    is_about_it = cross.cell == cell
      and (move == :toggle_cross(cross.axis) or move == :set_wings(cross.axis) or move == :erase)
    is_about_it or @sheet.crosses.has(cross) == old @sheet.crosses.has(cross)
  }

  claim identical(@puzzle, old @puzzle)

  clue = @puzzle.clues.get(cell) else return
  var mark = @mark(cell), note = @note(cell)
  match move {
    :set_wave(wave) => mark.wave = wave
    :set_limit(bound, wave) => {
      if wave is some(limit) and limit > @puzzle.answer.wave_count() { return }
      note = note.setting(bound, wave)
      if note.upper == note.lower {
        mark.wave = Wave(note.lower)
      } else if not note.is_blank() {
        mark.wave = none
      }
    }
    :set_wings(wings) => {
      mark.wings = wings
      @sheet.crosses.retain(cross => cross.cell != cell or cross.axis != wings)
    }
    :toggle_cross(axis) => {
      if clue.wings is none { toggle(edit @sheet.crosses, Cross { cell, axis }) }
      if mark.wings == axis { mark.wings = none }
    }
    :erase => {
      mark = Mark {}
      note = Note {}
      @sheet.crosses.retain(cross => cross.cell != cell)
    }
  }

  mark = under(clue, mark)
  @sheet.marks[cell] = mark
  if mark.wave is not none or note.is_blank() {
    @sheet.notes.swap_remove(cell)
  } else {
    @sheet.notes[cell] = note
  }
}

// A bat's number and its note, once a limit has been noted or taken off.
spec fn after_noting(bound: Bound, wave: Wave?, number: Wave?, had: Note) -> (Wave?, Note) {
  match (bound, wave) {
    (:lower, none | some(1)) => (number, Note { upper: had.upper })
    (:upper, none) => (number, Note { lower: had.lower })
    (:lower, some(lower)) => match had.upper {
      some(upper) if lower == upper => (wave, Note {})
      some(upper) if lower < upper => (none, Note { lower, upper })
      else => (none, Note { lower })
    }
    (:upper, some(upper)) if upper == 1 or upper == had.lower => (wave, Note {})
    (:upper, some(upper)) if upper > had.lower => (none, Note { lower: had.lower, upper })
    (:upper, some(upper)) => (none, Note { upper })
  }
}

fn toggle(edit crosses: List<Cross>, cross: Cross) {
  if crosses.has(cross) { crosses.retain(other => other != cross) } else { crosses.push(cross) }
}

pub fn Game.can_erase(self, cell: Cell) -> Bool {
  @mark(cell) != @clue(cell) or @sheet.notes.has(cell) or not @crossed_axes(cell).is_empty()
}

pub fn Game.is_untouched(self) -> Bool { @sheet == Sheet { marks: @puzzle.clues } }

// How many bats have both facts written on them, rightly or wrongly.
pub fn Game.finished_count(self) -> Int { @sheet.marks.count((_, mark) => mark.is_complete()) }

pub fn Game.is_solved(self) -> Bool {
  // It's won just when every bat has both facts, and they describe a roost that keeps the rule. So
  // no right answer is turned down for being different from ours.
  claim result == (are_complete(@sheet.marks) and fits(@puzzle.answer, @sheet.marks))
  claim every roost: Roost {
    if are_complete(@sheet.marks) and fits(roost, @sheet.marks) { result }
  }

  @puzzle.answer.bats.all((cell, bat) => @mark(cell) == mark_of(bat))
}
