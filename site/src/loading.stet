// Opens a game from its saved sheet.
part of game

// A saved sheet may have been changed by hand, so this keeps only what could have been played.
pub fn Game.new(take puzzle: Puzzle, saved: Sheet = Sheet {}) -> Game {
  claim every cell, clue in result.puzzle.clues {
    result.mark(cell) == under(clue, saved.marks.get(cell) else Mark {})
  }

  claim identical(result.puzzle, old puzzle)
  claim every cross in result.sheet.crosses { saved.crosses.has(cross) }
  claim every cross in saved.crosses {
    result.sheet.crosses.has(cross) == is_playable(cross, result.puzzle.clues, result.sheet.marks)
  }

  claim result.sheet.crosses == saved.crosses or any cross in saved.crosses {
    not is_playable(cross, result.puzzle.clues, result.sheet.marks)
  }

  claim every cell, note in result.sheet.notes { saved.notes.get(cell) == note }
  claim every cell, note in saved.notes {
    result.sheet.notes.has(cell) == is_notable(note, cell, result.puzzle, result.sheet.marks)
  }

  var marks = Marks()
  for cell, clue in puzzle.clues {
    invariant every done, _ in marks { puzzle.clues.has(done) }
    invariant every done, given in puzzle.clues {
      _rest.has(done) or marks.get(done) == under(given, saved.marks.get(done) else Mark {})
    }

    marks[cell] = under(clue, saved.marks.get(cell) else Mark {})
  }

  crosses = saved.crosses.filter(cross => {
    puzzle.clues.get(cross.cell) is some(clue)
      and clue.wings is none
      and marks.get(cross.cell)?.wings != cross.axis
  })

  wave_count = puzzle.answer.wave_count()
  var notes = saved.notes
  notes.retain((cell, note) => {
    marks.get(cell) is some(mark) and mark.wave is none and note.can_be_noted(wave_count)
  })

  Game { puzzle, sheet: Sheet { marks, crosses, notes } }
}

// The page makes its game anew from the sheet after every move, which loses nothing written.
pub proof fn comes_back_from_its_sheet(game: Game) {
  claim Game(game.puzzle, saved: game.sheet).sheet == game.sheet

  // Nor is anything lost by not saving a game that's untouched.
  claim if game.is_untouched() { Game(game.puzzle).sheet == game.sheet }

  // Two Maps are equal if they agree at every key.
  blank = Game(game.puzzle).sheet
  prove every cell: Cell { blank.marks.get(cell) == game.puzzle.clues.get(cell) }
  prove blank.marks == game.puzzle.clues and blank.crosses.is_empty() and blank.notes.is_empty()
  again = Game(game.puzzle, saved: game.sheet).sheet
  prove every cell: Cell { again.notes.get(cell) == game.sheet.notes.get(cell) }
  prove every cell: Cell { again.marks.get(cell) == game.sheet.marks.get(cell) }
  prove again.marks == game.sheet.marks and again.notes == game.sheet.notes
}

// A sheet with nothing wrong opens with nothing wrong.
pub proof fn stays_right(puzzle: Puzzle, saved: Sheet, opened: Sheet) {
  claim if saved.is_true_of(puzzle.answer) and opened == Game(puzzle, saved: saved).sheet {
    opened.is_true_of(puzzle.answer)
  }

  game = Game(puzzle, saved: saved)
  if saved.is_true_of(puzzle.answer) and opened == game.sheet {
    prove opened.marks == game.sheet.marks and opened.notes == game.sheet.notes
    prove every cell: Cell { opened.marks.get(cell) == game.sheet.marks.get(cell) }
    prove every cell, mark in opened.marks {
      puzzle.clues.get(cell) is some(clue)
        and mark == under(clue, saved.marks.get(cell) else Mark {})
    }

    prove every cell, mark in opened.marks {
      puzzle.answer.bats.get(cell) is some(bat) and mark.is_true_of(bat)
    }

    prove every cell, _ in puzzle.answer.bats { opened.marks.has(cell) }
  }
}
