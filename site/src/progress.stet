// What's kept in the browser between visits.
import json { Json }
import time { Date }
import ./catalog { RoostId, find_night }
import ./comb { Cell }
import ./game { Game, Move, comes_back_from_its_sheet, stays_right }
import ./puzzle { Puzzle }
import ./sheet { Sheet }

// Both of these go by a roost's slug. One that has been solved stays so if it's played again.
pub data Progress { sheets: Map<Text, Sheet> = Map(), solved: Set<Text> = Set() }
pub Progress is Json

pub type Status = unplayed | begun | solved

pub fn Progress.status(self, slug: Str) -> Status {
  if @solved.has(slug) { :solved } else if @sheets.has(slug) { :begun } else { :unplayed }
}

pub fn Progress.unfinished_nights(self, tonight: Date) -> List<Date> {
  // It has just the other nights that are begun and have never been solved.
  claim every night: Date {
    slug = RoostId.nightly(night).slug()
    result.has(night) == (night != tonight and @sheets.has(slug) and not @solved.has(slug))
  }

  // The latest comes first.
  claim every i in 1..result.size { result[i - 1].day_number() >= result[i].day_number() }

  var nights = List<Date>()
  for slug, _ in @sheets {
    invariant every night: Date {
      name = RoostId.nightly(night).slug()
      nights.has(night) == (night != tonight and @status(name) == :begun and not _rest.has(name))
    }

    night = find_night(slug) else continue
    if night != tonight and @status(slug) == :begun { nights.push(night) }
  }

  nights.sorted_by(night => -night.day_number())
}

pub fn Progress.game(self, slug: Str, take puzzle: Puzzle) -> Game {
  Game(puzzle, saved: @sheets.get(slug) else Sheet {})
}

pub data Step { before: Sheet, after: Sheet }

// A press that changes nothing isn't a move.
pub fn Step.is_a_move(self) -> Bool { @after != @before }

// Makes a move in the game that's saved. A solved roost is left as it is.
pub fn Progress.play(edit self, slug: Str, puzzle: Puzzle, cell: Cell, move: Move) -> Step {
  // No other bat loses what was saved on it, whatever the player's tab was showing.
  spec was = old @game(slug, puzzle)
  claim result == Step { before: was.sheet, after: @game(slug, puzzle).sheet }
  claim every other, mark in result.before.marks {
    other == cell or result.after.marks.get(other) == mark
  }

  claim every other: Cell {
    other == cell or result.after.notes.get(other) == result.before.notes.get(other)
  }

  claim if was.is_solved() { identical(self, old self) }

  var game = @game(slug, puzzle)
  before = copy game.sheet
  if not game.is_solved() {
    game.play(cell, move)
    @record(slug, game)

    // Sheets that are equal may list their bats in different orders, so this takes them apart.
    spec kept = @game(slug, puzzle).sheet
    prove kept == game.sheet
    prove game.sheet.marks == kept.marks and game.sheet.notes == kept.notes
  }

  Step { before, after: game.sheet }
}

pub fn Progress.start_over(edit self, slug: Str, puzzle: Puzzle) -> Step {
  // All that's wiped is handed back, for Undo.
  claim result.before == (old @game(slug, puzzle)).sheet

  (before, blank) = (@game(slug, puzzle).sheet, Game(puzzle))
  @record(slug, blank)
  Step { before, after: blank.sheet }
}

// Goes from one sheet to another, as Undo, Redo and Go back do, unless the game has moved on from
// the first.
pub fn Progress.retrace(edit self, slug: Str, puzzle: Puzzle, step: Step) -> Bool {
  claim result == ((old @game(slug, puzzle)).sheet == step.before)
  claim result or identical(self, old self)

  // The game then opens as the second sheet does, and has nothing wrong if that has nothing wrong.
  claim if result {
    @game(slug, puzzle).sheet == Game(puzzle, saved: step.after).sheet
  }

  claim if result and step.after.is_true_of(puzzle.answer) {
    @game(slug, puzzle).sheet.is_true_of(puzzle.answer)
  }

  if @game(slug, puzzle).sheet != step.before { return false }
  @record(slug, Game(puzzle, saved: step.after))
  proof stays_right(puzzle, step.after, @game(slug, puzzle).sheet)
  true
}

// This is private because a tab's copy of a game may be out of date.
fn Progress.record(edit self, slug: Str, game: Game) {
  claim every solved in old @solved { @solved.has(solved) }
  claim every other, sheet in old @sheets { other == slug or @sheets.get(other) == sheet }
  claim every other, _ in @sheets { other == slug or (old @sheets).has(other) }

  // The game opens again with every mark, note and cross.
  claim @game(slug, game.puzzle).sheet == game.sheet

  // The game is kept unless nothing is written on it, and only winning it counts as solving it.
  claim if game.is_untouched() { not @sheets.has(slug) } else { @sheets.get(slug) == game.sheet }
  claim @solved.has(slug) == (game.is_solved() or old @solved.has(slug))
  claim every other in @solved { other == slug or (old @solved).has(other) }

  proof comes_back_from_its_sheet(game)
  if game.is_untouched() { @sheets.swap_remove(slug) } else { @sheets[slug] = game.sheet }
  if game.is_solved() { @solved.add(slug) }
}
