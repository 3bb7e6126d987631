// Finds marks and notes that break the rule. This goes only by what's written, so it gives nothing
// away.
import ./comb { Cell, Side }
import ./game { Game }
import ./marks { Marks, fits, mark_of }
import ./notes { leaves_within }
import ./roost { Bat, Roost, roost_of }
import ./sheet { Sheet }

pub type Clash =
  | standoff(other: Cell)
  | blocked(blocker: Cell)
  | lingers(should_leave: Int)
  | lingers_past(should_leave_by: Int)

// What's wrong with this bat, given the two cells at its wingtips.
pub fn clash_at(sheet: Sheet, cell: Cell) -> Clash? {
  // There are no false alarms: marks and notes that could be true of some roost never clash.
  claim every roost: Roost {
    if fits(roost, sheet.marks) and leaves_within(roost, sheet.notes) { result is none }
  }

  // And once a bat and its blockers are filled in, a wrong number is never missed.
  claim if sheet.marks.get(cell) is some(mark)
      and mark.wave is some(wave)
      and mark.wings is some(axis) {
    if wave_at(sheet.marks, cell.left(axis)) is some(left)
        and wave_at(sheet.marks, cell.right(axis)) is some(right) {
      wave == 1 + max(left, right) or result is not none
    }
  }

  // Nor, on either side, is a neighbor that's aimed back at it, or that leaves no sooner.
  claim every side: Side {
    if sheet.marks.get(cell) is some(mark) and mark.wings is some(axis) {
      other = cell.beside(axis, side)
      (if is_so(:standoff(other), sheet, cell) { result is some(:standoff(_)) })
        and (if is_so(:blocked(other), sheet, cell) { result is some(:standoff(_) | :blocked(_)) })
    }
  }

  // Nor is a bat that stays after both of its wingtips have to be clear.
  claim every wave: Int {
    if stays_past(wave, sheet, cell) { result is not none }
  }

  // The reason that it gives is true.
  claim if result is some(clash) { is_so(clash, sheet, cell) }

  marks = sheet.marks
  axis = try marks.get(cell)?.wings
  (left, right) = (cell.left(axis), cell.right(axis))
  if marks.get(left)?.wings == axis { return :standoff(left) }
  if marks.get(right)?.wings == axis { return :standoff(right) }

  own = limits_at(sheet, cell)
  (on_left, on_right) = (limits_at(sheet, left), limits_at(sheet, right))
  if own.upper is some(upper) {
    if marks.has(left) and on_left.lower >= upper { return :blocked(left) }
    if marks.has(right) and on_right.lower >= upper { return :blocked(right) }
  }

  last_to_go = max(try on_left.upper, try on_right.upper)
  if own.lower <= last_to_go or own.lower == last_to_go + 1 { return none }
  is_exact = wave_at(marks, left) is not none and wave_at(marks, right) is not none
  if is_exact { :lingers(last_to_go + 1) } else { :lingers_past(last_to_go + 1) }
}

// What each kind of clash says about the sheet.
spec fn is_so(clash: Clash, sheet: Sheet, cell: Cell) -> Bool {
  marks = sheet.marks
  mark = marks.get(cell) else return false
  axis = mark.wings else return false
  (left, right) = (cell.left(axis), cell.right(axis))
  match clash {
    :standoff(other) => (other == left or other == right) and marks.get(other)?.wings == axis
    :blocked(other) => {
      (other == left or other == right)
        and marks.has(other)
        and limits_at(sheet, cell).upper is some(upper)
        and limits_at(sheet, other).lower >= upper
    }
    :lingers(should_leave) => {
      wave_at(marks, left) is some(one)
        and wave_at(marks, right) is some(another)
        and should_leave == 1 + max(one, another)
        and limits_at(sheet, cell).lower > should_leave
    }
    :lingers_past(should_leave_by) => {
      stays_past(should_leave_by, sheet, cell)
        and (wave_at(marks, left) is none or wave_at(marks, right) is none)
    }
  }
}

// Whether its wingtips would have this bat gone by this wave, and it's written to be later.
spec fn stays_past(wave: Int, sheet: Sheet, cell: Cell) -> Bool {
  sheet.marks.get(cell)?.wings is some(axis)
    and limits_at(sheet, cell.left(axis)).upper is some(one)
    and limits_at(sheet, cell.right(axis)).upper is some(another)
    and wave == 1 + max(one, another)
    and limits_at(sheet, cell).lower > wave
}

// This is 0 for an empty cell, and none for a bat with no number.
fn wave_at(marks: Marks, cell: Cell) -> Int? {
  claim if not marks.has(cell) { result == 0 }
  claim if marks.get(cell) is some(mark) and mark.wave is some(wave) { result == Int(wave) }
  claim if marks.get(cell) is some(mark) and mark.wave is none { result is none }

  mark = marks.get(cell) else return 0
  Int(try mark.wave)
}

// How soon and how late a cell is written to be clear, by a number or by a note.
data Limits { lower: Int = 1, upper: Int? = none }

// A number is both of a bat's limits, and an empty cell counts as 0.
fn limits_at(sheet: Sheet, cell: Cell) -> Limits {
  claim (result.lower, result.upper) == match (wave_at(sheet.marks, cell), sheet.notes.get(cell)) {
    (some(wave), _) => (wave, some(wave))
    (none, some(note)) => (note.lower, note.upper)
    (none, none) => (1, none)
  }

  if wave_at(sheet.marks, cell) is some(wave) { return Limits { lower: wave, upper: wave } }
  note = sheet.notes.get(cell) else return Limits {}
  Limits { lower: note.lower, upper: note.upper }
}

pub fn all_clashes(sheet: Sheet) -> Map<Cell, Clash> {
  claim every cell: Cell { result.get(cell) == clash_at(sheet, cell) }

  Map.of_pairs(sheet.marks.filter_map((cell, _) => (cell, try clash_at(sheet, cell))))
}

// However a board is filled in, it's either won or shows a warning somewhere.
pub proof fn full_board_is_won_or_flagged(game: Game, written: Map<Cell, Bat>) {
  require every cell, bat in written { game.sheet.marks.get(cell) == mark_of(bat) }
  require every cell, _ in game.sheet.marks { written.has(cell) }
  claim game.is_solved() or any cell, _ in written { clash_at(game.sheet, cell) is not none }

  marks = game.sheet.marks
  if every cell, _ in written { clash_at(game.sheet, cell) is none } {
    prove every cell: Cell { wave_at(marks, cell) == Int(written.get(cell)?.wave else 0) }
    prove fits(roost_of(written), marks)
  }
}

pub fn Clash.sentence(self) -> Text {
  match self {
    :standoff(_) => "This bat and its neighbor are waiting for each other, so neither could leave."
    :blocked(_) => "This bat can’t leave that soon. Another is still at its wingtip."
    :lingers(1) => "Nothing blocks this bat’s wings, so it would leave in wave 1."
    :lingers(wave) => "This bat has room after wave {wave - 1}, so it would leave in wave {wave}."
    :lingers_past(wave) => {
      "This bat has room after wave {wave - 1} at the latest, so it would leave by wave {wave}."
    }
  }
}
