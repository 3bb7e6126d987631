// Finds marks that break the rule. This goes only by what's written, so it gives nothing away.
import ./comb { Cell, Side }
import ./game { Game }
import ./marks { Marks, fits, mark_of }
import ./roost { Bat, Roost, roost_of }

pub type Clash = standoff(other: Cell) | blocked(blocker: Cell) | lingers(should_leave: Int)

// What's wrong with this bat, given the two cells at its wingtips.
pub fn clash_at(marks: Marks, cell: Cell) -> Clash? {
  // There are no false alarms: marks that could be true of some roost never clash.
  claim every roost: Roost {
    if fits(roost, marks) { result is none }
  }

  // And once a bat and its blockers are filled in, a wrong number is never missed.
  claim if marks.get(cell) is some(mark) and mark.wave is some(wave) and mark.wings is some(axis) {
    if wave_at(marks, cell.left(axis)) is some(left)
        and wave_at(marks, cell.right(axis)) is some(right) {
      wave == 1 + max(left, right) or result is not none
    }
  }

  // Nor, on either side, is a neighbor that's aimed back at it, or that leaves no sooner.
  claim every side: Side {
    if marks.get(cell) is some(mark) and mark.wings is some(axis) {
      other = cell.beside(axis, side)
      (if is_so(:standoff(other), marks, cell) { result is some(:standoff(_)) })
        and (if is_so(:blocked(other), marks, cell) { result is not none })
    }
  }

  // The reason that it gives is true.
  claim if result is some(clash) { is_so(clash, marks, cell) }

  mark = try marks.get(cell)
  axis = try mark.wings
  (left, right) = (cell.left(axis), cell.right(axis))
  if marks.get(left)?.wings == axis { return :standoff(left) }
  if marks.get(right)?.wings == axis { return :standoff(right) }

  // A bat that has no number yet is there until the first wave at least.
  wave = try mark.wave
  if (wave_at(marks, left) else 1) >= wave { return :blocked(left) }
  if (wave_at(marks, right) else 1) >= wave { return :blocked(right) }

  should_leave = 1 + max(try wave_at(marks, left), try wave_at(marks, right))
  if wave > should_leave { :lingers(should_leave) } else { none }
}

// What each kind of clash says about the marks.
spec fn is_so(clash: Clash, marks: Marks, cell: Cell) -> Bool {
  mark = marks.get(cell) else return false
  axis = mark.wings else return false
  (left, right) = (cell.left(axis), cell.right(axis))
  match clash {
    :standoff(other) => (other == left or other == right) and marks.get(other)?.wings == axis
    :blocked(other) => {
      (other == left or other == right)
        and marks.get(other) is some(blocker)
        and mark.wave is some(wave)
        and (blocker.wave else 1) >= wave
    }
    :lingers(should_leave) => {
      wave_at(marks, left) is some(one)
        and wave_at(marks, right) is some(another)
        and should_leave == 1 + max(one, another)
        and mark.wave is some(wave)
        and wave > should_leave
    }
  }
}

// This is 0 for an empty cell, and none for a bat with no number.
fn wave_at(marks: Marks, cell: Cell) -> Int? {
  claim if not marks.has(cell) { result == 0 }
  claim if marks.get(cell) is some(mark) and mark.wave is some(wave) { result == Int(wave) }
  claim if marks.get(cell) is some(mark) and mark.wave is none { result is none }

  mark = marks.get(cell) else return 0
  Int(try mark.wave)
}

pub fn all_clashes(marks: Marks) -> Map<Cell, Clash> {
  claim every cell: Cell { result.get(cell) == clash_at(marks, cell) }

  Map.of_pairs(marks.filter_map((cell, _) => (cell, try clash_at(marks, cell))))
}

// However a board is filled in, it's either won or shows a warning somewhere.
pub proof fn full_board_is_won_or_flagged(game: Game, written: Map<Cell, Bat>) {
  require every cell, bat in written { game.sheet.marks.get(cell) == mark_of(bat) }
  require every cell, _ in game.sheet.marks { written.has(cell) }
  claim game.is_solved() or any cell, _ in written { clash_at(game.sheet.marks, cell) is not none }

  marks = game.sheet.marks
  if every cell, _ in written { clash_at(marks, cell) is none } {
    prove every cell: Cell { wave_at(marks, cell) == Int(written.get(cell)?.wave else 0) }
    prove fits(roost_of(written), marks)
  }
}

pub fn Clash.sentence(self) -> Text {
  match self {
    :standoff(_) => "This bat and its neighbor are waiting for each other, so neither could leave."
    :blocked(_) => "This bat can’t leave that soon. Another is still at its wingtip."
    :lingers(1) => "Nothing blocks this bat’s wings, so it would leave in wave 1."
    :lingers(wave) => "This bat has room after wave {wave - 1}, so it would leave in wave {wave}."
  }
}
