// A roost, and the rule by which it empties.
import ./comb { Axis, Cell }

// A roost can't take more waves than it has bats, and the largest comb has 61 cells.
pub const wave_limit = 99

pub type Wave = Int where 1 <= it <= wave_limit

pub data Bat { wave: Wave, wings: Axis }

pub type Roost { pub readonly bats: Map<Cell, Bat> }
  // A bat leaves exactly one wave after the last bat blocking it, or in the first if nothing does.
  claim every cell, bat in @bats {
    bat.wave == 1 + max(wave_in(@bats, cell.left(bat.wings)), wave_in(@bats, cell.right(bat.wings)))
  }

// An empty cell counts as wave 0, since it's clear before anyone leaves.
fn wave_in(bats: Map<Cell, Bat>, cell: Cell) -> Int {
  claim result == if bats.get(cell) is some(bat) { bat.wave } else { 0 }

  bats.get(cell)?.wave else 0
}

pub fn Roost.new() -> Roost { Roost { bats: Map() } }

// For proofs about bats that keep the rule, however they were come by.
pub spec fn roost_of(bats: Map<Cell, Bat>) -> Roost {
  require every cell, bat in bats {
    bat.wave == 1 + max(wave_in(bats, cell.left(bat.wings)), wave_in(bats, cell.right(bat.wings)))
  }

  claim identical(result.bats, bats)

  Roost { bats }
}

pub fn Roost.wave_at(self, cell: Cell) -> Int { wave_in(@bats, cell) }

// The wave that a bat in this cell would leave in, with its wings along this axis.
pub fn Roost.wave_along(self, cell: Cell, axis: Axis) -> Int {
  1 + max(@wave_at(cell.left(axis)), @wave_at(cell.right(axis)))
}

pub fn Roost.wave_count(self) -> Int {
  // The pad and the flight both stop here, so it has to be the wave of the last bat to leave.
  claim every _, bat in @bats { bat.wave <= result }
  claim if @bats.is_empty() {
    result == 0
  } else {
    any _, bat in @bats { bat.wave == result }
  }

  @bats.values().map(bat => bat.wave).max() else 0
}

// The same roost, with its bats listed wave by wave, and in reading order within each wave.
pub fn Roost.in_order_of_departure(self) -> Roost {
  claim every cell: Cell { result.bats.get(cell) == @bats.get(cell) }

  cells = @bats.keys().sorted_by(cell => (@wave_at(cell), cell.r, cell.q))
  Roost { bats: Map.of(cells, cell => (cell, @bats[cell])) }
}

// Whether a new bat could hang here without getting in the way of any that's already in the roost.
pub fn Roost.has_room_at(self, cell: Cell) -> Bool {
  not @bats.has(cell) and Axis.all.all(axis => {
    @bats.get(cell.left(axis))?.wings != axis and @bats.get(cell.right(axis))?.wings != axis
  })
}

// Adds a bat, unless there's no room. A bat only ever waits for those that were hung before it.
pub fn Roost.hang(edit self, cell: Cell, wings: Axis) -> Bool {
  claim result == old (@has_room_at(cell) and @wave_along(cell, wings) <= wave_limit)
  claim if result { @bats.get(cell)?.wings == wings } else { identical(self, old self) }
  claim every other, bat in old @bats { @bats.get(other) == bat }
  claim every other: Cell { other == cell or @bats.get(other) == (old @bats).get(other) }

  if not @has_room_at(cell) { return false }
  wave = Wave.of(@wave_along(cell, wings)) else return false
  prove every other, bat in @bats {
    other.left(bat.wings) != cell and other.right(bat.wings) != cell
  }

  prove cell.left(wings) != cell and cell.right(wings) != cell
  @bats[cell] = Bat { wave, wings }
  true
}

// Whether someone who only saw when each bat left couldn't tell these roosts apart.
pub spec fn leave_alike(one: Roost, other: Roost) -> Bool {
  every cell: Cell { one.bats.get(cell)?.wave == other.bats.get(cell)?.wave }
}

// Whether this bat would leave in the same wave with its wings another way. If so, the order of
// departure can't reveal them.
pub fn Roost.hides_wings(self, cell: Cell) -> Bool {
  // Wings that it doesn't call hidden are the same in every roost that leaves in this order.
  claim every other: Roost {
    if leave_alike(self, other) and not result {
      other.bats.get(cell)?.wings == @bats.get(cell)?.wings
    }
  }

  bat = @bats.get(cell) else return false
  Axis.all.any(axis => axis != bat.wings and @wave_along(cell, axis) == bat.wave)
}

// Whether the cell has a bat in it as this wave is about to leave.
pub fn Roost.is_hanging(self, cell: Cell, wave: Int) -> Bool {
  @bats.get(cell) is some(bat) and bat.wave >= wave
}

// In each wave, the bats that go are exactly those that are still there and have room. So no bat
// opens its wings into another, and none stays when it could have gone.
pub proof fn all_with_room_go_at_once(roost: Roost, cell: Cell, bat: Bat, wave: Wave) {
  require roost.bats.get(cell) == bat and roost.is_hanging(cell, wave)
  claim (bat.wave == wave)
    == (not roost.is_hanging(cell.left(bat.wings), wave)
      and not roost.is_hanging(cell.right(bat.wings), wave))
}

// There's no group of bats in which each is blocked by another of the group.
pub proof fn is_never_deadlocked(roost: Roost, group: [Cell]) {
  require not group.is_empty() and every cell in group { roost.bats.has(cell) }
  claim any cell in group {
    roost.bats.get(cell) is some(bat)
      and not group.has(cell.left(bat.wings))
      and not group.has(cell.right(bat.wings))
  }

  if group.min_by(cell => roost.wave_at(cell)) is some(first) {
    prove every cell in group { roost.wave_at(first) <= roost.wave_at(cell) }
  }
}

// Roosts whose bats all have the same wings leave in the same order.
pub proof fn wings_settle_waves(one: Roost, other: Roost, cell: Cell) {
  require every it: Cell { one.bats.get(it)?.wings == other.bats.get(it)?.wings }
  claim one.bats.get(cell) == other.bats.get(cell)
  decreases one.wave_at(cell)

  if one.bats.get(cell) is some(bat) {
    wings_settle_waves(one, other, cell.left(bat.wings))
    wings_settle_waves(one, other, cell.right(bat.wings))
  }
}
