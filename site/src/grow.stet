// Grows a random roost from the outside in, so that it's as crowded as it can be and still empty.
import random { Rng }
import ./comb { Axis, Cell }
import ./roost { Roost, Wave }

data Placement { cell: Cell, wings: Axis }

// Hangs bats one at a time until there's no room for another that would leave by the last wave.
pub fn grow_roost(cells: [Cell], last_wave: Wave, edit rng: Rng) -> Roost {
  claim every _, bat in result.bats { bat.wave <= last_wave }
  claim cells.is_empty() or not result.bats.is_empty()

  var roost = Roost(), vacant = Set.of(cells)
  while best_placement(roost, vacant, last_wave, edit rng) is some(placement) {
    invariant every cell in vacant { roost.has_room_at(cell) }
    invariant every _, bat in roost.bats { bat.wave <= last_wave }
    invariant cells.is_empty() or not vacant.is_empty() or not roost.bats.is_empty()
    decreases vacant.size

    if not roost.hang(placement.cell, placement.wings) { panic("a vacant cell had no room") }
    vacant.swap_remove(placement.cell)

    // A cell that's empty when wings are aimed at it has to stay empty, or the bat would be late.
    vacant.swap_remove(placement.cell.left(placement.wings))
    vacant.swap_remove(placement.cell.right(placement.wings))
  }

  roost
}

fn best_placement(roost: Roost, vacant: Set<Cell>, last_wave: Int, edit rng: Rng) -> Placement? {
  claim if result is some(placement) {
    vacant.has(placement.cell) and roost.wave_along(placement.cell, placement.wings) <= last_wave
  }

  // It gives up only when no bat could be hung anywhere.
  claim result is not none or every cell in vacant { is_too_late(roost, cell, last_wave) }

  var best: Placement? = none, best_appeal = Int.min_value()
  for cell in vacant {
    invariant best is not none or best_appeal == Int.min_value()
    invariant best is not none
      or every done in vacant { _rest.has(done) or is_too_late(roost, done, last_wave) }

    spec before = best
    for i, wings in Axis.all {
      invariant best is not none or best_appeal == Int.min_value()
      invariant best is not none
        or every done in Axis.all[..i] { roost.wave_along(cell, done) > last_wave }
      invariant best is not none or before is none

      if roost.wave_along(cell, wings) > last_wave { continue }
      placement = Placement { cell, wings }
      chance_appeal = appeal(placement, roost, vacant) + rng.below(10)
      if chance_appeal > best_appeal {
        best = placement
        best_appeal = chance_appeal
      }
    }
  }

  best
}

spec fn is_too_late(roost: Roost, cell: Cell, last_wave: Int) -> Bool {
  every wings: Axis { roost.wave_along(cell, wings) > last_wave }
}

// The best placement leaves no gaps, and waits for another bat, which makes for long chains.
fn appeal(placement: Placement, roost: Roost, vacant: Set<Cell>) -> Int {
  gaps = placement.cell.span(placement.wings).count(cell => vacant.has(cell))
  is_blocked = roost.wave_along(placement.cell, placement.wings) > 1
  (if is_blocked { 6 } else { 0 }) - 16 * gaps
}
