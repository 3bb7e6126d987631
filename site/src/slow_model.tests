// Slow, plain versions of the rules for tests to compare with. They use none of the real ones.
import ./comb { Axis, Cell }

// The steps on the screen, in half cells across and rows down, to the two ends of a pair of wings.
table wing_tips(axis: Axis) -> [(Int, Int); 2] {
  :level   => [(-2, 0), (2, 0)]
  :rising  => [(-1, 1), (1, -1)]
  :falling => [(-1, -1), (1, 1)]
}

pub fn blocks(blocker: Cell, cell: Cell, wings: Axis) -> Bool {
  down = Int(blocker.r) - cell.r
  across = 2 * (Int(blocker.q) - cell.q) + down
  wing_tips(wings).has((across, down))
}

// Plays out the evening as the brief tells it. Bats that are deadlocked get no wave.
pub fn waves_by_watching(wings: Map<Cell, Axis>) -> Map<Cell, Int> {
  var waves = Map<Cell, Int>()
  for wave in 1..=wings.size {
    hanging = wings.keys().filter(cell => not waves.has(cell))
    for cell in hanging {
      if not hanging.any(other => blocks(other, cell, wings[cell])) { waves[cell] = wave }
    }
  }

  waves
}
