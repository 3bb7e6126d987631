import random
import ./comb { cells_within }

// Plays out the evening as the brief tells it, without looking at any bat's number.
fn waves_by_watching(roost: Roost) -> Map<Cell, Int> {
  var waves = Map<Cell, Int>()
  for wave in 1..=roost.bats.size {
    hanging = roost.bats.keys().filter(cell => not waves.has(cell))
    for cell in hanging {
      if cell.span(roost.bats[cell].wings).all(other => not hanging.has(other)) {
        waves[cell] = wave
      }
    }
  }

  waves
}

test "a grown roost empties in just the order that its numbers say" (seed: u32) {
  var rng = random.new(seed)
  roost = grow_roost(cells_within(3), 7, edit rng)
  watched = waves_by_watching(roost)
  expect watched.size == roost.bats.size
  for cell, bat in roost.bats { expect watched[cell] == bat.wave }
}

test "a grown roost is crowded, stays in its comb and is gone by the last wave" (seed: u32) {
  var rng = random.new(seed)
  roost = grow_roost(cells_within(3), 6, edit rng)
  expect roost.bats.size >= 24
  expect roost.bats.all((cell, bat) => cell.ring() <= 3 and bat.wave <= 6)
}
