import random
import ./comb { cells_within }
import ./slow_model { waves_by_watching }

test "a grown roost empties in just the order that its numbers say" (seed: u32) {
  var rng = random.new(seed)
  roost = grow_roost(cells_within(3), 7, edit rng)
  watched = waves_by_watching(Map.of(roost.bats.keys(), cell => (cell, roost.bats[cell].wings)))
  expect watched.size == roost.bats.size
  for cell, bat in roost.bats { expect watched[cell] == bat.wave }
}

test "a grown roost is crowded, stays in its comb and is gone by the last wave" (seed: u32) {
  var rng = random.new(seed)
  roost = grow_roost(cells_within(3), 6, edit rng)
  expect roost.bats.size >= 24
  expect roost.bats.all((cell, bat) => cell.ring() <= 3 and bat.wave <= 6)
}
