import random
import ./comb { cells_within }
import ./grow { grow_roost }
import ./slow_model { waves_by_watching }

fn at(q: i8, r: i8) -> Cell { Cell { q, r } }

test "a bat leaves one wave after the later of its two blockers" {
  var roost = Roost()
  expect roost.hang(at(0, 0), :rising)
  expect roost.hang(at(1, 0), :falling)
  expect roost.hang(at(3, 0), :rising)
  expect roost.hang(at(-1, 0), :level)
  expect roost.hang(at(-3, 0), :falling)
  expect roost.hang(at(-2, 1), :rising)
  expect roost.hang(at(-3, 1), :level) == false
  expect roost.hang(at(2, 0), :level)
  expect roost.bats.values().map(bat => bat.wave) == [1, 1, 1, 2, 1, 3, 2]
  expect roost.wave_count() == 3
}

test "no bat is hung on another, or where another's wings will open" {
  var roost = Roost()
  expect roost.hang(at(0, 0), :level)
  expect not roost.hang(at(0, 0), :rising)
  expect not roost.hang(at(1, 0), :rising)
  expect not roost.hang(at(-1, 0), :level)
  expect roost.bats.size == 1
}

test "wings are hidden when another axis gives the same wave" {
  var roost = Roost()
  expect roost.hang(at(0, 0), :rising)
  expect roost.hang(at(1, 0), :level)

  // The first bat would be just as free the falling way. The second waits only if it's level.
  expect roost.hides_wings(at(0, 0))
  expect not roost.hides_wings(at(1, 0))
}

test "wings are hidden just when turning the bat leaves the whole evening as it was" (seed: u32) {
  set_time_limit(120s)
  var rng = random.new(seed)
  roost = grow_roost(cells_within(2), 6, edit rng)
  wings = Map.of(roost.bats.keys(), cell => (cell, roost.bats[cell].wings))
  evening = waves_by_watching(wings)
  for cell, bat in roost.bats {
    can_turn_unseen = Axis.all.any(axis => {
      var turned = copy wings
      turned[cell] = axis
      axis != bat.wings and waves_by_watching(turned) == evening
    })

    expect roost.hides_wings(cell) == can_turn_unseen
  }
}

expect Roost().wave_count() == 0
