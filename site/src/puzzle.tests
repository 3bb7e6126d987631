import ./comb { Cell }
import ./roost { Bat }
import ./sketch { read_sketch }

test "clues that settle every bat make a puzzle" {
  puzzle = Puzzle.of(read_sketch("?/  2?")) else panic("it should be a puzzle")
  expect puzzle.answer.bats.size == 2
  expect puzzle.answer.bats[Cell { q: 0, r: 0 }] == Bat { wave: 1, wings: :rising }
  expect puzzle.answer.bats[Cell { q: 1, r: 0 }] == Bat { wave: 2, wings: :level }
}

test "clues with several answers are refused" { expect Puzzle.of(read_sketch("?/  ??")) is none }

test "wings that the order can't reveal have to be given" {
  expect Puzzle.of(read_sketch("1?  2?")) is none
}

test "a deadlock is refused" { expect Puzzle.of(read_sketch("?-  ?-")) is none }

test "clues that break the rule are refused" {
  expect Puzzle.of(read_sketch("1/  3-")) is none
  expect Puzzle.of(read_sketch("2/")) is none
}
