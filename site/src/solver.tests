import ./sketch { read_sketch }

test "waves are counted on from the bat that's free" {
  solved = solve(read_sketch("?/  ?-  ..  ?-  ?/  ?-"))
  expect solved == read_sketch("1/  2-  ..  2-  1/  2-")
}

test "a late wave is traced back through the bats that it waits for" {
  solved = solve(read_sketch("""
    ??
      ??  3?
    """))
  expect solved == read_sketch("""
    1?
      2\\  3-
    """)
}

test "what the clues leave open stays blank" {
  expect solve(read_sketch("??  2-  ??")) == read_sketch("1?  2-  1?")
  expect solve(read_sketch("??  ??")) == read_sketch("??  ??")
}
