expect [0, 1, 2, 3, 4].map(radius => cells_within(i8(radius)).size) == [1, 7, 19, 37, 61]

test "the three spans of a cell are its six neighbors, in opposite pairs" {
  middle = Cell { q: 0, r: 0 }
  spanned = Axis.all.flat_map(axis => middle.span(axis))
  expect spanned.sorted_by(cell => (cell.r, cell.q))
    == cells_within(1).filter(cell => cell != middle)
  for axis in Axis.all {
    (left, right) = (middle.left(axis), middle.right(axis))
    expect left.q == -right.q and left.r == -right.r
  }
}
