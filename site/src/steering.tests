import ./comb { cells_within }

test axis_of_drag {
  5.0, -9.0    => none
  30.0, 0.0    => :level
  -30.0, 17.0  => :level
  -30.0, 18.0  => :rising
  10.0, -30.0  => :rising
  10.0, 30.0   => :falling
  -20.0, -20.0 => :falling
}

test "Down keeps to a column, and Up comes back the same way" {
  cells = cells_within(2)
  var path: List<Cell> = [Cell { q: 1, r: -2 }]
  for i in 0..4 { path.push(step(cells, path[i], :down)) }
  expect path.map(cell => (Int(cell.r), cell.column()))
    == [(-2, 0), (-1, 1), (0, 0), (1, 1), (2, 0)]
  for i in 0..4 { expect step(cells, path[i + 1], :up) == path[i] }
}

test "the arrows stop at the ends, and Right goes on to the next row" {
  cells = cells_within(1)
  expect step(cells, cells[0], :left) == cells[0] and step(cells, cells[0], :up) == cells[0]
  expect step(cells, cells[6], :right) == cells[6] and step(cells, cells[6], :down) == cells[6]
  expect step(cells, cells[1], :right) == Cell { q: -1, r: 0 }
}
