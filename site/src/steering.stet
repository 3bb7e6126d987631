// What an arrow key or a drag means on a honeycomb.
import ./comb { Axis, Cell }

pub type Heading = left | right | up | down

// The bat that an arrow key goes to. The cells are in reading order, which Left and Right follow,
// so every bat can be reached.
pub fn step(cells: [Cell], from: Cell, heading: Heading) -> Cell {
  at = cells.find(from) else return from
  next = match heading {
    :left => cells.get(at - 1)
    :right => cells.get(at + 1)
    :up => nearest(cells.filter(cell => cell.r < from.r), from)
    :down => nearest(cells.filter(cell => cell.r > from.r), from)
  }

  next else from
}

// Two bats are usually as near as each other. Alternate rows lean opposite ways, so that a run of
// presses zigzags straight down and doesn't drift.
fn nearest(cells: [Cell], from: Cell) -> Cell? {
  lean = if from.r % 2 == 0 { -1 } else { 1 }
  cells.min_by(cell => {
    across = cell.column() - from.column()
    ((Int(cell.r) - from.r).abs(), across.abs(), lean * across)
  })
}

// A pointer that moves less than this many pixels has made a click.
const shortest_drag = 16.0

// The axis that's nearest to a drag's line, or none if the drag is too short to tell.
pub fn axis_of_drag(across: F64, down: F64) -> Axis? {
  if across.hypot(down) < shortest_drag { return none }

  // The slants are 60° from level, so the boundary is at 30°.
  if down.abs() * (3.0).sqrt() < across.abs() { return :level }
  if across * down < 0.0 { :rising } else { :falling }
}
