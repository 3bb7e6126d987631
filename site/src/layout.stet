// Where the cells go in the picture. Its y points down, as on the screen.
import ./comb { Axis, Cell, Side }
import ./marks { Marks }

// From the middle of a cell to its corners, and to its sides.
const to_corner = 50.0
const to_side = 43.3

pub data Point { x: F64, y: F64 }

pub data Frame { left: F64, top: F64, width: F64, height: F64 }

pub fn center(cell: Cell) -> Point {
  Point { x: to_side * F64(column(cell)), y: 1.5 * to_corner * F64(cell.r) }
}

// Columns are half a cell wide, since each row is shifted by that much.
fn column(cell: Cell) -> Int { 2 * Int(cell.q) + cell.r }

// The SVG transform that moves a drawing from the origin to this cell.
pub fn place(cell: Cell) -> Text {
  at = center(cell)
  "translate({at.x.to_fixed(1)} {at.y.to_fixed(1)})"
}

pub const hexagon = "M0 -50 43.3 -25 43.3 25 0 50 -43.3 25 -43.3 -25Z"

fn neighbors(cell: Cell) -> List<Cell> { Axis.all.flat_map(axis => cell.span(axis)) }

// The empty cells that are drawn as part of the comb, because bats hang on most sides of them.
pub fn gaps(marks: Marks) -> List<Cell> {
  var found = Set<Cell>()
  for cell, _ in marks {
    for other in neighbors(cell) {
      if not marks.has(other) and neighbors(other).count(it => marks.has(it)) >= 4 {
        found.add(other)
      }
    }
  }

  found.keys()
}

// The part of the picture that holds these cells, with a margin for the leaves.
pub fn frame_around(cells: [Cell]) -> Frame {
  xs = cells.map(cell => column(cell))
  ys = cells.map(cell => Int(cell.r))
  (left, right) = (F64(xs.min() else 0) * to_side - 66.0, F64(xs.max() else 0) * to_side + 66.0)
  (top, bottom) = (F64(ys.min() else 0) * 75.0 - 76.0, F64(ys.max() else 0) * 75.0 + 76.0)
  Frame { left, top, width: right - left, height: bottom - top }
}

// A number from 0 to 1 that looks random, but is always the same for this cell and purpose.
pub fn scatter(cell: Cell, purpose: Int) -> F64 {
  noise = (F64(cell.q) * 12.9898 + F64(cell.r) * 78.233 + F64(purpose) * 37.719).sin() * 43758.5453
  noise - noise.floor()
}
