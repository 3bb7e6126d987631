// Where the cells go in the picture. Its y points down, as on the screen.
import ./comb { Axis, Cell }
import ./marks { Marks }

// From the middle of a cell to its corners, and to its sides.
const to_corner = 50.0
const to_side = 43.3

pub data Point { x: F64, y: F64 }

pub data Frame { left: F64, top: F64, width: F64, height: F64 }

pub fn Frame.view_box(self) -> Text { "{@left} {@top} {@width} {@height}" }

pub fn center(cell: Cell) -> Point {
  Point { x: to_side * F64(cell.column()), y: 1.5 * to_corner * F64(cell.r) }
}

// The SVG transform that moves a drawing from the origin to this cell.
pub fn place(cell: Cell) -> Text {
  at = center(cell)
  "translate({at.x.to_fixed(1)} {at.y.to_fixed(1)})"
}

pub const hexagon = "M0 -50 43.3 -25 43.3 25 0 50 -43.3 25 -43.3 -25Z"

fn neighbors(cell: Cell) -> List<Cell> { Axis.all.flat_map(axis => cell.span(axis)) }

// The empty cells that are drawn as part of the comb, because bats hang on most sides of them.
pub fn gaps(marks: Marks) -> List<Cell> {
  var found = Set<Cell>()
  for cell, _ in marks {
    for other in neighbors(cell) {
      if not marks.has(other) and neighbors(other).count(it => marks.has(it)) >= 4 {
        found.add(other)
      }
    }
  }

  found.keys()
}

// The part of the picture that holds these cells, with a margin for the leaves.
pub fn frame_around(cells: [Cell]) -> Frame {
  var low = Point { x: 1e9, y: 1e9 }, high = Point { x: -1e9, y: -1e9 }
  for cell in cells {
    at = center(cell)
    low = Point { x: min(low.x, at.x - to_side - 14.0), y: min(low.y, at.y - to_corner - 28.0) }
    high = Point { x: max(high.x, at.x + to_side + 14.0), y: max(high.y, at.y + to_corner + 28.0) }
  }

  Frame { left: low.x, top: low.y, width: high.x - low.x, height: high.y - low.y }
}

// A number from 0 to 1 that looks random, but is always the same for this cell and purpose.
pub fn scatter(cell: Cell, purpose: Int) -> F64 {
  noise = (F64(cell.q) * 12.9898 + F64(cell.r) * 78.233 + F64(purpose) * 37.719).sin() * 43758.5453
  noise - noise.floor()
}
