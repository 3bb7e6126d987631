// The honeycomb that the bats hang in. Its cells are hexagons with a corner at the top.
import json { Json }

// These are axial coordinates: q counts along a row, and r counts rows downward from the middle.
pub data Cell { q: i8, r: i8 }
pub Cell is Json

// The three lines that wings can open along, as each looks from left to right.
pub table Axis | q: i8 | r: i8 {
  level        | 1     | 0
  rising       | 1     | -1
  falling      | 0     | 1
}

pub Axis is Json

pub type Side = left | right

// Coordinates wrap so that every cell has six neighbors, which spares each proof a case. No comb
// comes near the seam.
pub fn Cell.left(self, axis: Axis) -> Cell { Cell { q: @q -% axis.q, r: @r -% axis.r } }

pub fn Cell.right(self, axis: Axis) -> Cell { Cell { q: @q +% axis.q, r: @r +% axis.r } }

pub fn Cell.beside(self, axis: Axis, side: Side) -> Cell {
  if side == :left { @left(axis) } else { @right(axis) }
}

// The two cells that a bat here has to find empty before it can open its wings along this axis.
pub fn Cell.span(self, axis: Axis) -> List<Cell> { [@left(axis), @right(axis)] }

// How far across this cell is, in half cells, since each row is shifted by that much.
pub fn Cell.column(self) -> Int { 2 * Int(@q) + @r }

// How many steps this cell is from the middle of the comb.
pub fn Cell.ring(self) -> Int { max(max(Int(@q).abs(), Int(@r).abs()), (Int(@q) + @r).abs()) }

pub type Radius = i8 where it >= 0

// The cells of a six-sided comb, in reading order.
pub fn cells_within(radius: Radius) -> List<Cell> {
  claim result.has(Cell { q: 0, r: 0 })

  var cells = List<Cell>()
  for r in -radius..=radius {
    for q in -radius..=radius {
      cell = Cell { q, r }
      if cell.ring() <= radius { cells.push(cell) }
    }
  }

  cells
}
