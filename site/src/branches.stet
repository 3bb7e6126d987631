// The honeycomb of branches, with its leaves and figs.
import ./comb { Axis, Cell, Side }
import ./layout { Point, center, scatter }

// A cell's wall, which runs between two corners that are given from the cell's middle.
data Wall { axis: Axis, side: Side, from: Point, to: Point }

const corners: List<Point> = [
  Point { x: 0.0, y: -50.0 },
  Point { x: 43.3, y: -25.0 },
  Point { x: 43.3, y: 25.0 },
  Point { x: 0.0, y: 50.0 },
  Point { x: -43.3, y: 25.0 },
  Point { x: -43.3, y: -25.0 },
]

// The walls go clockwise from the top corner.
const walls: List<Wall> = List.filled_by(6, i => Wall {
  axis: [Axis.rising, :level, :falling][i % 3],
  side: if i < 3 { :right } else { :left },
  from: corners[i],
  to: corners[(i + 1) % 6],
})

fn text_of(x: F64, y: F64) -> Text { "{x.to_fixed(1)} {y.to_fixed(1)}" }

// One path for all the walls, each a little crooked. A wall that two cells share is drawn once.
fn branches_path(cells: [Cell]) -> Text {
  var path = ""
  for cell in cells {
    at = center(cell)
    for i, wall in walls {
      if wall.side == :left and cells.has(cell.left(wall.axis)) { continue }
      bend = 1.0 + (scatter(cell, i) - 0.5) * 0.2
      bulge = Point {
        x: (wall.from.x + wall.to.x) / 2.0 * bend,
        y: (wall.from.y + wall.to.y) / 2.0 * bend,
      }

      path.add("M{text_of(at.x + wall.from.x, at.y + wall.from.y)}")
      path.add(
        "Q{text_of(at.x + bulge.x, at.y + bulge.y)} {text_of(at.x + wall.to.x, at.y + wall.to.y)}"
      )
    }
  }

  path
}

data Sprig { transform: Text, has_figs: Bool }

// A sprig grows outward from most of the corners that belong to just one cell.
fn sprigs(cells: [Cell]) -> List<Sprig> {
  var found = List<Sprig>()
  for cell in cells {
    at = center(cell)
    for i, wall in walls {
      is_outer = [wall, walls[(i + 5) % 6]].all(it => not cells.has(cell.beside(it.axis, it.side)))
      if not is_outer or scatter(cell, 10 + i) < 0.15 { continue }
      turn = 60.0 * F64(i) + 50.0 * (scatter(cell, 20 + i) - 0.5)
      size = 0.7 + 0.4 * scatter(cell, 30 + i)
      corner = text_of(at.x + wall.from.x, at.y + wall.from.y)
      found.push(Sprig {
        transform: "translate({corner}) rotate({turn.to_fixed(0)}) scale({size.to_fixed(2)})",
        has_figs: scatter(cell, 40 + i) < 0.35,
      })
    }
  }

  found
}

// The comb hangs by two vines, from the ends of its top row to far above the window.
fn vines_path(cells: [Cell]) -> Text {
  top_row = cells.filter(cell => cells.all(other => cell.r <= other.r))
  left = center(top_row.min_by(cell => cell.q) else return "")
  right = center(top_row.max_by(cell => cell.q) else return "")
  "M{text_of(left.x, left.y - 50.0)}c-10 -60 22 -110 6 -190s10 -300 0 -900"
    + "M{text_of(right.x, right.y - 50.0)}c14 -50 -14 -120 8 -200s-10 -300 0 -900"
}

pub view Branches(cells: [Cell]) {
  live path = branches_path(cells)

  <g class="branches" aria-hidden="true">
    <path class="vines" d={vines_path(cells)}/>
    for i, sprig in sprigs(cells) key i {
      <g transform={sprig.transform}>
        <path class="leaf shaded" d="M0 0C-4 -12 -14 -18 -27 -15C-23 -3 -12 2 0 0Z"/>
        <path class="leaf" d="M0 0C-7 -11 -4 -23 5 -31C12 -20 10 -8 0 0Z"/>
        if sprig.has_figs {
          <circle class="fig" cx="12" cy="-5" r="5"/>
          <circle class="fig" cx="-7" cy="-9" r="4"/>
        } else {
          <path class="leaf shaded" d="M0 0C6 -9 15 -11 24 -7C19 2 9 4 0 0Z"/>
        }
      </g>
    }
    <path class="bark" d={@path}/>
    <path class="bark-light" d={@path}/>
  </g>
}
