// Reads a roost that's drawn in text, for the lessons and the tests. Each bat is two characters,
// its wave and its wings, with a question mark for either if it isn't shown. Cells are four columns
// apart, and each row is shifted by two, as in the comb:
//
//     1/  ??
//       ?-  ..  2\
//
// The first two columns of the first row are the cell (0, 0).
import ./comb { Axis, Cell }
import ./marks { Mark, Marks }
import ./roost { Wave }

pub fn read_sketch(sketch: Str) -> Marks {
  var marks = Marks()
  for r, line in sketch.lines() {
    for column in r % 2 * 2..line.size by 4 {
      if line[column] is ' ' | '.' { continue }
      cell = Cell { q: i8((column / 2 - r) / 2), r: i8(r) }
      marks[cell] = Mark { wave: read_wave(line[column]), wings: read_wings(line[column + 1]) }
    }
  }

  marks
}

fn read_wave(symbol: u8) -> Wave? { Wave.of(try symbol.to_digit(10)) }

table read_wings(symbol: u8) -> Axis? {
  '-'  => :level
  '/'  => :rising
  '\\' => :falling
  else => none
}

test "a sketch's rows are shifted as the comb's are" {
  marks = read_sketch("""
    1/  ??
      ?-  ..  2\\
    3?
    """)
  expect marks.keys().map(cell => (cell.q, cell.r)) == [(0, 0), (1, 0), (0, 1), (2, 1), (-1, 2)]
  expect marks.values() == [
    Mark { wave: 1, wings: :rising },
    Mark {},
    Mark { wings: :level },
    Mark { wave: 2, wings: :falling },
    Mark { wave: 3 },
  ]
}
