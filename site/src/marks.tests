// Most claims are put in terms of `fits` and `are_complete`, so a slip there could make them empty.
import ./sketch { read_sketch }

// The roost is `1/  2-`.
fn fits_pair(sketch: Str) -> Bool {
  var roost = Roost()
  expect roost.hang(Cell { q: 0, r: 0 }, :rising) and roost.hang(Cell { q: 1, r: 0 }, :level)
  fits(roost, read_sketch(sketch))
}

test fits_pair {
  "1/  2-"     => true
  "?/  2?"     => true
  "??  ??"     => true
  "1/  3-"     => false
  "1/  1-"     => false
  "?-  ??"     => false
  "1/"         => false
  "1/  2-  ??" => false
}

test "marks are complete when every bat has both facts" {
  expect are_complete(read_sketch("1/  2-"))
  expect not are_complete(read_sketch(each("1/  2?", "?/  2-")))
}
