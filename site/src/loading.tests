import json
import ./helpers { free, pair, waiting }
import ./sketch { read_sketch }

test "a saved sheet can't change the clues or add bats" {
  crosses = [Cross { cell: free, axis: :rising }]
  game = pair(saved: Sheet { marks: read_sketch("3-  4-  5-"), crosses })
  expect game.sheet == Sheet { marks: read_sketch("3/  2-") }
}

test "a saved sheet can't have wings that are both chosen and crossed out" {
  crosses = [Cross { cell: waiting, axis: :level }, Cross { cell: waiting, axis: :rising }]
  game = pair(saved: Sheet { marks: read_sketch("?/  2-"), crosses })
  expect game.mark(waiting).wings == :level and game.crossed_axes(waiting) == [:rising]
}

test "a game comes back from its saved sheet" (moves: List<(Bool, Move)>) {
  var game = pair()
  for (is_free, move) in moves {
    game.play(if is_free { free } else { waiting }, move)
  }

  expect pair(saved: json.decode<Sheet>(json.encode(game.sheet))).sheet == game.sheet
}

test "a saved note is dropped unless some moves would have written it" {
  var playable = List<Note>()
  for lower in 1..=4 {
    for upper in 0..=4 {
      var game = lesson()
      game.play(noted, :set_limit(:lower, Wave(lower)))
      game.play(noted, :set_limit(:upper, Wave.of(upper)))
      playable.append(game.sheet.notes.values())
    }
  }

  lower = each(-1, 0, 1, 2, 3, 4, 5, 100)
  note = Note { lower, upper: each(none, some(0), 1, 2, 3, 4, 5, 100) }
  opened = lesson(saved: Sheet { notes: Map.of_pairs([(noted, note)]) })
  expect opened.sheet.notes.get(noted) == if playable.has(note) { note } else { none }
}

test "a saved note is dropped from an empty cell, and from a bat with a number" {
  notes = Map.of([free, waiting, Cell { q: 5, r: 5 }], cell => (cell, Note { upper: 2 }))
  expect pair(saved: Sheet { notes }).sheet.notes.keys() == [free]
  marks = read_sketch("1/  2?")
  expect pair(saved: Sheet { marks, notes }).sheet == Sheet { marks }
}
