// Finds the easiest thing that the player could work out next.
import ./comb { Axis, Cell }
import ./game { Game, Move }
import ./inferences { Inference, Knowledge, Time, allows, infer, knowledge_from }
import ./marks { Fact, Marks, fits }
import ./notes { Bound, leaves_within }
import ./roost { Roost, wave_limit }
import ./sheet { Cross, Sheet }
import ./solver { think_once }

// A fact about one bat, and the inferences that lead to it from what's written. There are none if
// two crosses have left its wings one way.
pub data Deduction { cell: Cell, fact: Fact, chain: List<Inference> }

pub type Slip = wave | limit(Bound) | wings | cross(Axis)

pub type Hint = mistake(cell: Cell, slip: Slip) | next(Deduction)

pub fn Hint.cell(self) -> Cell {
  match self {
    :mistake(cell, _) => cell
    :next(deduction) => deduction.cell
  }
}

// What Fill it in or Take it off does to the hint's bat.
pub fn move_for(hint: Hint) -> Move {
  match hint {
    :next(deduction) => match deduction.fact {
      :wave(wave) => :set_wave(wave)
      :wings(axis) => :set_wings(axis)
    }
    :mistake(_, :wave) => :set_wave(none)
    :mistake(_, :limit(bound)) => :set_limit(bound, none)
    :mistake(_, :wings) => :set_wings(none)
    :mistake(_, :cross(axis)) => :toggle_cross(axis)
  }
}

// Reasoning from a wrong mark would lead further astray, so a mistake is pointed out first.
pub fn hint_for(game: Game) -> Hint? {
  // A hint never gives a wrong fact, and never calls a right mark wrong.
  claim if result is some(:next(it)) { is_true(it.fact, game.puzzle.answer, it.cell) }
  claim if result is some(:mistake(cell, slip)) { is_wrong(game, cell, slip) }

  // It's about a mistake just when a number, a note, wings or a cross is wrong, so nothing new is
  // built on anything wrong.
  claim game.sheet.is_true_of(game.puzzle.answer) == (result is not some(:mistake(_, _)))

  // It never gives a fact that's already written.
  claim if result is some(:next(it)) { is_missing(it.fact, game.sheet.marks, it.cell) }

  if find_mistake(game) is some((cell, slip)) { return :mistake(cell, slip) }
  :next(try easiest_deduction(game.sheet))
}

spec fn is_true(fact: Fact, roost: Roost, cell: Cell) -> Bool {
  roost.bats.get(cell) is some(bat) and (fact == :wave(bat.wave) or fact == :wings(bat.wings))
}

spec fn is_missing(fact: Fact, marks: Marks, cell: Cell) -> Bool {
  mark = marks.get(cell) else return false
  if fact is :wave(_) { mark.wave is none } else { mark.wings is none }
}

spec fn is_wrong(game: Game, cell: Cell, slip: Slip) -> Bool {
  answer = game.puzzle.answer
  match slip {
    :wave => game.mark(cell).wave is some(wave) and not is_true(:wave(wave), answer, cell)
    :limit(:lower) => answer.bats.has(cell) and game.note(cell).lower > answer.wave_at(cell)
    :limit(:upper) => game.note(cell).upper is some(upper) and upper < answer.wave_at(cell)
    :wings => game.mark(cell).wings is some(axis) and not is_true(:wings(axis), answer, cell)
    :cross(axis) => {
      game.sheet.crosses.has(Cross { cell, axis }) and is_true(:wings(axis), answer, cell)
    }
  }
}

fn find_mistake(game: Game) -> (Cell, Slip)? {
  claim if result is some((cell, slip)) { is_wrong(game, cell, slip) }
  claim if result is none { fits(game.puzzle.answer, game.sheet.marks) }
  claim if result is none { leaves_within(game.puzzle.answer, game.sheet.notes) }
  claim every cell: Cell, axis: Axis {
    result is not none or not is_wrong(game, cell, :cross(axis))
  }

  for cell, bat in game.puzzle.answer.bats {
    (mark, note) = (game.mark(cell), game.note(cell))
    if mark.wave is some(wave) and wave != bat.wave { return (cell, :wave) }
    if note.lower > bat.wave { return (cell, :limit(:lower)) }
    if note.upper is some(upper) and upper < bat.wave { return (cell, :limit(:upper)) }
    if mark.wings is some(wings) and wings != bat.wings { return (cell, :wings) }
    if game.sheet.crosses.has(Cross { cell, axis: bat.wings }) { return (cell, :cross(bat.wings)) }
  }

  none
}

// All that the player has written, for a hint to start from.
pub fn starting_knowledge(sheet: Sheet) -> Knowledge {
  claim every roost: Roost {
    if sheet.is_true_of(roost) { allows(result, roost) }
  }

  var known = knowledge_from(sheet.marks)
  for cell, note in sheet.notes {
    known[cell].earliest = Time(note.lower)
    known[cell].latest = Time(note.upper else wave_limit)
  }

  for cross in sheet.crosses { known[cross.cell].axes.retain(axis => axis != cross.axis) }
  known
}

fn easiest_deduction(sheet: Sheet) -> Deduction? {
  claim every roost: Roost {
    if sheet.is_true_of(roost) and result is some(it) { is_true(it.fact, roost, it.cell) }
  }

  claim if result is some(it) { is_missing(it.fact, sheet.marks, it.cell) }

  (cell, chain) = try shortest_chain(sheet)
  Deduction { cell, fact: try fact_after(sheet, chain, cell), chain }
}

// Thinks until something new is known, and then picks the bat that takes the least explaining. That
// can take more rounds than the setter allowed, since the player's own facts change what a round
// does.
fn shortest_chain(sheet: Sheet) -> (Cell, List<Inference>)? {
  var known = starting_knowledge(sheet), thoughts = List<Inference>()
  loop {
    cells = sheet.marks.keys().filter(cell => known[cell].mark() != sheet.marks[cell])
    chains = cells.map(cell => (cell, essentials(sheet, thoughts, cell)))
    if not chains.is_empty() { return chains.min_by(((_, chain)) => chain.size) }
    round = think_once(edit known)
    if round.is_empty() { return none }
    thoughts.append(round)
  }
}

// Leaves out each inference that this bat's new fact doesn't depend on.
fn essentials(sheet: Sheet, thoughts: [Inference], cell: Cell) -> List<Inference> {
  var chain: List<Inference> = thoughts
  for i in reverse 0..thoughts.size {
    dropped = chain.remove(i)
    if fact_after(sheet, chain, cell) is none { chain.insert(i, dropped) }
  }

  chain
}

// What these inferences show about a bat that isn't written on it yet.
fn fact_after(sheet: Sheet, chain: [Inference], cell: Cell) -> Fact? {
  claim every roost: Roost {
    if sheet.is_true_of(roost) and result is some(fact) { is_true(fact, roost, cell) }
  }

  claim if result is some(fact) { is_missing(fact, sheet.marks, cell) }

  var known = starting_knowledge(sheet)
  for inference in chain { infer(edit known, inference) }
  (written, found) = (try sheet.marks.get(cell), (try known.get(cell)).mark())
  if written.wave is none and found.wave is some(wave) { return :wave(wave) }
  if written.wings is none and found.wings is some(axis) { return :wings(axis) }
  none
}
