// Puts a hint into words. The bats that it mentions get letters, and the one it's about is A.
import ./comb { Axis, Cell }
import ./game { Cross, Sheet }
import ./hints { Deduction, Hint, Slip, starting_notes }
import ./notes {
  Inference, Note, Notes, allows, allows_bat, conclusion, earliest, latest, objection,
}
import ./roost { Roost, wave_limit }

// `crosses` are the axes that the sentences rule out, for the board to show.
pub data Explanation { sentences: List<Text> = [], lettered: List<Cell>, crosses: List<Cross> = [] }

pub fn Explanation.letter_of(self, cell: Cell) -> Text? {
  "{Char(u8('A' + try @lettered.find(cell)))}"
}

// Says where to look, without saying what will be found there.
pub fn nudge(hint: Hint) -> Explanation {
  sentence: Text = match hint {
    :mistake(_, _) => "Something that you’ve marked on bat A isn’t right."
    :next(deduction) if deduction.fact is :wave(_) => "You can work out when bat A leaves."
    :next(_) => "You can work out which way bat A opens its wings."
  }

  Explanation { sentences: [sentence], lettered: [hint.cell()] }
}

pub fn explain(hint: Hint, sheet: Sheet) -> Explanation {
  match hint {
    :mistake(cell, slip) => Explanation { sentences: [describe_slip(slip)], lettered: [cell] }
    :next(deduction) => explain_deduction(deduction, sheet)
  }
}

table describe_slip(slip: Slip) -> Str {
  :wave     => "A doesn’t leave in that wave."
  :limit(_) => "A doesn’t leave within the waves that you’ve noted."
  :wings    => "A’s wings don’t open that way."
  :cross    => "You’ve ruled out the way that A’s wings really open."
}

fn explain_deduction(deduction: Deduction, sheet: Sheet) -> Explanation {
  // Each step is told from notes that are true of the answer. Its wording is only tested.
  claim before Explanation.tell(_, inference, known, learned) {
    every roost: Roost {
      if sheet.is_true_of(roost) {
        allows(known, roost) and allows_bat(learned, roost, inference.cell)
      }
    }
  }

  var story = Explanation { lettered: [deduction.cell] }, notes = starting_notes(sheet)
  for inference in deduction.chain {
    note = conclusion(notes, inference) else panic("a step of the hint shows nothing new")
    story.tell(inference, notes, note)
    notes[inference.cell] = note
  }

  if deduction.fact is :wings(axis) {
    lead = if deduction.chain.is_empty() { "You’ve ruled out the other two ways, so" } else { "So" }
    story.sentences.push("{lead} A’s wings are {axis.name}.")
  }

  story
}

fn Explanation.tell(edit self, inference: Inference, notes: Notes, learned: Note) {
  cell = inference.cell
  sentence = match inference.look {
    :blockers => @about_blockers(cell, notes, learned)
    :waiter(axis, side) => @about_waiter(cell, cell.beside(axis, side), notes, learned)
    :room(axis) => @about_room(cell, axis, notes)
  }

  @sentences.push(sentence)
  if inference.look is :room(axis) { @crosses.push(Cross { cell, axis }) }
}

fn Explanation.name(edit self, cell: Cell) -> Text {
  if not @lettered.has(cell) { @lettered.push(cell) }
  @letter_of(cell) else panic("the bat has just been given a letter")
}

fn Explanation.about_blockers(edit self, cell: Cell, notes: Notes, learned: Note) -> Text {
  bat = @name(cell)
  [axis] = learned.axes
    else return "Every way that {bat} could open is {bounds(notes[cell], learned)}, so it leaves {when(learned)}."

  blockers = cell.span(axis).filter(other => notes.has(other))
  if blockers.is_empty() {
    return "Nothing blocks {bat}’s wings, so it leaves in wave 1."
  }

  names = blockers.map(other => @name(other)).join(" and ")
  "{bat} waits for {names}, so it leaves {when(learned)}."
}

// What a bat's neighbors have just shown about when it has room.
fn bounds(known: Note, learned: Note) -> Text {
  var parts = List<Text>()
  if learned.earliest > known.earliest {
    parts.push("still blocked in wave {learned.earliest - 1}")
  }

  if learned.latest < known.latest { parts.push("clear by wave {learned.latest}") }
  parts.join(" and ")
}

fn Explanation.about_waiter(
  edit self,
  cell: Cell,
  waiter: Cell,
  notes: Notes,
  learned: Note,
) -> Text {
  (bat, other) = (@name(cell), @name(waiter))
  (its_wave, our_wave) = (when(notes[waiter]), when(learned))
  if learned.earliest > earliest(notes, cell) {
    "{other} leaves {its_wave}, and only {bat} can hold it up that long. So {bat} leaves {our_wave}."
  } else {
    "{other} waits for {bat} and leaves {its_wave}, so {bat} leaves {our_wave}."
  }
}

fn Explanation.about_room(edit self, cell: Cell, axis: Axis, notes: Notes) -> Text {
  bat = @name(cell)
  reason: Text = match objection(notes, cell, axis) else panic("nothing rules this axis out") {
    :deadlock(other) => "it and {@name(other)} would wait for each other"
    :stays_too_long(other) => "{@name(other)} is in the way, and doesn’t leave before it"
    :clear_too_soon => {
      gone_by = 1 + max(latest(notes, cell.left(axis)), latest(notes, cell.right(axis)))
      "it would be gone by wave {gone_by}, but it leaves {when(notes[cell])}"
    }
  }

  "{bat}’s wings can’t be {axis.name}: {reason}."
}

fn when(note: Note) -> Text {
  if note.earliest == note.latest { return "in wave {note.earliest}" }
  if note.latest == wave_limit { return "in wave {note.earliest} or later" }
  if note.earliest == 1 { return "by wave {note.latest}" }
  "in one of waves {note.earliest} to {note.latest}"
}
