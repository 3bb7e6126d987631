// Puts a hint into words. The bats that it mentions get letters, and the one it's about is A.
import ./comb { Axis, Cell }
import ./hints { Deduction, Hint, Slip, starting_knowledge }
import ./inferences {
  Inference, Knowledge, Options, allows, allows_bat, conclusion, earliest, latest, objection,
}
import ./roost { Roost, wave_limit }
import ./sheet { Cross, Sheet }

// `crosses` are the axes that the sentences rule out, for the board to show.
pub data Explanation { sentences: List<Text> = [], lettered: List<Cell>, crosses: List<Cross> = [] }

pub fn Explanation.letter_of(self, cell: Cell) -> Text? {
  "{Char(u8('A' + try @lettered.find(cell)))}"
}

// Says where to look, without saying what will be found there.
pub fn nudge(hint: Hint) -> Explanation {
  sentence: Text = match hint {
    :mistake(_, _) => "Something that you’ve marked on bat A isn’t right."
    :next(deduction) if deduction.fact is :wave(_) => "You can work out when bat A leaves."
    :next(_) => "You can work out which way bat A opens its wings."
  }

  Explanation { sentences: [sentence], lettered: [hint.cell()] }
}

pub fn explain(hint: Hint, sheet: Sheet) -> Explanation {
  match hint {
    :mistake(cell, slip) => Explanation { sentences: [describe_slip(slip)], lettered: [cell] }
    :next(deduction) => explain_deduction(deduction, sheet)
  }
}

table describe_slip(slip: Slip) -> Str {
  :wave     => "A doesn’t leave in that wave."
  :limit(_) => "A doesn’t leave within the waves that you’ve noted."
  :wings    => "A’s wings don’t open that way."
  :cross(_) => "You’ve ruled out the way that A’s wings really open."
}

fn explain_deduction(deduction: Deduction, sheet: Sheet) -> Explanation {
  // Each step is told from knowledge that's true of the answer. Its wording is only tested.
  claim before Explanation.tell(_, inference, told_from, learned) {
    every roost: Roost {
      if sheet.is_true_of(roost) {
        allows(told_from, roost) and allows_bat(learned, roost, inference.cell)
      }
    }
  }

  var story = Explanation { lettered: [deduction.cell] }, known = starting_knowledge(sheet)
  for inference in deduction.chain {
    options = conclusion(known, inference) else panic("a step of the hint shows nothing new")
    story.tell(inference, known, options)
    known[inference.cell] = options
  }

  if deduction.fact is :wings(axis) {
    lead = if deduction.chain.is_empty() { "You’ve ruled out the other two ways, so" } else { "So" }
    story.sentences.push("{lead} A’s wings are {axis.name}.")
  }

  story
}

fn Explanation.tell(edit self, inference: Inference, known: Knowledge, learned: Options) {
  cell = inference.cell
  sentence = match inference.look {
    :blockers => @about_blockers(cell, known, learned)
    :waiter(axis, side) => @about_waiter(cell, cell.beside(axis, side), known, learned)
    :room(axis) => @about_room(cell, axis, known)
  }

  @sentences.push(sentence)
  if inference.look is :room(axis) { @crosses.push(Cross { cell, axis }) }
}

fn Explanation.name(edit self, cell: Cell) -> Text {
  if not @lettered.has(cell) { @lettered.push(cell) }
  @letter_of(cell) else panic("the bat has just been given a letter")
}

fn Explanation.about_blockers(edit self, cell: Cell, known: Knowledge, learned: Options) -> Text {
  bat = @name(cell)
  [axis] = learned.axes
    else return "Every way that {bat} could open is {bounds(known[cell], learned)}, so it leaves {when(learned)}."

  blockers = cell.span(axis).filter(other => known.has(other))
  if blockers.is_empty() {
    return "Nothing blocks {bat}’s wings, so it leaves in wave 1."
  }

  names = blockers.map(other => @name(other)).join(" and ")
  "{bat} waits for {names}, so it leaves {when(learned)}."
}

// What a bat's neighbors have just shown about when it has room.
fn bounds(before: Options, learned: Options) -> Text {
  var parts = List<Text>()
  if learned.earliest > before.earliest {
    parts.push("still blocked in wave {learned.earliest - 1}")
  }

  if learned.latest < before.latest { parts.push("clear by wave {learned.latest}") }
  parts.join(" and ")
}

fn Explanation.about_waiter(
  edit self,
  cell: Cell,
  waiter: Cell,
  known: Knowledge,
  learned: Options,
) -> Text {
  (bat, other) = (@name(cell), @name(waiter))
  (its_wave, our_wave) = (when(known[waiter]), when(learned))
  if learned.earliest > earliest(known, cell) {
    "{other} leaves {its_wave}, and only {bat} can hold it up that long. So {bat} leaves {our_wave}."
  } else {
    "{other} waits for {bat} and leaves {its_wave}, so {bat} leaves {our_wave}."
  }
}

fn Explanation.about_room(edit self, cell: Cell, axis: Axis, known: Knowledge) -> Text {
  bat = @name(cell)
  reason: Text = match objection(known, cell, axis) else panic("nothing rules this axis out") {
    :deadlock(other) => "it and {@name(other)} would wait for each other"
    :stays_too_long(other) => "{@name(other)} is in the way, and doesn’t leave before it"
    :clear_too_soon => {
      gone_by = 1 + max(latest(known, cell.left(axis)), latest(known, cell.right(axis)))
      "it would be gone by wave {gone_by}, but it leaves {when(known[cell])}"
    }
  }

  "{bat}’s wings can’t be {axis.name}: {reason}."
}

fn when(options: Options) -> Text {
  if options.earliest == options.latest { return "in wave {options.earliest}" }
  if options.latest == wave_limit { return "in wave {options.earliest} or later" }
  if options.earliest == 1 { return "by wave {options.latest}" }
  "in one of waves {options.earliest} to {options.latest}"
}
