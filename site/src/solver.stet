// Solves a roost as a person would, by short trains of thought and with no guessing.
import ./comb { Axis }
import ./inferences { Inference, Knowledge, Look, allows, conclusion, infer, knowledge_from }
import ./marks { Marks, fits }
import ./roost { Roost }

// The most rounds of inference that one train of thought may take. Each round builds on the one
// before, so a person has that much to keep in mind before they can write anything down.
const deepest = 3

const looks: List<Look> = [Look.blockers]
  + Axis.all.flat_map(axis => [Look.waiter(axis, :left), :waiter(axis, :right)])
  + Axis.all.map(axis => Look.room(axis))

// Makes every inference that follows from what's known so far, and returns the ones it made.
pub fn think_once(edit known: Knowledge) -> ignorable List<Inference> {
  claim every roost: Roost {
    if allows(old known, roost) { allows(known, roost) }
  }

  ready = ready_inferences(known)
  for inference in ready { infer(edit known, inference) }
  ready
}

fn ready_inferences(known: Knowledge) -> List<Inference> {
  var ready = List<Inference>()
  for cell, options in known {
    if options.mark().is_complete() { continue }
    for look in looks {
      inference = Inference { cell, look }
      if conclusion(known, inference) is not none { ready.push(inference) }
    }
  }

  ready
}

fn marks_from(known: Knowledge) -> Marks {
  claim every roost: Roost {
    if allows(known, roost) { fits(roost, result) }
  }

  var marks = Marks()
  for cell, options in known {
    invariant every done, mark in marks { known.get(done) is some(it) and mark == it.mark() }
    invariant every done, _ in known { _rest.has(done) or marks.has(done) }

    marks[cell] = options.mark()
  }

  marks
}

// Thinks until there's something new to write down, or returns none if that takes too many rounds.
fn advance(marks: Marks, depth: Int) -> Marks? {
  claim every roost: Roost {
    if fits(roost, marks) and result is some(next) { fits(roost, next) }
  }

  var known = knowledge_from(marks)
  for _ in 0..depth {
    if think_once(edit known).is_empty() { break }
    next = marks_from(known)
    if next != marks { return next }
  }

  none
}

// Writes down all that follows from the clues. Whatever it writes is true of every roost that the
// clues could describe.
pub fn solve(clues: Marks, depth: Int = deepest) -> Marks {
  claim every roost: Roost {
    if fits(roost, clues) { fits(roost, result) }
  }

  var marks = clues

  // Each advance finds at least one fact, and a bat has two.
  for _ in 0..2 * clues.size { marks = advance(marks, depth) else break }
  marks
}
