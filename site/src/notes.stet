// The small inferences that a person makes while solving. The solver and the hints are both made
// of these, and each is proved never to rule out the truth.
import ./comb { Axis, Cell, Side }
import ./marks { Mark, Marks, fits }
import ./roost { Roost, Wave, wave_limit }

// A wave, or 0 for an empty cell.
pub type Time = Int where 0 <= it <= wave_limit

// What's still possible in one cell. A `latest` of `wave_limit` means that no limit is known.
pub data Note { earliest: Time, latest: Time, axes: List<Axis> }

pub type Notes = Map<Cell, Note>

// Something to look at, from the point of view of one bat.
pub type Look =
  | blockers                        // It leaves one wave after whoever blocks it.
  | waiter(axis: Axis, side: Side)  // It leaves before a neighbor whose wings are aimed at it.
  | room(axis: Axis)                // Its wings may be unable to open this way.

pub data Inference { cell: Cell, look: Look }

// Why a bat's wings can't open along some axis.
pub type Objection = deadlock(Cell) | stays_too_long(Cell) | clear_too_soon

pub fn earliest(notes: Notes, cell: Cell) -> Time { notes.get(cell)?.earliest else 0 }

pub fn latest(notes: Notes, cell: Cell) -> Time { notes.get(cell)?.latest else 0 }

fn is_aimed(notes: Notes, cell: Cell, axis: Axis) -> Bool {
  notes.get(cell) is some(note) and note.axes.size == 1 and note.axes[0] == axis
}

pub spec fn allows_bat(note: Note, roost: Roost, cell: Cell) -> Bool {
  roost.bats.get(cell) is some(bat)
    and note.earliest <= bat.wave <= note.latest
    and note.axes.has(bat.wings)
}

// Whether this roost is still possible.
pub spec fn allows(notes: Notes, roost: Roost) -> Bool {
  (every cell, note in notes { allows_bat(note, roost, cell) })
    and every cell, _ in roost.bats { notes.has(cell) }
}

pub fn notes_from(marks: Marks) -> Notes {
  claim every roost: Roost {
    if fits(roost, marks) { allows(result, roost) }
  }

  var notes = Notes()
  for cell, mark in marks {
    invariant every done, note in notes { marks.get(done) is some(it) and note == note_from(it) }
    invariant every done, _ in marks { _rest.has(done) or notes.has(done) }

    notes[cell] = note_from(mark)
  }

  notes
}

fn note_from(mark: Mark) -> Note {
  axes: List<Axis> = if mark.wings is some(axis) { [axis] } else { [:level, :rising, :falling] }
  Note { earliest: mark.wave else 1, latest: mark.wave else wave_limit, axes }
}

// The facts that this note has narrowed down to one choice.
pub fn Note.mark(self) -> Mark {
  Mark {
    wave: if @earliest == @latest { Wave.of(@earliest) } else { none },
    wings: if @axes.size == 1 { @axes[0] } else { none },
  }
}

// Makes the inference, and returns whether it taught us anything.
pub fn infer(edit notes: Notes, inference: Inference) -> ignorable Bool {
  claim every roost: Roost {
    if allows(old notes, roost) { allows(notes, roost) }
  }

  notes[inference.cell] = conclusion(notes, inference) else return false
  true
}

// The bat's narrower note, or none if there's nothing new in this inference.
pub fn conclusion(notes: Notes, inference: Inference) -> Note? {
  claim every roost: Roost {
    if allows(notes, roost) and result is some(note) { allows_bat(note, roost, inference.cell) }
  }

  cell = inference.cell
  note = try notes.get(cell)
  match inference.look {
    :blockers => narrowed(note, after_blockers(notes, cell, note.axes))
    :waiter(axis, side) => narrowed(note, before_waiter(notes, cell, axis, side))
    :room(axis) => {
      if not note.axes.has(axis) or objection(notes, cell, axis) is none { return none }
      Note { ..note, axes: note.axes.filter(other => other != axis) }
    }
  }
}

data Window { from: Time = 0, to: Time = wave_limit }

fn narrowed(note: Note, window: Window) -> Note? {
  if window.from <= note.earliest and note.latest <= window.to { return none }
  Note { ..note, earliest: max(note.earliest, window.from), latest: min(note.latest, window.to) }
}

// When a bat in this cell could leave, if its wings opened along this axis.
fn window_along(notes: Notes, cell: Cell, axis: Axis) -> Window {
  claim every roost: Roost {
    if allows(notes, roost) and roost.bats.get(cell) is some(bat) and bat.wings == axis {
      result.from <= bat.wave <= result.to
    }
  }

  (left, right) = (cell.left(axis), cell.right(axis))
  Window {
    from: min(1 + max(earliest(notes, left), earliest(notes, right)), wave_limit),
    to: min(1 + max(latest(notes, left), latest(notes, right)), wave_limit),
  }
}

fn after_blockers(notes: Notes, cell: Cell, axes: [Axis]) -> Window {
  claim every roost: Roost {
    if allows(notes, roost) and roost.bats.get(cell) is some(bat) and axes.has(bat.wings) {
      result.from <= bat.wave <= result.to
    }
  }

  var widest = Window { from: wave_limit, to: 0 }
  for axis in axes {
    window = window_along(notes, cell, axis)
    widest = Window { from: min(widest.from, window.from), to: max(widest.to, window.to) }
  }

  widest
}

fn before_waiter(notes: Notes, cell: Cell, axis: Axis, side: Side) -> Window {
  claim every roost: Roost {
    if allows(notes, roost) and roost.bats.get(cell) is some(bat) {
      result.from <= bat.wave <= result.to
    }
  }

  waiter = cell.beside(axis, side)
  if not is_aimed(notes, waiter, axis) { return Window {} }
  (from, to) = (earliest(notes, waiter), latest(notes, waiter))

  // If the waiter's far side is clear in good time, it must be this bat that keeps it waiting.
  is_last_blocker = latest(notes, waiter.beside(axis, side)) < from - 1
  Window {
    from: if is_last_blocker { from - 1 } else { 0 },
    to: if 0 < to < wave_limit { to - 1 } else { wave_limit },
  }
}

pub fn objection(notes: Notes, cell: Cell, axis: Axis) -> Objection? {
  claim every roost: Roost {
    if allows(notes, roost) and result is not none { roost.bats.get(cell)?.wings != axis }
  }

  (left, right) = (cell.left(axis), cell.right(axis))
  if earliest(notes, left) >= latest(notes, cell) { return :stays_too_long(left) }
  if earliest(notes, right) >= latest(notes, cell) { return :stays_too_long(right) }
  if is_aimed(notes, left, axis) { return :deadlock(left) }
  if is_aimed(notes, right, axis) { return :deadlock(right) }
  if window_along(notes, cell, axis).to < earliest(notes, cell) { return :clear_too_soon }
  none
}
