// The small inferences that a person makes while solving. The solver and the hints are both made
// of these, and each is proved never to rule out the truth.
import ./comb { Axis, Cell, Side }
import ./marks { Mark, Marks, fits }
import ./roost { Roost, Wave, wave_limit }

// A wave, or 0 for an empty cell.
pub type Time = Int where 0 <= it <= wave_limit

// What's still possible in one cell. A `latest` of `wave_limit` means that it may be any later
// wave.
pub data Options { earliest: Time, latest: Time, axes: List<Axis> }

// All that the solver knows of a roost. Every bat has an entry.
pub type Knowledge = Map<Cell, Options>

// Something to look at, from the point of view of one bat.
pub type Look =
  | blockers                        // It leaves one wave after whoever blocks it.
  | waiter(axis: Axis, side: Side)  // It leaves before a neighbor whose wings are aimed at it.
  | room(axis: Axis)                // Its wings may be unable to open this way.

pub data Inference { cell: Cell, look: Look }

// Why a bat's wings can't open along some axis.
pub type Objection = deadlock(Cell) | stays_too_long(Cell) | clear_too_soon

pub fn earliest(known: Knowledge, cell: Cell) -> Time { known.get(cell)?.earliest else 0 }

pub fn latest(known: Knowledge, cell: Cell) -> Time { known.get(cell)?.latest else 0 }

fn is_aimed(known: Knowledge, cell: Cell, axis: Axis) -> Bool {
  known.get(cell) is some(options) and options.axes.size == 1 and options.axes[0] == axis
}

pub spec fn allows_bat(options: Options, roost: Roost, cell: Cell) -> Bool {
  roost.bats.get(cell) is some(bat)
    and options.earliest <= bat.wave <= options.latest
    and options.axes.has(bat.wings)
}

// Whether this roost is still possible.
pub spec fn allows(known: Knowledge, roost: Roost) -> Bool {
  (every cell, options in known { allows_bat(options, roost, cell) })
    and every cell, _ in roost.bats { known.has(cell) }
}

pub fn knowledge_from(marks: Marks) -> Knowledge {
  claim every roost: Roost {
    if fits(roost, marks) { allows(result, roost) }
  }

  var known = Knowledge()
  for cell, mark in marks {
    invariant every done, options in known {
      marks.get(done) is some(it) and options == options_from(it)
    }

    invariant every done, _ in marks { _rest.has(done) or known.has(done) }

    known[cell] = options_from(mark)
  }

  known
}

fn options_from(mark: Mark) -> Options {
  axes: List<Axis> = if mark.wings is some(axis) { [axis] } else { [:level, :rising, :falling] }
  Options { earliest: mark.wave else 1, latest: mark.wave else wave_limit, axes }
}

// The facts that have just one option left.
pub fn Options.mark(self) -> Mark {
  Mark {
    wave: if @earliest == @latest { Wave.of(@earliest) } else { none },
    wings: if @axes.size == 1 { @axes[0] } else { none },
  }
}

// Makes the inference, and returns whether it taught us anything.
pub fn infer(edit known: Knowledge, inference: Inference) -> ignorable Bool {
  claim every roost: Roost {
    if allows(old known, roost) { allows(known, roost) }
  }

  known[inference.cell] = conclusion(known, inference) else return false
  true
}

// The bat's narrower options, or none if there's nothing new in this inference.
pub fn conclusion(known: Knowledge, inference: Inference) -> Options? {
  claim every roost: Roost {
    if allows(known, roost) and result is some(options) {
      allows_bat(options, roost, inference.cell)
    }
  }

  cell = inference.cell
  options = try known.get(cell)
  match inference.look {
    :blockers => narrowed(options, after_blockers(known, cell, options.axes))
    :waiter(axis, side) => narrowed(options, before_waiter(known, cell, axis, side))
    :room(axis) => {
      if not options.axes.has(axis) or objection(known, cell, axis) is none { return none }
      Options { ..options, axes: options.axes.filter(other => other != axis) }
    }
  }
}

data WaveRange { from: Time = 0, to: Time = wave_limit }

fn narrowed(options: Options, range: WaveRange) -> Options? {
  if range.from <= options.earliest and options.latest <= range.to { return none }
  Options {
    ..options,
    earliest: max(options.earliest, range.from),
    latest: min(options.latest, range.to),
  }
}

// When a bat in this cell could leave, if its wings opened along this axis.
fn range_along(known: Knowledge, cell: Cell, axis: Axis) -> WaveRange {
  claim every roost: Roost {
    if allows(known, roost) and roost.bats.get(cell) is some(bat) and bat.wings == axis {
      result.from <= bat.wave <= result.to
    }
  }

  (left, right) = (cell.left(axis), cell.right(axis))
  WaveRange {
    from: min(1 + max(earliest(known, left), earliest(known, right)), wave_limit),
    to: min(1 + max(latest(known, left), latest(known, right)), wave_limit),
  }
}

fn after_blockers(known: Knowledge, cell: Cell, axes: [Axis]) -> WaveRange {
  claim every roost: Roost {
    if allows(known, roost) and roost.bats.get(cell) is some(bat) and axes.has(bat.wings) {
      result.from <= bat.wave <= result.to
    }
  }

  var widest = WaveRange { from: wave_limit, to: 0 }
  for axis in axes {
    range = range_along(known, cell, axis)
    widest = WaveRange { from: min(widest.from, range.from), to: max(widest.to, range.to) }
  }

  widest
}

fn before_waiter(known: Knowledge, cell: Cell, axis: Axis, side: Side) -> WaveRange {
  claim every roost: Roost {
    if allows(known, roost) and roost.bats.get(cell) is some(bat) {
      result.from <= bat.wave <= result.to
    }
  }

  waiter = cell.beside(axis, side)
  if not is_aimed(known, waiter, axis) { return WaveRange {} }
  (from, to) = (earliest(known, waiter), latest(known, waiter))

  // If the waiter's far side is clear in good time, it must be this bat that keeps it waiting.
  is_last_blocker = latest(known, waiter.beside(axis, side)) < from - 1
  WaveRange {
    from: if is_last_blocker { from - 1 } else { 0 },
    to: if 0 < to < wave_limit { to - 1 } else { wave_limit },
  }
}

pub fn objection(known: Knowledge, cell: Cell, axis: Axis) -> Objection? {
  claim every roost: Roost {
    if allows(known, roost) and result is not none { roost.bats.get(cell)?.wings != axis }
  }

  (left, right) = (cell.left(axis), cell.right(axis))
  if earliest(known, left) >= latest(known, cell) { return :stays_too_long(left) }
  if earliest(known, right) >= latest(known, cell) { return :stays_too_long(right) }
  if is_aimed(known, left, axis) { return :deadlock(left) }
  if is_aimed(known, right, axis) { return :deadlock(right) }
  if range_along(known, cell, axis).to < earliest(known, cell) { return :clear_too_soon }
  none
}
