// The player's note of which waves a bat may leave in. It has a lower limit, an upper one or both.
import json { Json }
import ./comb { Cell }
import ./roost { Roost }

pub type Bound = lower | upper

// The limits are Ints so that a saved limit that isn't a wave costs one note, and not the whole
// save.
pub data Note { lower: Int = 1, upper: Int? = none }
pub Note is Json

pub fn Note.is_blank(self) -> Bool { self == Note {} }

pub fn Note.limit(self, bound: Bound) -> Int? {
  if bound == :lower { @lower } else { @upper }
}

pub fn Note.allows(self, wave: Int) -> Bool {
  @lower <= wave and (@upper is not some(upper) or wave <= upper)
}

// Whether it could be noted from a pad that has this many waves.
pub fn Note.can_be_noted(self, wave_count: Int) -> Bool {
  not @is_blank()
    and 1 <= @lower <= wave_count
    and (@upper is not some(upper) or @lower < upper <= wave_count)
}

// Whether all of these notes are right.
pub spec fn leaves_within(roost: Roost, notes: Map<Cell, Note>) -> Bool {
  every cell, note in notes {
    roost.bats.get(cell) is some(bat)
      and note.lower <= bat.wave
      and (note.upper is not some(upper) or bat.wave <= upper)
  }
}
