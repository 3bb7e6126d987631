// The player's note of which waves a bat may leave in.
import json { Json }
import ./comb { Cell }
import ./roost { Roost, Wave }

pub type Bound = lower | upper

// These are Ints so that a saved limit that isn't a wave costs one note, and not the whole save.
pub data Limits { lower: Int = 1, upper: Int? = none }
pub Limits is Json

pub fn Limits.is_blank(self) -> Bool { self == Limits {} }

pub fn Limits.limit(self, bound: Bound) -> Int? {
  if bound == :lower { @lower } else { @upper }
}

pub fn Limits.allows(self, wave: Int) -> Bool {
  @lower <= wave and (@upper is not some(upper) or wave <= upper)
}

// Whether these could be noted from a pad that has this many waves.
pub fn Limits.can_be_noted(self, wave_count: Int) -> Bool {
  not @is_blank()
    and 1 <= @lower <= wave_count
    and (@upper is not some(upper) or @lower < upper <= wave_count)
}

// These limits, with one of them changed or taken off. If it crosses the other, the other goes.
pub fn Limits.setting(self, bound: Bound, wave: Wave?) -> Limits {
  asked = match bound {
    :lower => Limits { ..self, lower: wave else 1 }
    :upper => Limits { ..self, upper: wave }
  }

  if asked.allows(asked.lower) { return asked }
  if bound == :lower { Limits { lower: asked.lower } } else { Limits { upper: asked.upper } }
}

// Whether all of these notes are right.
pub spec fn leaves_within(roost: Roost, noted: Map<Cell, Limits>) -> Bool {
  every cell, limits in noted {
    roost.bats.get(cell) is some(bat)
      and limits.lower <= bat.wave
      and (limits.upper is not some(upper) or bat.wave <= upper)
  }
}
