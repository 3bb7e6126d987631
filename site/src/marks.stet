// What's written on the bats, whether it was given or the player wrote it.
import json { Json }
import ./comb { Axis, Cell }
import ./roost { Bat, Roost, Wave }

pub data Mark { wave: Wave? = none, wings: Axis? = none }
pub Mark is Json

// Every bat has an entry, even if it's blank, so this also says which cells are empty.
pub type Marks = Map<Cell, Mark>

// One of the two things that there are to know about a bat.
pub type Fact = wave(Wave) | wings(Axis)

pub fn mark_of(bat: Bat) -> Mark { Mark { wave: bat.wave, wings: bat.wings } }

pub fn Mark.is_complete(self) -> Bool { @wave is not none and @wings is not none }

pub fn Mark.is_true_of(self, bat: Bat) -> Bool {
  (@wave is none or @wave == bat.wave) and (@wings is none or @wings == bat.wings)
}

// Whether the roost has its bats in these cells and no others, and all that's written is true.
pub fn fits(roost: Roost, marks: Marks) -> Bool {
  marks.all((cell, mark) => roost.bats.get(cell) is some(bat) and mark.is_true_of(bat))
    and roost.bats.all((cell, _) => marks.has(cell))
}

pub fn are_complete(marks: Marks) -> Bool { marks.all((_, mark) => mark.is_complete()) }
