// What's written on a roost, in the form that's saved.
import json { Json }
import ./comb { Axis, Cell }
import ./marks { Marks, fits }
import ./notes { Note, leaves_within }
import ./roost { Roost }

// The player's reminder that a bat's wings don't open this way.
pub data Cross { cell: Cell, axis: Axis }
pub Cross is Json

// What the player has done to a puzzle. This is what's saved, and what Undo brings back.
pub data Sheet { marks: Marks = Map(), crosses: List<Cross> = [], notes: Map<Cell, Note> = Map() }

// Saved games have always had their notes under this name.
pub Sheet is Json { notes as "limits" }

// Whether every mark, note and cross on it is right.
pub spec fn Sheet.is_true_of(self, roost: Roost) -> Bool {
  fits(roost, @marks)
    and leaves_within(roost, @notes)
    and every cross in @crosses { roost.bats.get(cross.cell)?.wings != cross.axis }
}
