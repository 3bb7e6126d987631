// What's kept in the browser between visits.
import json { Json }
import ./game { Game, Sheet }

// Both of these go by a roost's slug. One that has been solved stays so if it's played again.
pub data Progress { sheets: Map<Text, Sheet> = Map(), solved: Set<Text> = Set() }
pub Progress is Json

pub type Status = unplayed | begun | solved

pub fn Progress.status(self, slug: Str) -> Status {
  if @solved.has(slug) { :solved } else if @sheets.has(slug) { :begun } else { :unplayed }
}

pub fn Progress.record(edit self, slug: Str, game: Game) {
  claim every solved in old @solved { @solved.has(solved) }
  claim every other, sheet in old @sheets { other == slug or @sheets.get(other) == sheet }

  // The game is kept unless nothing is written on it, and only winning it counts as solving it.
  claim if game.is_untouched() { not @sheets.has(slug) } else { @sheets.get(slug) == game.sheet }
  claim @solved.has(slug) == (game.is_solved() or old @solved.has(slug))
  claim every other in @solved { other == slug or (old @solved).has(other) }

  if game.is_untouched() { @sheets.swap_remove(slug) } else { @sheets[slug] = game.sheet }
  if game.is_solved() { @solved.add(slug) }
}
