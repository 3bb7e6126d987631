// Reads a hint's sentences back, as a player would, and checks all that they say against the
// answer. It knows nothing of the inferences that they were made from.
import ./comb { Axis, Cell }
import ./notes { Note }
import ./roost { Bat }
import ./sheet { Cross }
import ./slow_model { blocks }

// `ruled_out` has the wings that the player or the sentences so far have said can't be.
pub data Listener { bats: Map<Cell, Bat>, lettered: List<Cell>, ruled_out: List<Cross> = [] }

// Whether the sentence is true. One of a kind that it doesn't know counts as false.
pub fn Listener.believes(edit self, sentence: Str) -> Bool {
  plain = sentence.replace("’s", "").replace(". So ", ", so ").replace(".", "")
  if plain.strip_prefix("You’ve ruled out the other two ways, so ") is some(outcome) {
    cell = @cell_of(outcome)
    return Axis.all.count(axis => @ruled_out.has(Cross { cell, axis })) == 2
      and @is_true("So {outcome}")
  }

  if plain.cut_text(", so ") is (reason, some(outcome)) {
    subject = reason.words().list().first_where(word => word.size == 1) else return false
    return @is_true(reason) and @is_true(outcome.replace("it leaves", "{subject} leaves"))
  }

  (verdict, some(reason)) = plain.cut_text(": ") else return @is_true(plain)
  [bat, "wings", "can’t", "be", name] = verdict.words().list() else return false
  (cell, axis) = (@cell_of(bat), Axis.from_name(name) else return false)
  @ruled_out.push(Cross { cell, axis })
  @bats[cell].wings != axis and @is_true_objection(reason, cell, axis)
}

// Whether the sentence ends in something that the crosses and these notes don't already say.
pub fn Listener.is_news(self, sentence: Str, notes: Map<Cell, Note>) -> Bool {
  plain = sentence.replace("’s", "").replace(". So ", ", so ").replace(".", "").replace(":", "")
  if plain.words().list() is [bat, "wings", "can’t", "be", name, ..] {
    return not @ruled_out.any(cross => cross.cell == @cell_of(bat) and cross.axis.name == name)
  }

  (reason, some(outcome)) = plain.cut_text(", so ") else return true
  words = outcome.words().list()
  [bat, "leaves", ..] = words else return true
  subject = if bat == "it" { reason.words().list().first_where(it => it.size == 1) } else { bat }
  had = notes.get(@cell_of(subject else return false)) else return true
  (first, last) = waves_of(words[2..]) else return false
  first > had.lower or last < (had.upper else Int.max_value())
}

fn Listener.is_true(self, clause: Str) -> Bool {
  if clause.cut_text(", and only ") is (first, some(rest)) {
    [bat, "can", "hold", "it", "up", "that", "long"] = rest.words().list() else return false
    waiter = @cell_of(first)
    last = @blockers(waiter).filter(it => @bats[it].wave == @bats[waiter].wave - 1)
    return @is_true(first) and last == [@cell_of(bat)]
  }

  words = clause.words().list()
  match words {
    ["So", bat, "wings", "are", name] => @bats[@cell_of(bat)].wings.name == name
    ["Nothing", "blocks", bat, "wings"] => @blockers(@cell_of(bat)).is_empty()
    [bat, "leaves", ..] => @leaves(@cell_of(bat), words[2..])
    [bat, "waits", "for", other] => @blockers(@cell_of(bat)) == [@cell_of(other)]
    [bat, "waits", "for", one, "and", other] => {
      Set.of(@blockers(@cell_of(bat))) == Set.of([@cell_of(one), @cell_of(other)])
    }
    [bat, "waits", "for", other, "and", "leaves", ..] => {
      @blockers(@cell_of(bat)).has(@cell_of(other)) and @leaves(@cell_of(bat), words[6..])
    }
    ["Every", "way", "that", bat, "could", "open", "is", ..] => {
      cell = @cell_of(bat)
      open = Axis.all.filter(axis => not @ruled_out.has(Cross { cell, axis }))
      open.all(axis => has_room(@first_clear_wave(cell, axis), words[7..]))
    }
    else => false
  }
}

fn Listener.is_true_objection(self, reason: Str, cell: Cell, axis: Axis) -> Bool {
  plain = reason.replace(",", "")
  words = plain.words().list()
  match words {
    ["it", "and", other, "would", "wait", "for", "each", "other"] => {
      blocks(@cell_of(other), cell, axis) and @blockers(@cell_of(other)).has(cell)
    }
    [other, "is", "in", "the", "way", "and", "doesn’t", "leave", "before", "it"] => {
      blocks(@cell_of(other), cell, axis) and @bats[@cell_of(other)].wave >= @bats[cell].wave
    }
    ["it", "would", "be", "gone", "by", "wave", gone, "but", "it", "leaves", ..] => {
      @first_clear_wave(cell, axis) <= number(gone) < @bats[cell].wave
        and @leaves(cell, words[10..])
    }
    else => false
  }
}

fn Listener.leaves(self, cell: Cell, when: [Str]) -> Bool {
  waves_of(when) is some((first, last)) and first <= @bats[cell].wave <= last
}

fn waves_of(when: [Str]) -> (Int, Int)? {
  match when {
    ["in", "wave", only] => (number(only), number(only))
    ["in", "wave", first, "or", "later"] => (number(first), Int.max_value())
    ["by", "wave", last] => (1, number(last))
    ["in", "one", "of", "waves", first, "to", last] => (number(first), number(last))
    else => none
  }
}

fn has_room(first_clear_wave: Int, when: [Str]) -> Bool {
  match when {
    ["clear", "by", "wave", wave] => first_clear_wave <= number(wave)
    ["still", "blocked", "in", "wave", wave] => first_clear_wave > number(wave)
    [_, _, _, _, _, "and", ..] => {
      has_room(first_clear_wave, when[..5]) and has_room(first_clear_wave, when[6..])
    }
    else => false
  }
}

fn Listener.cell_of(self, letter: Str) -> Cell { @lettered[letter[0] - 'A'] }

fn Listener.blockers(self, cell: Cell) -> List<Cell> {
  @bats.keys().filter(other => blocks(other, cell, @bats[cell].wings))
}

fn Listener.first_clear_wave(self, cell: Cell, axis: Axis) -> Int {
  in_the_way = @bats.keys().filter(other => blocks(other, cell, axis))
  1 + (in_the_way.map(other => Int(@bats[other].wave)).max() else 0)
}

fn number(word: Str) -> Int { word.to_int() else panic("{word} isn't a number") }
