// Four small roosts, each of which teaches one idea.

pub table Lesson | title: Str {
  counting       | "Count the waves"
  wings          | "Find the wings"
  backward       | "Think backward"
  deadlock       | "No standoffs"
}

pub table advice(lesson: Lesson) -> Str {
  :counting => "Bats leave in waves. One with empty cells at both wingtips goes in wave 1. Any other goes one wave after the last bat in its way. Pick each bat and number it."
  :wings    => "Now the numbers are given. A 1 opens where both sides are empty. A 4 opens where the later of the two bats is a 3. Wings that could go two ways are always shown."
  :backward => "A late bat is waiting for someone. If only one neighbor of a 5 could be the 4 that it waits for, you’ve found both that 4 and the wings of the 5."
  :deadlock => "Two bats never aim their wings at each other, or neither could leave. When you know one bat’s wings, the bats at its wingtips must open some other way."
}

// sketch.stet explains these pictures.
pub fn sketch(lesson: Lesson) -> Str {
  match lesson {
    :counting => `
      ..  ?\  ?/  ?-
        ?-  ..  ?-  ?/
      ..  ?/  ?\  ?-
      `
    :wings => `
      ..  1?  1?  2?
        1?  ..  4?  ?/
      ..  1?  1?  2?
      `
    :backward => `
      ..  5?  ??  1?
        ?\  5?  ??
      ..  ..  ??  ??
      `
    :deadlock => `
      ..  ??  ?-  ??
        2?  ?\  ?/  2?
      ..  ??  ..  ??
      `
  }
}
