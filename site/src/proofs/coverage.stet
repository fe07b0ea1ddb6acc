// What stays true as `mentions` walks down the outline.
part of coverage

spec fn Spoken.until(self, side: Side) -> Int {
  if side == :right { @right } else { @left }
}

// From `at` on, no part has been spoken for only halfway, and nor has one without sides.
spec fn Spoken.ends_cleanly(self, outline: Outline, at: Size) -> Bool {
  every next in at..outline.size() {
    (if next < @right { outline.end(next) <= @right })
      and (if next < @left { outline.end(next) <= @left })
      and (outline.is_sided(next) or (next < @right) == (next < @left))
  }
}

// Whatever could be said of a part before `at` has been spoken for.
spec fn Spoken.has_missed_nothing(self, outline: Outline, case: Case, at: Size) -> Bool {
  every earlier in 0..at {
    every finding: Finding {
      every sides: Sides {
        if could_be_said(outline, case, Subject { at: earlier, sides }, finding) {
          @has_passed(outline, Subject { at: earlier, sides })
        }
      }
    }
  }
}

spec fn Spoken.has_passed(self, outline: Outline, subject: Subject) -> Bool {
  end = outline.end(subject.at)
  if not outline.is_sided(subject.at) { return subject.sides != :both or end <= min(@right, @left) }

  match subject.sides {
    :both => end <= max(@right, @left)
    :right => end <= @right
    :left => end <= @left
  }
}

// The walk has left a structure behind once it's been visited, or a region round it has spoken.
spec fn Spoken.times_so_far(
  self,
  outline: Outline,
  case: Case,
  at: Int,
  structure: Size,
  side: Side,
) -> Int {
  if structure < max(at, @until(side)) { times_due(outline, case, structure, side) } else { 0 }
}

proof fn sides_are_inherited(outline: Outline, outer: Size) {
  require outer < outline.size()
  claim if outline.is_sided(outer) {
    every inner in outer..outline.end(outer) { outline.is_sided(inner) }
  }
}
