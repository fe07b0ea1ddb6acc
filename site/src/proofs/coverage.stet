// What stays true as `mentions` walks down the outline.
part of coverage

spec fn Spoken.until(self, side: Side) -> Int {
  if side == :right { @right } else { @left }
}

// From `at` on, no part has been spoken for only halfway, and nor has one without sides.
spec fn Spoken.ends_cleanly(self, outline: Outline, at: Size) -> Bool {
  every next in at..outline.size() {
    (if next < @right { outline.end(next) <= @right })
      and (if next < @left { outline.end(next) <= @left })
      and (outline.is_sided(next) or (next < @right) == (next < @left))
  }
}

// Whatever could be said of a part before `at` has been spoken for.
spec fn Spoken.has_missed_nothing(self, outline: Outline, case: Case, at: Size) -> Bool {
  every earlier in 0..at {
    every finding: Finding {
      every sides: Sides {
        if could_be_said(outline, case, Subject { at: earlier, sides }, finding) {
          @has_passed(outline, Subject { at: earlier, sides })
        }
      }
    }
  }
}

// From `at` on, one side is only ahead of the other where a region has spoken for it.
spec fn Spoken.is_uneven_for_a_reason(self, outline: Outline, case: Case, at: Size) -> Bool {
  every next in at..outline.size() {
    (if @left <= next < @right { is_taken_by_region(outline, case, next, :right) })
      and (if @right <= next < @left { is_taken_by_region(outline, case, next, :left) })
  }
}

spec fn Spoken.has_passed(self, outline: Outline, subject: Subject) -> Bool {
  end = outline.end(subject.at)
  if not outline.is_sided(subject.at) { return subject.sides != :both or end <= min(@right, @left) }

  match subject.sides {
    :both => end <= max(@right, @left)
    :right => end <= @right
    :left => end <= @left
  }
}

// The walk has left a structure behind once it's been visited, or a region round it has spoken.
spec fn Spoken.times_so_far(
  self,
  outline: Outline,
  case: Case,
  at: Int,
  structure: Size,
  side: Side,
) -> Int {
  if structure < max(at, @until(side)) { times_due(outline, case, structure, side) } else { 0 }
}

proof fn sides_are_inherited(outline: Outline, outer: Size) {
  require outer < outline.size()
  claim if outline.is_sided(outer) {
    every inner in outer..outline.end(outer) { outline.is_sided(inner) }
  }
}

// What's known of a mention from its own part, before the regions round it are looked at.
spec fn is_sound(outline: Outline, case: Case, mention: Mention) -> Bool {
  mention.finding != :unreviewed
    and is_true_of(outline, case, mention.subject, mention.finding)
    and is_worded_if_possible(outline, mention.subject, mention.finding.mark())
}

// A mention on sides that are still open is as broad as it can be, if both were tried first.
proof fn is_fit_if_open(outline: Outline, case: Case, spoken: Spoken, mention: Mention) {
  spec at = mention.subject.at
  spec sides = mention.subject.sides

  require at < outline.size() and is_sound(outline, case, mention)
  require spoken.has_missed_nothing(outline, case, at) and spoken.ends_cleanly(outline, at)
  require spoken.is_uneven_for_a_reason(outline, case, at)
  require (sides == :left or spoken.right <= at) and (sides == :right or spoken.left <= at)
  require sides == :both or outline.is_sided(at)
  require if sides != :both and max(spoken.right, spoken.left) <= at {
    not could_be_said(outline, case, Subject { at, sides: :both }, mention.finding)
  }

  claim is_fit_to_say(outline, case, mention.subject, mention.finding)

  // A region that could have said it would have closed those sides already.
  prove every outer in 0..at {
    every some_sides: Sides {
      region = Subject { at: outer, sides: some_sides }
      if outline.contains(outer, at) and could_be_said(outline, case, region, mention.finding) {
        spoken.has_passed(outline, region)
      }
    }
  }
}
