// Why a structure that a report leaves without wording is one that the Gaps tab lists.
part of gaps

// The part has that structure in it, and no other.
spec fn holds_only(outline: Outline, outer: Size, structure: Size) -> Bool {
  outline.contains(outer, structure) and every inner in outer..outline.end(outer) {
    inner == structure or not outline.is_structure(inner)
  }
}

spec fn is_unworded(outline: Outline, at: Size, sides: Sides, mark: Mark) -> Bool {
  not has_wording(outline, Subject { at, sides }, mark)
}

// The part has no sentence that could stand in for these sides of its one structure.
spec fn cannot_speak(outline: Outline, outer: Size, sides: Sides, mark: Mark) -> Bool {
  (if sides == :both { is_unworded(outline, outer, :both, mark) })
    and (if outline.is_sided(outer) { is_unworded(outline, outer, :right, mark) })
}

// Neither the structure nor any region that holds only it has a sentence for this.
spec fn is_stranded(outline: Outline, subject: Subject, mark: Mark) -> Bool {
  subject.at < outline.size()
    and outline.is_structure(subject.at)
    and mark != :unreviewed
    and (subject.sides == :both or outline.is_sided(subject.at))
    and every outer in 0..=subject.at {
      if holds_only(outline, outer, subject.at) {
        cannot_speak(outline, outer, subject.sides, mark)
      }
    }
}

// That's why the Gaps tab only has to try the right.
proof fn sides_are_worded_alike(outline: Outline, at: Size, mark: Mark) {
  require at < outline.size()
  claim if is_unworded(outline, at, :left, mark) { is_unworded(outline, at, :right, mark) }
}

// A region with one structure is true whenever that is, so it would have spoken if it could.
proof fn holder_cannot_speak(
  outline: Outline,
  case: Case,
  subject: Subject,
  finding: Finding,
  outer: Size,
) {
  spec mark = finding.mark()

  require is_fit_to_say(outline, case, subject, finding) and holds_only(outline, outer, subject.at)
  require not has_wording(outline, subject, mark)

  claim cannot_speak(outline, outer, subject.sides, mark)

  prove is_true_of(outline, case, Subject { at: outer, sides: subject.sides }, finding)
  prove if subject.sides == :both {
    is_true_of(outline, case, Subject { at: outer, sides: :right }, finding)
  }

  sides_are_worded_alike(outline, outer, mark)
}

proof fn is_stranded_if_unworded(outline: Outline, case: Case, subject: Subject, finding: Finding) {
  require is_fit_to_say(outline, case, subject, finding)
  require not has_wording(outline, subject, finding.mark())
  claim is_stranded(outline, subject, finding.mark())

  prove every outer in 0..=subject.at {
    if holds_only(outline, outer, subject.at) {
      cannot_speak(outline, outer, subject.sides, finding.mark())
    }
  } by {
    holder_cannot_speak(outline, case, subject, finding, outer)
  }
}
