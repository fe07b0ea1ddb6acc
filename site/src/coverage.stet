// Chooses which parts a report speaks of. It walks down the outline, and takes a part whole as soon
// as its structures agree and there's a sentence for it.
import ./findings { Case, Finding, Side, Sides }
import ./outline { Outline }
import ./rules {
  could_be_said, is_broadest, is_split_for_a_reason, is_fit_to_say, is_taken_by_region, is_true_of,
  is_worded_if_possible, times_due,
}
import ./subject { Subject }
import ./wording

part proofs/coverage

pub data Mention { subject: Subject, finding: Finding }

// Returns the finding that every structure in the subject has, if they agree.
pub fn shared_finding(outline: Outline, case: Case, subject: Subject) -> Finding? {
  require subject.at < outline.size()
  claim every finding: Finding {
    (result == some(finding)) == is_true_of(outline, case, subject, finding)
  }

  // The last part in any region is a structure.
  last = outline.end(subject.at) - 1
  sample = case.finding(outline, last, if subject.sides == :left { :left } else { :right })
  for inner in subject.at..=last {
    if not outline.is_structure(inner) { continue }
    if subject.sides.has(:right) and case.finding(outline, inner, :right) != sample { return none }
    if subject.sides.has(:left) and case.finding(outline, inner, :left) != sample { return none }
  }

  sample
}

// A pair that only has wording for one side at a time is left for its sides to say.
fn is_said_by_sides(outline: Outline, subject: Subject, finding: Finding) -> Bool {
  one_side = Subject { at: subject.at, sides: :right }
  subject.is_pair(outline) and wording.find(outline, one_side, finding.mark()) is not none
}

fn mention_of(outline: Outline, case: Case, subject: Subject) -> Mention? {
  claim if result is some(it) { it.subject == subject and is_sound(outline, case, it) }
  claim if result is none {
    every finding: Finding { not could_be_said(outline, case, subject, finding) }
  }

  claim if result is none and outline.is_structure(subject.at) and not subject.is_pair(outline) {
    every side: Side {
      if subject.sides.has(side) { times_due(outline, case, subject.at, side) == 0 }
    }
  }

  finding = try shared_finding(outline, case, subject)
  if finding == :unreviewed { return none }
  if wording.find(outline, subject, finding.mark()) is not none {
    return Mention { subject, finding }
  }

  // A structure can't be split any further, so it's mentioned even though it has no wording.
  is_last_resort =
    outline.is_structure(subject.at) and not is_said_by_sides(outline, subject, finding)
  if is_last_resort { Mention { subject, finding } } else { none }
}

pub fn mentions(outline: Outline, case: Case) -> List<Mention> {
  claim every it in result { is_fit_to_say(outline, case, it.subject, it.finding) }
  claim every structure in 0..outline.size() {
    every side: Side {
      if outline.is_structure(structure) {
        result.count(it => it.subject.covers(outline, structure, side))
          == times_due(outline, case, structure, side)
      }
    }
  }

  var found = List<Mention>(), spoken = Spoken {}
  for at in 0..outline.size() {
    // No broader sentence was passed over on the way here, which is why each mention is broadest.
    invariant spoken.ends_cleanly(outline, at) and spoken.has_missed_nothing(outline, case, at)

    // Nor were two sides parted, unless a region took one of them.
    invariant spoken.is_uneven_for_a_reason(outline, case, at)
    invariant every structure in 0..outline.size() {
      every side: Side {
        if outline.is_structure(structure) {
          found.count(it => it.subject.covers(outline, structure, side))
            == spoken.times_so_far(outline, case, at, structure, side)
        }
      }
    }

    found.append(visit(outline, case, at, edit spoken))
  }

  found
}

// On each side, the parts before this position have been spoken for.
data Spoken { right: Size = 0, left: Size = 0 }

// Mentions the part whole if it can, and otherwise on each side that it can.
fn visit(outline: Outline, case: Case, at: Size, edit spoken: Spoken) -> List<Mention> {
  proved require at < outline.size()
  proved require spoken.ends_cleanly(outline, at) and spoken.has_missed_nothing(outline, case, at)
  proved require spoken.is_uneven_for_a_reason(outline, case, at)
  claim spoken.ends_cleanly(outline, at + 1) and spoken.has_missed_nothing(outline, case, at + 1)
  claim spoken.is_uneven_for_a_reason(outline, case, at + 1)
  claim every it in result { is_fit_to_say(outline, case, it.subject, it.finding) }
  claim every structure in 0..outline.size() {
    every side: Side {
      if outline.is_structure(structure) {
        result.count(it => it.subject.covers(outline, structure, side))
          == spoken.times_so_far(outline, case, at + 1, structure, side)
            - (old spoken).times_so_far(outline, case, at, structure, side)
      }
    }
  }

  proof sides_are_inherited(outline, at)
  (is_right_open, is_left_open) = (spoken.right <= at, spoken.left <= at)
  if is_right_open
      and is_left_open
      and mention_of(outline, case, Subject { at, sides: :both }) is some(whole) {
    proof is_fit_if_open(outline, case, old spoken, whole)
    spoken = Spoken { right: outline.end(at), left: outline.end(at) }
    return [whole]
  }

  var found = List<Mention>()
  if not outline.is_sided(at) { return found }

  if is_right_open and mention_of(outline, case, Subject { at, sides: :right }) is some(right) {
    proof is_fit_if_open(outline, case, old spoken, right)
    found.push(right)
    spoken.right = outline.end(at)
  }

  if is_left_open and mention_of(outline, case, Subject { at, sides: :left }) is some(left) {
    proof is_fit_if_open(outline, case, old spoken, left)
    found.push(left)
    spoken.left = outline.end(at)
  }

  found
}
