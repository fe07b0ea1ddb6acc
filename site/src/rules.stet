// The rules of a report, stated plainly. The claims about its statements, its sentences and its
// gaps are written with these, and no code runs them.
import ./findings { Case, Finding, Mark, Side, Sides }
import ./outline { Outline }
import ./part { Slot }
import ./sentence { Sentence }
import ./subject { Subject }
import ./wording { Wording }

// Every structure in the subject has this finding, on each side that the subject speaks for.
pub spec fn is_true_of(outline: Outline, case: Case, subject: Subject, finding: Finding) -> Bool {
  opaque

  every inner in 0..outline.size() {
    every side: Side {
      if outline.is_structure(inner) and subject.covers(outline, inner, side) {
        case.finding(outline, inner, side) == finding
      }
    }
  }
}

// A structure is spoken of once if it was reviewed, and otherwise not at all.
pub spec fn times_due(outline: Outline, case: Case, structure: Size, side: Side) -> Int {
  if case.finding(outline, structure, side) == :unreviewed { 0 } else { 1 }
}

// On the region's sides, nothing in it is unreviewed, and something is abnormal or not seen.
pub spec fn is_reviewed_with_exception(outline: Outline, case: Case, region: Subject) -> Bool {
  not has_mark(outline, case, region, :unreviewed)
    and (has_mark(outline, case, region, :abnormal) or has_mark(outline, case, region, :unseen))
}

pub spec fn has_mark(outline: Outline, case: Case, subject: Subject, mark: Mark) -> Bool {
  opaque

  any inner in 0..outline.size() {
    any side: Side {
      outline.is_structure(inner)
        and subject.covers(outline, inner, side)
        and case.finding(outline, inner, side).mark() == mark
    }
  }
}

// The radiologist has supplied a sentence that says this of the subject, and it would be true.
pub spec fn could_be_said(
  outline: Outline,
  case: Case,
  subject: Subject,
  finding: Finding,
) -> Bool {
  finding != :unreviewed
    and is_true_of(outline, case, subject, finding)
    and has_wording(outline, subject, finding.mark())
}

// The same couldn't be said of any region round the subject, on the subject's sides or on one of
// them.
pub spec fn is_broadest(outline: Outline, case: Case, subject: Subject, finding: Finding) -> Bool {
  every outer in 0..subject.at {
    if outline.contains(outer, subject.at) {
      sides = if outline.is_sided(outer) { subject.sides } else { :both }
      not could_be_said(outline, case, Subject { at: outer, sides }, finding)
        and if sides == :both and outline.is_sided(outer) {
          not could_be_said(outline, case, Subject { at: outer, sides: :right }, finding)
            and not could_be_said(outline, case, Subject { at: outer, sides: :left }, finding)
        }
    }
  }
}

// A region round the part has a sentence that's true of all of it on this side.
pub spec fn is_taken_by_region(outline: Outline, case: Case, at: Size, sides: Sides) -> Bool {
  any outer in 0..at {
    outline.contains(outer, at) and outline.is_sided(outer) and any finding: Finding {
      could_be_said(outline, case, Subject { at: outer, sides }, finding)
    }
  }
}

// One side is spoken of only in a part that has sides. If a sentence for both would be true, that's
// because a broader one takes the other side.
pub spec fn is_split_for_a_reason(
  outline: Outline,
  case: Case,
  subject: Subject,
  finding: Finding,
) -> Bool {
  other: Sides = if subject.sides == :right { :left } else { :right }
  subject.sides == :both
    or (outline.is_sided(subject.at)
      and if could_be_said(outline, case, Subject { at: subject.at, sides: :both }, finding) {
        is_taken_by_region(outline, case, subject.at, other)
      })
}

// Only a structure goes without wording, and a pair only if its sides would too.
pub spec fn is_worded_if_possible(outline: Outline, subject: Subject, mark: Mark) -> Bool {
  if not has_wording(outline, subject, mark) {
    outline.is_structure(subject.at)
      and if subject.is_pair(outline) {
        not has_wording(outline, Subject { at: subject.at, sides: :right }, mark)
      }
  }
}

// What's said of a subject is something that was found, is true of all of it, and is as broad as
// the wording allows.
pub spec fn is_fit_to_say(
  outline: Outline,
  case: Case,
  subject: Subject,
  finding: Finding,
) -> Bool {
  opaque

  subject.at < outline.size()
    and finding != :unreviewed
    and is_true_of(outline, case, subject, finding)
    and is_broadest(outline, case, subject, finding)
    and is_split_for_a_reason(outline, case, subject, finding)
    and is_worded_if_possible(outline, subject, finding.mark())
}

// The subject is on just one side, and the sentence names a pair that is the part, is round it or
// is inside it.
pub spec fn overstates(outline: Outline, sentence: Sentence, subject: Subject) -> Bool {
  subject.sides != :both and any pair in 0..outline.size() {
    (outline.contains(pair, subject.at) or outline.contains(subject.at, pair))
      and outline.is_sided(pair)
      and outline.part(pair).pair_name() is some(name)
      and sentence.always_says(name)
  }
}

// If the subject is on one side, the sentence can say which, and has no word such as "both". Normal
// wording says which in each of its sentences.
spec fn says_which_side(outline: Outline, found: Wording, subject: Subject) -> Bool {
  (sentence, is_plural) = (found.sentence, outline.part(subject.at).is_plural)
  if subject.sides != :both {
    (sentence.has(:name) or sentence.has(:side) or sentence.has(:parts))
      and sentence.can_be_one_sided(is_plural: is_plural)
      and if found.slot is :normal | :normal_one_side | :remaining | :otherwise {
        sentence.says_side_throughout(is_plural)
      }
  }
}

// The sentence needs "right" or "left", and the subject is both sides or has none.
spec fn lacks_its_side(outline: Outline, sentence: Sentence, subject: Subject) -> Bool {
  subject.sides == :both and sentence.has_side_after_the(subject.is_plural(outline))
}

// The sentence speaks for just the subject's sides, and reads properly for them.
pub spec fn fits_the_sides(outline: Outline, found: Wording, subject: Subject) -> Bool {
  says_which_side(outline, found, subject)
    and not overstates(outline, found.sentence, subject)
    and not lacks_its_side(outline, found.sentence, subject)
}

// A sentence in that slot of that part is about this subject and this mark. Only "abnormal" and
// "not seen" are lent, and only if they'd name the part that borrows them. An "otherwise" sentence
// is about no part by itself, so it never counts as that part's wording.
spec fn is_about(outline: Outline, found: Wording, subject: Subject, mark: Mark) -> Bool {
  is_own = found.at == subject.at
  is_lent = outline.contains(found.at, subject.at) and found.sentence.has(:name)
  match found.slot {
    :normal => mark == :normal and is_own
    :normal_one_side => mark == :normal and is_own and subject.sides != :both
    :remaining => mark == :normal and outline.parent(subject.at) == found.at
    :otherwise => false
    :abnormal => mark == :abnormal and (is_own or is_lent)
    :unseen => mark == :unseen and (is_own or is_lent)
  }
}

// A list shows its parts, and an abnormality its description. A list has no {side} or {name}, which
// could only be right for some of its parts.
pub spec fn has_its_placeholders(slot: Slot, sentence: Sentence) -> Bool {
  sentence.has(:parts) == (slot == :remaining)
    and sentence.has(:finding) == (slot == :abnormal)
    and if slot == :remaining { not sentence.has(:side) and not sentence.has(:name) }
}

// It's what she wrote in that slot, and the slot can take it.
pub spec fn is_as_written(outline: Outline, found: Wording) -> Bool {
  found.at < outline.size()
    and not outline.part(found.at).written(found.slot).is_blank()
    and sentence.parse(outline.part(found.at).written(found.slot)) returns parsed
    and parsed == found.sentence
    and has_its_placeholders(found.slot, found.sentence)
    and if found.slot == :otherwise { found.sentence.allows_for_exceptions() }
}

// It's her sentence for saying this of the subject, and it speaks for no other side.
pub spec fn suits(outline: Outline, found: Wording, subject: Subject, mark: Mark) -> Bool {
  is_as_written(outline, found)
    and is_about(outline, found, subject, mark)
    and fits_the_sides(outline, found, subject)
}

// It's the region's own "otherwise" sentence, and it speaks for no other side.
pub spec fn suits_the_rest(outline: Outline, found: Wording, region: Subject) -> Bool {
  is_as_written(outline, found)
    and found.at == region.at
    and found.slot == :otherwise
    and not outline.is_structure(region.at)
    and fits_the_sides(outline, found, region)
}

// Somewhere in the outline, she has written a sentence that suits.
pub spec fn has_wording(outline: Outline, subject: Subject, mark: Mark) -> Bool {
  opaque

  any found: Wording { suits(outline, found, subject, mark) }
}

// What {side} has to become.
pub spec fn is_side_word(word: Str, outline: Outline, subject: Subject, finding: Finding) -> Bool {
  is_bilateral = outline.is_sided(subject.at) and finding.mark() == :abnormal
  match subject.sides {
    :right => word == "right"
    :left => word == "left"
    :both => word == if is_bilateral { "bilateral" } else { "" }
  }
}
