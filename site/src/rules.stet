// The rules of a report, stated plainly. The claims in coverage.stet, report.stet and wording.stet
// are written with these, and no code runs them.
import ./findings { Case, Finding, Side }
import ./outline { Outline }
import ./sentence { Sentence }
import ./subject { Subject }
import ./wording

// Every structure in the subject has this finding, on each side that the subject speaks for.
pub spec fn is_true_of(outline: Outline, case: Case, subject: Subject, finding: Finding) -> Bool {
  every inner in 0..outline.size() {
    every side: Side {
      if outline.is_structure(inner) and subject.covers(outline, inner, side) {
        case.finding(outline, inner, side) == finding
      }
    }
  }
}

// A structure is spoken of once if it was reviewed, and otherwise not at all.
pub spec fn times_due(outline: Outline, case: Case, structure: Size, side: Side) -> Int {
  if case.finding(outline, structure, side) == :unreviewed { 0 } else { 1 }
}

// The radiologist has supplied a sentence that says this of the subject, and it would be true.
pub spec fn could_be_said(
  outline: Outline,
  case: Case,
  subject: Subject,
  finding: Finding,
) -> Bool {
  finding != :unreviewed
    and is_true_of(outline, case, subject, finding)
    and wording.find(outline, subject, finding.mark()) is not none
}

// The same couldn't be said of any region round the subject.
spec fn is_broadest(outline: Outline, case: Case, subject: Subject, finding: Finding) -> Bool {
  every outer in 0..subject.at {
    if outline.contains(outer, subject.at) {
      sides = if outline.is_sided(outer) { subject.sides } else { :both }
      not could_be_said(outline, case, Subject { at: outer, sides }, finding)
    }
  }
}

// What's said of a subject is something that was found, is true of all of it, and is as broad as
// the wording allows.
pub spec fn is_fit_to_say(
  outline: Outline,
  case: Case,
  subject: Subject,
  finding: Finding,
) -> Bool {
  subject.at < outline.size()
    and finding != :unreviewed
    and is_true_of(outline, case, subject, finding)
    and is_broadest(outline, case, subject, finding)
}

// The sentence names a pair, and the subject is on just one side of that pair.
pub spec fn overstates(outline: Outline, sentence: Sentence, subject: Subject) -> Bool {
  subject.sides != :both and any pair in 0..outline.size() {
    outline.contains(pair, subject.at)
      and outline.is_sided(pair)
      and outline.part(pair).pair_name() is some(name)
      and sentence.always_says(name)
  }
}

// If the subject is on one side, the sentence can say which, and has no word such as "both".
pub spec fn says_which_side(outline: Outline, sentence: Sentence, subject: Subject) -> Bool {
  subject.sides == :both or sentence.can_be_one_sided(is_plural: outline.part(subject.at).is_plural)
}
