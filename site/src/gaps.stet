// Finds every combination that has no wording, without waiting for a case to run into it.
import ./findings { Case, Finding, Mark, Sides }
import ./grammar
import ./naming { Names }
import ./outline { Outline, root }
import ./part { Slot }
import ./report { Statement }
import ./rules { has_wording, is_fit_to_say, is_true_of }
import ./subject { Subject }
import ./wording

part proofs/gaps

// A structure that some case would leave without a sentence. With `is_one_sided`, that only
// happens when its two sides have to be spoken of separately.
pub data Gap { at: Size, mark: Mark, is_one_sided: Bool }

pub fn all(outline: Outline) -> List<Gap> {
  claim every subject: Subject {
    every mark: Mark {
      if is_stranded(outline, subject, mark) {
        any gap in result { gap.explains(subject, mark) }
      }
    }
  }

  var gaps = List<Gap>()
  for at in 0..outline.size() {
    invariant every subject: Subject {
      every mark: Mark {
        if subject.at < at and is_stranded(outline, subject, mark) {
          any gap in gaps { gap.explains(subject, mark) }
        }
      }
    }

    gaps.append(of(outline, at))
  }

  gaps
}

// A region has no gaps of its own, since its parts can be reported separately.
pub fn of(outline: Outline, at: Size) -> List<Gap> {
  claim every sides: Sides {
    every mark: Mark {
      subject = Subject { at, sides }
      if is_stranded(outline, subject, mark) {
        any gap in result { gap.explains(subject, mark) }
      }
    }
  }

  if not outline.is_structure(at) { return [] }

  speakers = sole_holders(outline, at)
  var gaps = List<Gap>()
  if gap_for(outline, at, speakers, :normal) is some(gap) { gaps.push(gap) }
  if gap_for(outline, at, speakers, :abnormal) is some(gap) { gaps.push(gap) }
  if gap_for(outline, at, speakers, :unseen) is some(gap) { gaps.push(gap) }
  gaps
}

fn gap_for(outline: Outline, at: Size, speakers: [Size], mark: Mark) -> Gap? {
  proved require every outer in speakers { holds_only(outline, outer, at) }
  claim every sides: Sides {
    subject = Subject { at, sides }
    if is_stranded(outline, subject, mark) { result is some(gap) and gap.explains(subject, mark) }
  }

  has_whole = speakers.any(outer => is_worded(outline, outer, :both, mark))
  is_covered = if outline.is_sided(at) {
    speakers.any(outer => outline.is_sided(outer) and is_worded(outline, outer, :right, mark))
  } else {
    has_whole
  }

  if is_covered { none } else { Gap { at, mark, is_one_sided: has_whole } }
}

// Returns the structure, and the regions that can be relied on to speak for it since they hold no
// other.
fn sole_holders(outline: Outline, structure: Size) -> List<Size> {
  proved require outline.is_structure(structure)
  claim every holder in result { holds_only(outline, holder, structure) }

  var holders: List<Size> = [structure], inner = structure
  while outline.parent(inner) is some(outer)
      and outer + 1 == inner
      and outline.end(outer) == structure + 1 {
    invariant holds_only(outline, inner, structure)

    holders.push(outer)
    inner = outer
  }

  holders
}

fn is_worded(outline: Outline, at: Size, sides: Sides, mark: Mark) -> Bool {
  wording.find(outline, Subject { at, sides }, mark) is not none
}

pub fn Gap.condition(self) -> Text {
  if @is_one_sided { "{@mark.label} on one side" } else { @mark.label }
}

// Returns the slot in which a sentence would close the gap.
pub fn Gap.slot(self) -> Slot { wording.slot_for(@mark, @is_one_sided) }

// Returns a case that runs into the gap. The rest of it has to differ from the structure, or a
// broader sentence would take over.
pub fn Gap.example(self, outline: Outline) -> Case {
  var case = Case("{grammar.capitalized(Names(outline).of_part(@at))} {@condition()}")
  if @mark != :normal { case.mark(outline, root, :both, :normal) }
  case.mark(outline, @at, if @is_one_sided { :right } else { :both }, @mark)
  case
}

// The gap is the one that leaves this subject without wording.
spec fn Gap.explains(self, subject: Subject, mark: Mark) -> Bool {
  @at == subject.at and @mark == mark and not (@is_one_sided and subject.sides == :both)
}

// Whatever the case, a statement that has no sentence is one that the Gaps tab has warned of.
pub proof fn no_case_runs_into_an_unlisted_gap(
  outline: Outline,
  case: Case,
  statement: Statement,
  subject: Subject,
) {
  spec mark = statement.finding.mark()

  require report.statements(outline, case).has(statement) and statement.subjects.has(subject)
  require not has_wording(outline, subject, mark)

  claim if all(outline) returns listed {
    any gap in listed { gap.explains(subject, mark) }
  }

  is_stranded_if_unworded(outline, case, subject, statement.finding)
}
