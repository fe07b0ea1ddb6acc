// Explains which regions' normal and "otherwise" sentences a case has withdrawn, and what's to
// blame.
import ./findings { Case, Mark }
import ./grammar
import ./naming { Names }
import ./otherwise
import ./outline { Outline }
import ./part { Slot }
import ./prose
import ./subject { Subject, halves }
import ./wording { Wording }

pub data Withdrawal { at: Size, slot: Slot, sentence: Text, reason: Text }

const max_reasons = 2

// A region that hasn't been looked at yet had no sentence to lose, so it's left out.
pub fn all(outline: Outline, case: Case) -> List<Withdrawal> {
  names = Names(outline)
  var withdrawals = List<Withdrawal>()
  for at in 0..outline.size() {
    if outline.is_structure(at) { continue }
    if case.shared_mark(outline, at, :both) is some(:normal) | some(:unreviewed) { continue }

    whole = Subject { at, sides: :both }
    if wording.own(outline, whole, :normal) is some(found) {
      withdrawals.push(withdrawal(names, case, found, [:abnormal, :unseen, :unreviewed]))
    }

    if wording.otherwise(outline, whole) is some(found) and awaits_review(outline, case, whole) {
      withdrawals.push(withdrawal(names, case, found, [:unreviewed]))
    }
  }

  withdrawals
}

// Without both an exception and something normal, there was no "otherwise" sentence to lose.
fn awaits_review(outline: Outline, case: Case, region: Subject) -> Bool {
  marks = otherwise.marks_in(outline, case, region)
  marks.has(:normal) and marks.has(:unreviewed) and marks.any(mark => mark is :abnormal | :unseen)
}

fn withdrawal(names: Names, case: Case, found: Wording, blamed: [Mark]) -> Withdrawal {
  Wording { at, slot, .. } = found
  sentence = prose.say(names, found, [Subject { at, sides: :both }], :normal)
  Withdrawal { at, slot, sentence, reason: reason(names, case, at, blamed) }
}

fn reason(names: Names, case: Case, region: Size, blamed: [Mark]) -> Text {
  var reasons = names.outline.structures(region).flat_map(at => blamed_in(names, case, at, blamed))
  if reasons.size > max_reasons + 1 {
    others = reasons.split_off(max_reasons)
    reasons.push("{others.size} more")
  }

  grammar.capitalized(grammar.listed(reasons))
}

// Returns a phrase such as "left ovary not seen" for the structure, or for each side, that has one
// of those marks.
fn blamed_in(names: Names, case: Case, at: Size, blamed: [Mark]) -> List<Text> {
  outline = names.outline
  is_even = case.finding(outline, at, :right) == case.finding(outline, at, :left)
  subjects: List<Subject> = if is_even {
    [Subject { at, sides: :both }]
  } else {
    halves(outline, at)
  }

  subjects.filter_map(subject => {
    mark = try case.shared_mark(outline, at, subject.sides)
    if blamed.has(mark) { "{names.of([subject])} {mark.label}" } else { none }
  })
}
