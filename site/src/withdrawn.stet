// Explains which regions' normal sentences a case has withdrawn, and what's to blame.
import ./findings { Case, Mark }
import ./grammar
import ./naming { Names }
import ./outline { Outline }
import ./prose
import ./subject { Subject, halves }
import ./wording

pub data Withdrawal { at: Size, sentence: Text, reason: Text }

const max_reasons = 2

// A region that hasn't been looked at yet had no sentence to lose, so it's left out.
pub fn all(outline: Outline, case: Case) -> List<Withdrawal> {
  names = Names(outline)
  var withdrawals = List<Withdrawal>()
  for at in 0..outline.size() {
    if outline.is_structure(at) { continue }
    if case.shared_mark(outline, at, :both) is some(:normal) | some(:unreviewed) { continue }

    whole = Subject { at, sides: :both }
    found = wording.own(outline, whole, :normal) else continue
    sentence = prose.say(names, found, [whole], :normal)
    withdrawals.push(Withdrawal { at, sentence, reason: reason(names, case, at) })
  }

  withdrawals
}

fn reason(names: Names, case: Case, region: Size) -> Text {
  var reasons = names.outline.structures(region).flat_map(at => exceptions(names, case, at))
  if reasons.size > max_reasons + 1 {
    others = reasons.split_off(max_reasons)
    reasons.push("{others.size} more")
  }

  grammar.capitalized(grammar.listed(reasons))
}

// Returns phrases such as "left ovary not seen".
fn exceptions(names: Names, case: Case, at: Size) -> List<Text> {
  outline = names.outline
  is_even = case.finding(outline, at, :right) == case.finding(outline, at, :left)
  subjects: List<Subject> = if is_even {
    [Subject { at, sides: :both }]
  } else {
    halves(outline, at)
  }

  subjects.filter_map(subject => {
    mark = try case.shared_mark(outline, at, subject.sides)
    if mark == :normal { none } else { "{names.of([subject])} {mark.label}" }
  })
}
