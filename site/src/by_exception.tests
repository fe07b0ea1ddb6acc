// Compares the report's statements with a plain model of the rules for "otherwise" sentences and
// for matching exceptions. The proofs mostly say that each is only used where it's safe, and this
// that it is used wherever it should be.
import ./coverage { Mention }
import ./findings { Case, Side, Sides }
import ./generators { Marking, OtherwiseOutline, OtherwiseText, cases_from }
import ./outline { Outline, root }
import ./report
import ./subject { Subject }

// Something that the report would call normal, and the mentions that it stands for.
data Call { named: Subject, is_otherwise: Bool, covered: List<Subject> }

fn is_kept(outline: Outline, call: Call) -> Bool {
  part = outline.part(call.named.at)
  part.stands_alone and (call.is_otherwise or not part.written(:normal).is_empty())
}

// Returns the calls that there are once the region has said its sentence, if it can.
fn after_saying(outline: Outline, case: Case, region: Subject, calls: [Call]) -> List<Call>? {
  text = outline.part(region.at).written(:otherwise)
  if text.is_empty() or (region.sides != :both and text == OtherwiseText.for_both.text) {
    return none
  }

  sides = Side.all.filter(side => region.sides.has(side))
  found =
    outline.structures(region.at).flat_map(at => sides.map(side => case.finding(outline, at, side)))
  if found.has(:unreviewed) or found.all(it => it == :normal) { return none }

  taken = calls.filter(
    it => not is_kept(outline, it) and (region.sides == :both or it.named.sides == region.sides)
  )
  if taken.is_empty() { return none }

  is_on_each_side = sides.all(side => taken.any(it => it.named.sides.has(side)))
  if outline.is_sided(region.at) and not is_on_each_side { return none }

  said = Call { named: region, is_otherwise: true, covered: taken.flat_map(it => it.covered) }
  calls.filter(it => not taken.has(it)) + [said]
}

fn calls_in(outline: Outline, case: Case, mentions: [Mention], at: Size) -> List<Call> {
  var calls = mentions
    .filter(it => it.subject.at == at and it.finding == :normal)
    .map(it => Call { named: it.subject, is_otherwise: false, covered: [it.subject] })
  for inner in 0..outline.size() {
    if outline.parent(inner) == at { calls.append(calls_in(outline, case, mentions, inner)) }
  }

  if after_saying(outline, case, Subject { at, sides: :both }, calls) is some(left) { return left }
  if not outline.is_sided(at) { return calls }

  for sides in [Sides.right, :left] {
    calls = after_saying(outline, case, Subject { at, sides }, calls) else continue
  }

  calls
}

test "each “otherwise” sentence that's due is said, and takes over just what it should" (
  drawn: OtherwiseOutline,
  markings: List<Marking>,
) {
  outline = drawn.outline()
  for case in cases_from(outline, markings) {
    due = calls_in(outline, case, coverage.mentions(outline, case), root)
      .filter(it => it.is_otherwise)
    said = report.statements(outline, case)
    expect said.count(it => it.form is :otherwise(_)) == due.size
    for call in due {
      place = said.find_where(it => it.form == :otherwise(call.named)) else panic("it isn't said")
      expect said[place].subjects == call.covered.sorted_by(it => (it.at, Int(it.sides)))

      // Only an outer region's sentence can come back to this one.
      for later in said[place + 1..] {
        expect not outline.contains(call.named.at, later.remainder_of() else later.subjects[0].at)
      }
    }
  }
}

// Every description here can be shared, and only the abdomen has a sentence for one.
fn lender(outline: Outline, mention: Mention) -> Size {
  if mention.finding != :unseen { return root }

  outline.lineage(mention.subject.at)
      .first_where(at => not outline.part(at).written(:unseen).is_empty())
    else panic("the abdomen has a sentence")
}

test "two exceptions share a statement just if they match, in one region and from one lender" (
  drawn: OtherwiseOutline,
  markings: List<Marking>,
) {
  outline = drawn.outline()
  for case in cases_from(outline, markings) {
    said = report.statements(outline, case)
    exceptions = coverage.mentions(outline, case).filter(it => it.finding != :normal)
    for index, one in exceptions {
      for other in exceptions[..index] {
        is_match = one.finding == other.finding
          and outline.parent(one.subject.at) == outline.parent(other.subject.at)
          and lender(outline, one) == lender(outline, other)
        expect said.any(it => it.subjects.has(one.subject) and it.subjects.has(other.subject))
          == is_match
      }
    }
  }
}
