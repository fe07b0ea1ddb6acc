// Compares the report's statements with a plain model of the rules for "otherwise" sentences and
// for matching exceptions. The proofs mostly say that each is only used where it's safe, and this
// that it is used wherever it should be.
import ./coverage { Mention }
import ./findings { Case, Side, Sides }
import ./fixtures {
  Marking, Position, abdomen, kidney, marked, urinary_tract, worded_outline, write,
}
import ./outline { Outline, root }
import ./part { Part }
import ./report
import ./subject { Subject }

pub table Worded | text: Str {
  blank          | ""
  for_both       | "No other lesion."
  for_any_side   | `The {name} {is|are} otherwise normal.`
}

// With sides on the urinary tract, one region that has them is inside another.
pub data Drawn {
  outer: Worded,
  middle: Worded,
  inner: Worded,
  is_tract_paired: Bool,
  standing_alone: List<Position> where it.size <= 3,
  with_own_sentences: List<Position> where it.size <= 3,
}

pub fn Drawn.outline(self) -> Outline {
  var outline = worded_outline()
  outline.set_part(urinary_tract, Part {
    ..outline.part(urinary_tract),
    is_paired: @is_tract_paired,
  })

  for (at, worded) in [(abdomen, @outer), (urinary_tract, @middle), (kidney, @inner)] {
    write(edit outline, at, :otherwise, worded.text)
    write(edit outline, at, :normal, "")
  }

  for at in @standing_alone {
    outline.set_part(at, Part { ..outline.part(at), stands_alone: true })
  }

  for at in @with_own_sentences {
    write(edit outline, at, :normal, `Normal {name}.`)
    write(edit outline, at, :unseen, `No {name}.`)
  }

  outline
}

// Something that the report would call normal, and the mentions that it stands for.
data Call { named: Subject, is_otherwise: Bool, covered: List<Subject> }

fn is_kept(outline: Outline, call: Call) -> Bool {
  part = outline.part(call.named.at)
  part.stands_alone and (call.is_otherwise or not part.written(:normal).is_empty())
}

// Returns the calls that there are once the region has said its sentence, if it can.
fn after_saying(outline: Outline, case: Case, region: Subject, calls: [Call]) -> List<Call>? {
  text = outline.part(region.at).written(:otherwise)
  if text.is_empty() or (region.sides != :both and text == Worded.for_both.text) { return none }

  sides = Side.all.filter(side => region.sides.has(side))
  found =
    outline.structures(region.at).flat_map(at => sides.map(side => case.finding(outline, at, side)))
  if found.has(:unreviewed) or found.all(it => it == :normal) { return none }

  taken = calls.filter(
    it => not is_kept(outline, it) and (region.sides == :both or it.named.sides == region.sides)
  )
  if taken.is_empty() { return none }

  is_on_each_side = sides.all(side => taken.any(it => it.named.sides.has(side)))
  if outline.is_sided(region.at) and not is_on_each_side { return none }

  said = Call { named: region, is_otherwise: true, covered: taken.flat_map(it => it.covered) }
  calls.filter(it => not taken.has(it)) + [said]
}

fn calls_in(outline: Outline, case: Case, mentions: [Mention], at: Size) -> List<Call> {
  var calls = mentions
    .filter(it => it.subject.at == at and it.finding == :normal)
    .map(it => Call { named: it.subject, is_otherwise: false, covered: [it.subject] })
  for inner in 0..outline.size() {
    if outline.parent(inner) == at { calls.append(calls_in(outline, case, mentions, inner)) }
  }

  if after_saying(outline, case, Subject { at, sides: :both }, calls) is some(left) { return left }
  if not outline.is_sided(at) { return calls }

  for sides in [Sides.right, :left] {
    calls = after_saying(outline, case, Subject { at, sides }, calls) else continue
  }

  calls
}

// The first few markings leave most of the case normal, which is when these rules matter.
pub fn cases_from(outline: Outline, markings: [Marking]) -> List<Case> {
  List.filled_by(min(markings.size, 6), last => marked(outline, markings[..=last]))
}

test "each “otherwise” sentence that's due is said, and takes over just what it should" (
  drawn: Drawn,
  markings: List<Marking>,
) {
  outline = drawn.outline()
  for case in cases_from(outline, markings) {
    due = calls_in(outline, case, coverage.mentions(outline, case), root)
      .filter(it => it.is_otherwise)
    said = report.statements(outline, case)
    expect said.count(it => it.form is :otherwise(_)) == due.size
    for call in due {
      place = said.find_where(it => it.form == :otherwise(call.named)) else panic("it isn't said")
      expect said[place].subjects == call.covered.sorted_by(it => (it.at, Int(it.sides)))

      // Only an outer region's sentence can come back to this one.
      for later in said[place + 1..] {
        expect not outline.contains(call.named.at, later.remainder_of() else later.subjects[0].at)
      }
    }
  }
}

// Every description here can be shared, and only the abdomen has a sentence for one.
fn lender(outline: Outline, mention: Mention) -> Size {
  if mention.finding != :unseen { return abdomen }

  outline.lineage(mention.subject.at)
      .first_where(at => not outline.part(at).written(:unseen).is_empty())
    else panic("the abdomen has a sentence")
}

test "two exceptions share a statement just if they match, in one region and from one lender" (
  drawn: Drawn,
  markings: List<Marking>,
) {
  outline = drawn.outline()
  for case in cases_from(outline, markings) {
    said = report.statements(outline, case)
    exceptions = coverage.mentions(outline, case).filter(it => it.finding != :normal)
    for index, one in exceptions {
      for other in exceptions[..index] {
        is_match = one.finding == other.finding
          and outline.parent(one.subject.at) == outline.parent(other.subject.at)
          and lender(outline, one) == lender(outline, other)
        expect said.any(it => it.subjects.has(one.subject) and it.subjects.has(other.subject))
          == is_match
      }
    }
  }
}
