// Chooses the statements that open the report, because they answer the question that was asked.
import ./findings { Case, Side }
import ./outline { Outline, root }
import ./report { Statement }
import ./subject { Subject }

// The statement covers some structure of the part, on one of those sides.
spec fn covers_some_of(outline: Outline, statement: Statement, part: Subject) -> Bool {
  opaque

  any structure in 0..outline.size() {
    any side: Side {
      outline.is_structure(structure)
        and part.covers(outline, structure, side)
        and statement.times_covering(outline, structure, side) > 0
    }
  }
}

spec fn is_asked_for(outline: Outline, statement: Statement) -> Bool {
  any at in 1..outline.size() {
    outline.part(at).opens_report
      and covers_some_of(outline, statement, Subject { at, sides: :both })
  }
}

// It covers something that's pinned, or it's an exception to an "otherwise" sentence that does.
pub spec fn belongs(outline: Outline, statements: [Statement], statement: Statement) -> Bool {
  opaque

  is_asked_for(outline, statement) or any other in statements {
    other.form is :otherwise(region)
      and is_asked_for(outline, other)
      and statement.finding != :normal
      and covers_some_of(outline, statement, region)
  }
}

// A part is pinned if it opens the report. The whole examination has no checkbox to clear that
// with, so it's ignored if a file sets it there.
pub fn is_pinned(outline: Outline, at: Size) -> Bool {
  at != root and outline.part(at).opens_report
}

// `regions` are those whose "otherwise" sentences cover something that's pinned.
pub type Opening { pinned: List<Subject>, regions: List<Subject> }

pub fn Opening.new(outline: Outline, statements: [Statement]) -> Opening {
  claim every statement: Statement {
    result.has(outline, statement) == belongs(outline, statements, statement)
  }

  var pinned = List<Subject>(), regions = List<Subject>()
  for at in 0..outline.size() {
    invariant every part: Subject {
      pinned.has(part) == (part.sides == :both and part.at < at and is_pinned(outline, part.at))
    }

    if is_pinned(outline, at) { pinned.push(Subject { at, sides: :both }) }
  }

  for done, statement in statements {
    invariant every region: Subject {
      regions.has(region) == any other in statements[..done] {
        other.form == :otherwise(region) and is_asked_for(outline, other)
      }
    }

    if statement.form is :otherwise(region) and speaks_of_any(outline, statement, pinned) {
      regions.push(region)
    }
  }

  Opening { pinned, regions }
}

// An "otherwise" sentence brings its exceptions, since it would mislead if it were read before
// them.
pub fn Opening.has(self, outline: Outline, statement: Statement) -> Bool {
  speaks_of_any(outline, statement, @pinned)
    or (statement.finding != :normal and speaks_of_any(outline, statement, @regions))
}

fn speaks_of_any(outline: Outline, statement: Statement, wanted: [Subject]) -> Bool {
  claim result == any part in wanted { covers_some_of(outline, statement, part) }

  statement.subjects.any(subject => wanted.any(it => subject.overlaps(outline, it)))
}

pub proof fn otherwise_brings_its_exceptions(
  outline: Outline,
  case: Case,
  rest: Statement,
  exception: Statement,
  structure: Size,
  side: Side,
) {
  spec said = report.statements(outline, case)

  require structure < outline.size() and outline.is_structure(structure)
  require said.has(rest)
    and rest.form is :otherwise(region)
    and region.covers(outline, structure, side)
  require exception.finding != :normal and exception.times_covering(outline, structure, side) > 0

  claim if belongs(outline, said, rest) { belongs(outline, said, exception) }

  prove rest.finding == :normal
}
