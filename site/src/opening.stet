// Chooses the statements that open the report, because they answer the question that was asked.
import ./outline { Outline, root }
import ./report { Statement }
import ./subject { Subject }

// The whole examination has no tick that she could clear, so one that a file gives it is ignored.
pub fn is_ticked(outline: Outline, at: Size) -> Bool {
  at != root and outline.part(at).opens_report
}

// `regions` are those whose "otherwise" sentences cover something that's ticked.
pub type Opening { ticked: List<Subject>, regions: List<Subject> }

pub fn Opening.new(outline: Outline, statements: [Statement]) -> Opening {
  var ticked = List<Subject>(), regions = List<Subject>()
  for at in 0..outline.size() {
    if is_ticked(outline, at) { ticked.push(Subject { at, sides: :both }) }
  }

  for statement in statements {
    if statement.form is :otherwise(region) and speaks_of_any(outline, statement, ticked) {
      regions.push(region)
    }
  }

  Opening { ticked, regions }
}

// An "otherwise" sentence brings its exceptions, since it would mislead if it were read before
// them.
pub fn Opening.has(self, outline: Outline, statement: Statement) -> Bool {
  speaks_of_any(outline, statement, @ticked)
    or (statement.finding != :normal and speaks_of_any(outline, statement, @regions))
}

fn speaks_of_any(outline: Outline, statement: Statement, wanted: [Subject]) -> Bool {
  statement.subjects.any(subject => wanted.any(it => subject.overlaps(outline, it)))
}
