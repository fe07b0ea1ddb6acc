// Gathers the mentions into statements, and puts those in reading order. A region's remaining
// normal parts share its list or an "otherwise" sentence, and its matching exceptions the one they
// borrow.
import ./coverage { Mention }
import ./findings { Case, Finding, Side }
import ./matching
import ./otherwise
import ./outline { Outline }
import ./rules { is_fit_to_say, times_due }
import ./subject { Subject }
import ./wording

part proofs/report

// How a statement speaks of its subjects: one by itself, in their region's list, in a sentence that
// they all borrow, or without their names in the "otherwise" sentence of a region round them.
pub type Form =
  | single
  | listed(region: Size)
  | matched(region: Size, lender: Size)
  | otherwise(region: Subject)

// One sentence of the report.
pub data Statement { subjects: List<Subject>, finding: Finding, form: Form } where subjects.size > 0

pub fn Statement.times_covering(self, outline: Outline, inner: Size, side: Side) -> Int {
  @subjects.count(subject => subject.covers(outline, inner, side))
}

// Returns the region whose remaining normal parts these are, if they are.
pub fn Statement.remainder_of(self) -> Size? {
  match @form {
    :listed(region) => region
    :otherwise(region) => region.at
    :single | :matched(_, _) => none
  }
}

// Returns what its sentence names, which isn't always what it covers.
pub fn Statement.named(self) -> List<Subject> {
  if @form is :otherwise(region) { [region] } else { @subjects }
}

spec fn Form.taker(self) -> Subject? {
  if self is :otherwise(region) { region } else { none }
}

// Parts are named together only in their own region, and in a sentence that each could have had.
pub spec fn Form.admits(
  self,
  outline: Outline,
  case: Case,
  subject: Subject,
  finding: Finding,
) -> Bool {
  subject.at < outline.size() and match self {
    :single => true
    :listed(region) => outline.parent(subject.at) == region
      and finding == :normal
      and wording.list(outline, subject) is not none
    :matched(region, lender) => outline.parent(subject.at) == region
      and matching.shareable(outline, subject, finding)?.at == lender
    :otherwise(region) => otherwise.may_take(outline, case, region, Mention { subject, finding })
  }
}

pub spec fn Statement.is_grouped_fairly(self, outline: Outline, case: Case) -> Bool {
  (@form != :single or @subjects.size == 1)
    and every subject in @subjects { @form.admits(outline, case, subject, @finding) }
}

// It names nothing that an "otherwise" sentence of a region without sides should have taken over.
spec fn Statement.defers_to_otherwise(self, outline: Outline, case: Case) -> Bool {
  every subject in @subjects {
    otherwise.is_taken_if_due(outline, case, Mention { subject, finding: @finding }, @form.taker())
  }
}

pub fn statements(outline: Outline, case: Case) -> List<Statement> {
  // Each statement is true of all that it speaks of, and no broader one could have been made.
  claim every statement in result {
    every subject in statement.subjects { is_fit_to_say(outline, case, subject, statement.finding) }
  }

  claim every statement in result { statement.is_grouped_fairly(outline, case) }
  claim every statement in result { statement.defers_to_otherwise(outline, case) }

  // A reviewed structure is covered exactly once on each side, and an unreviewed one never is.
  claim every structure in 0..outline.size() {
    every side: Side {
      if outline.is_structure(structure) {
        result.sum(statement => statement.times_covering(outline, structure, side))
          == times_due(outline, case, structure, side)
      }
    }
  }

  claim every later in 0..result.size {
    every earlier in 0..later {
      reading_order(outline, result[earlier]) <= reading_order(outline, result[later])
    }
  }

  var gathered = List<Statement>()
  mentions = coverage.mentions(outline, case)
  takers = otherwise.takers(outline, case, mentions)
  for done, mention in mentions {
    invariant every statement in gathered {
      every subject in statement.subjects {
        is_fit_to_say(outline, case, subject, statement.finding)
      }
    }

    invariant every statement in gathered { statement.is_grouped_fairly(outline, case) }
    invariant every statement in gathered { statement.defers_to_otherwise(outline, case) }
    invariant every structure in 0..outline.size() {
      every side: Side {
        gathered.sum(statement => statement.times_covering(outline, structure, side))
          == mentions[..done].count(it => it.subject.covers(outline, structure, side))
      }
    }

    gather(outline, edit gathered, mention, form_for(outline, mention, takers[done]))
  }

  gathered.sort_by(statement => reading_order(outline, statement))
  gathered
}

fn gather(outline: Outline, edit gathered: List<Statement>, mention: Mention, form: Form) {
  claim every structure in 0..outline.size() {
    every side: Side {
      gathered.sum(it => it.times_covering(outline, structure, side))
        == (old gathered).sum(it => it.times_covering(outline, structure, side))
          + (if mention.subject.covers(outline, structure, side) { 1 } else { 0 })
    }
  }

  claim every statement in gathered {
    every subject in statement.subjects {
      (Mention { subject, finding: statement.finding } == mention and statement.form == form)
        or any earlier in old gathered {
          earlier.finding == statement.finding
            and earlier.form == statement.form
            and earlier.subjects.has(subject)
        }
    }
  }

  spec by_itself = Statement { subjects: [mention.subject], finding: mention.finding, form }
  claim every case: Case {
    if by_itself.is_grouped_fairly(outline, case)
        and every it in old gathered { it.is_grouped_fairly(outline, case) } {
      every it in gathered { it.is_grouped_fairly(outline, case) }
    }
  }

  Mention { subject, finding } = mention
  shared = gathered.find_where(it => it.form == form and it.finding == finding)
  if form != :single and shared is some(index) {
    gathered[index].subjects.push(subject)
  } else {
    gathered.push(Statement { subjects: [subject], finding, form })
  }
}

fn form_for(outline: Outline, mention: Mention, taker: Subject?) -> Form {
  if taker is some(outer) { return :otherwise(outer) }

  Mention { subject, finding } = mention
  region = outline.parent(subject.at) else return :single
  if finding == :normal and wording.can_be_listed(outline, subject) { return :listed(region) }

  lent = matching.shareable(outline, subject, finding) else return :single
  :matched(region, lent.at)
}

// A list comes after all that's inside its region, since it speaks of what remains, and "otherwise"
// comes after that. Where two regions end together, the inner one's are first.
fn reading_order(outline: Outline, statement: Statement) -> (Int, Int, Int) {
  earliest = statement.subjects.min_by(it => it.at) else panic("a statement has a subject")
  region = statement.remainder_of() else return (earliest.at, 0, 0)
  turn = if statement.form is :otherwise(it) { 1 + Int(it.sides) } else { 0 }
  (outline.end(region) - 1, outline.size() - region, turn)
}

// The harm that must never happen: a reader takes a structure for normal when it isn't.
pub proof fn nothing_is_wrongly_called_normal(
  outline: Outline,
  case: Case,
  structure: Size,
  side: Side,
) {
  require structure < outline.size() and outline.is_structure(structure)
  require case.finding(outline, structure, side) != :normal
  claim every statement in statements(outline, case) {
    every subject in statement.subjects {
      not (statement.finding == :normal and subject.covers(outline, structure, side))
    }
  }
}

// Nor does one statement speak for two sides that differ, even if only in their descriptions.
pub proof fn only_matching_sides_are_combined(outline: Outline, case: Case, structure: Size) {
  require structure < outline.size() and outline.is_structure(structure)
  require case.finding(outline, structure, :right) != case.finding(outline, structure, :left)
  claim every statement in statements(outline, case) {
    every right in statement.subjects {
      every left in statement.subjects {
        not (right.covers(outline, structure, :right) and left.covers(outline, structure, :left))
      }
    }
  }
}

// A reader takes "otherwise" to mean all of the region that hasn't been spoken of yet. So whatever
// isn't normal there has been, truly.
pub proof fn otherwise_follows_every_exception(
  outline: Outline,
  case: Case,
  place: Size,
  structure: Size,
  side: Side,
) {
  spec said = statements(outline, case)
  spec finding = case.finding(outline, structure, side)

  require structure < outline.size() and outline.is_structure(structure) and finding != :normal
  require place < said.size
    and said[place].form is :otherwise(region)
    and region.covers(outline, structure, side)

  claim finding != :unreviewed
  claim any earlier in 0..place {
    said[earlier].finding == finding and said[earlier].times_covering(outline, structure, side) > 0
  }

  prove finding != :unreviewed
  prove any index in 0..said.size { said[index].times_covering(outline, structure, side) > 0 }
  prove every index in 0..said.size {
    if said[index].times_covering(outline, structure, side) > 0 { said[index].finding == finding }
  } by {
    says_what_it_covers(outline, case, said[index], structure, side)
  }

  prove every index in 0..said.size {
    if said[index].times_covering(outline, structure, side) > 0 { index < place }
  } by {
    exception_is_read_first(outline, case, said[index], said[place], structure, side)
  }
}
