// Gathers the mentions into statements, so that a region's remaining normal parts share one list
// and its matching exceptions one sentence, and puts the statements in reading order.
import ./coverage { Mention }
import ./findings { Case, Finding, Side }
import ./matching
import ./outline { Outline }
import ./rules { is_fit_to_say, times_due }
import ./subject { Subject }
import ./wording

// How a statement speaks of its subjects: one by itself, in their region's list, or in a sentence
// that they all borrow.
pub type Form = alone | listed(region: Size) | matched(region: Size, lender: Size)

// One sentence of the report.
pub data Statement { subjects: List<Subject>, finding: Finding, form: Form } where subjects.size > 0

pub fn Statement.times_covering(self, outline: Outline, inner: Size, side: Side) -> Int {
  @subjects.count(subject => subject.covers(outline, inner, side))
}

// Returns the region whose remaining normal parts these are, if they are.
pub fn Statement.remainder_of(self) -> Size? {
  if @form is :listed(region) { region } else { none }
}

// Parts share a statement only in their own region, and in a sentence that each could have had.
pub spec fn Form.admits(self, outline: Outline, subject: Subject, finding: Finding) -> Bool {
  subject.at < outline.size() and match self {
    :alone => true
    :listed(region) => outline.parent(subject.at) == region
      and finding == :normal
      and wording.list(outline, subject) is not none
    :matched(region, lender) => outline.parent(subject.at) == region
      and matching.shareable(outline, subject, finding)?.at == lender
  }
}

pub spec fn Statement.is_grouped_fairly(self, outline: Outline) -> Bool {
  (@form != :alone or @subjects.size == 1)
    and every subject in @subjects { @form.admits(outline, subject, @finding) }
}

pub fn statements(outline: Outline, case: Case) -> List<Statement> {
  // Each statement is true of all that it speaks of, and no broader one could have been made.
  claim every statement in result {
    every subject in statement.subjects { is_fit_to_say(outline, case, subject, statement.finding) }
  }

  claim every statement in result { statement.is_grouped_fairly(outline) }

  // A reviewed structure is covered exactly once on each side, and an unreviewed one never is.
  claim every structure in 0..outline.size() {
    every side: Side {
      if outline.is_structure(structure) {
        result.sum(statement => statement.times_covering(outline, structure, side))
          == times_due(outline, case, structure, side)
      }
    }
  }

  var gathered = List<Statement>()
  mentions = coverage.mentions(outline, case)
  for done, mention in mentions {
    invariant every statement in gathered {
      every subject in statement.subjects {
        is_fit_to_say(outline, case, subject, statement.finding)
      }
    }

    invariant every statement in gathered { statement.is_grouped_fairly(outline) }
    invariant every structure in 0..outline.size() {
      every side: Side {
        gathered.sum(statement => statement.times_covering(outline, structure, side))
          == mentions[..done].count(it => it.subject.covers(outline, structure, side))
      }
    }

    gather(outline, edit gathered, mention, form_for(outline, mention))
  }

  gathered.sort_by(statement => reading_order(outline, statement))
  gathered
}

fn gather(outline: Outline, edit gathered: List<Statement>, mention: Mention, form: Form) {
  claim every structure in 0..outline.size() {
    every side: Side {
      gathered.sum(it => it.times_covering(outline, structure, side))
        == (old gathered).sum(it => it.times_covering(outline, structure, side))
          + (if mention.subject.covers(outline, structure, side) { 1 } else { 0 })
    }
  }

  claim every statement in gathered {
    every subject in statement.subjects {
      Mention { subject, finding: statement.finding } == mention or any earlier in old gathered {
        earlier.finding == statement.finding and earlier.subjects.has(subject)
      }
    }
  }

  spec alone = Statement { subjects: [mention.subject], finding: mention.finding, form }
  claim if alone.is_grouped_fairly(outline)
      and every it in old gathered { it.is_grouped_fairly(outline) } {
    every it in gathered { it.is_grouped_fairly(outline) }
  }

  Mention { subject, finding } = mention
  shared = gathered.find_where(it => it.form == form and it.finding == finding)
  if form != :alone and shared is some(index) {
    gathered[index].subjects.push(subject)
  } else {
    gathered.push(Statement { subjects: [subject], finding, form })
  }
}

fn form_for(outline: Outline, mention: Mention) -> Form {
  claim result.admits(outline, mention.subject, mention.finding)

  Mention { subject, finding } = mention
  region = outline.parent(subject.at) else return :alone
  if finding == :normal and wording.can_be_listed(outline, subject) { return :listed(region) }

  lent = matching.shareable(outline, subject, finding) else return :alone
  :matched(region, lent.at)
}

// A list comes after everything else in its region, since it speaks of what remains. Where two
// regions end together, the inner one's list is first.
fn reading_order(outline: Outline, statement: Statement) -> (Int, Int) {
  region = statement.remainder_of() else return (statement.subjects[0].at, 0)
  (outline.end(region) - 1, outline.size() - region)
}

// The harm that must never happen: a reader takes a structure for normal when it isn't.
pub proof fn nothing_is_wrongly_called_normal(
  outline: Outline,
  case: Case,
  structure: Size,
  side: Side,
) {
  require structure < outline.size() and outline.is_structure(structure)
  require case.finding(outline, structure, side) != :normal
  claim every statement in statements(outline, case) {
    every subject in statement.subjects {
      not (statement.finding == :normal and subject.covers(outline, structure, side))
    }
  }
}

// Nor does one statement speak for two sides that differ, even if only in their descriptions.
pub proof fn only_matching_sides_are_combined(outline: Outline, case: Case, structure: Size) {
  require structure < outline.size() and outline.is_structure(structure)
  require case.finding(outline, structure, :right) != case.finding(outline, structure, :left)
  claim every statement in statements(outline, case) {
    every right in statement.subjects {
      every left in statement.subjects {
        not (right.covers(outline, structure, :right) and left.covers(outline, structure, :left))
      }
    }
  }
}
