// Turns a report's statements into sentences and paragraphs.
import ./findings { Case, Finding }
import ./naming { Names }
import ./outline { Outline, root }
import ./part { Slot }
import ./report { Statement }
import ./sentence { Filling }
import ./subject { Subject }
import ./wording { Wording }

// `wording` is none if she has supplied none, and the text is then a note in brackets.
pub data Line { statement: Statement, wording: Wording?, text: Text }

pub fn Line.is_gap(self) -> Bool { @wording is none }

// Returns the part and the slot in which to reword this line. For a list, that's the region.
pub fn Line.source(self) -> (Size, Slot) {
  subject = @statement.subjects[0]
  match @wording {
    some(it) if it.slot == :remaining => (it.at, it.slot)
    some(it) => (subject.at, it.slot)
    none => (subject.at, wording.slot_for(@statement.finding.mark(), subject.sides != :both))
  }
}

// `section` is the position of the top-level region that the paragraph is about.
pub data Paragraph { section: Size, lines: List<Line> }

pub fn paragraphs(outline: Outline, case: Case) -> List<Paragraph> {
  names = Names(outline)
  var written = List<Paragraph>()
  for statement in report.statements(outline, case) {
    section = section_of(outline, statement.region else statement.subjects[0].at)
    if written.last()?.section != section { written.push(Paragraph { section, lines: [] }) }
    written[written.size - 1].lines.push(line(names, statement))
  }

  written
}

pub fn plain_text(written: [Paragraph]) -> Text {
  written.map(paragraph => paragraph.lines.map(it => it.text).join(" ")).join("\n\n")
}

fn section_of(outline: Outline, at: Size) -> Size {
  outline.lineage(at).last_where(outer => outer != root) else root
}

// A list of one would be no shorter than the part's own sentence, so that's preferred.
fn line(names: Names, statement: Statement) -> Line {
  Statement { subjects, finding, .. } = statement
  found = match subjects {
    [only] => wording.find(names.outline, only, finding.mark())
    else => wording.list(names.outline, subjects[0])
  }

  text = match found {
    some(it) => say(names, it, subjects, finding)
    none => gap_note(names, subjects, finding)
  }

  Line { statement, wording: found, text }
}

pub fn say(names: Names, found: Wording, subjects: [Subject], finding: Finding) -> Text {
  is_plural = subjects.size > 1 or subjects[0].is_plural(names.outline)
  is_lent = found.slot != :remaining and found.at != subjects[0].at
  words = found.sentence.own_words(is_plural)
  found.sentence.fill(Filling {
    subject: names.in_sentence(subjects, words, if is_lent { found.at } else { none }),
    is_plural,
    side: side_word(names.outline, subjects[0], finding),
    finding: description(finding),
  })
}

// The sentence supplies its own full stop.
fn description(finding: Finding) -> Str {
  typed = finding.description()
  if typed.is_empty() { "an abnormality" } else { typed.strip_suffix(".") else typed }
}

// "No bilateral effusion" would leave room for one on a single side, so only an abnormality is
// called bilateral.
fn side_word(outline: Outline, subject: Subject, finding: Finding) -> Text {
  if subject.sides != :both { return subject.sides.name }

  if subject.is_pair(outline) and finding is :abnormal(_) { "bilateral" } else { "" }
}

// The note stands in the report and is copied with it, so a finding never silently drops out.
fn gap_note(names: Names, subjects: [Subject], finding: Finding) -> Text {
  detail = if finding.description().is_empty() { "" } else { ", {finding.description()}" }
  "[No wording: {names.of(subjects)} {finding.mark().label}{detail}]"
}
