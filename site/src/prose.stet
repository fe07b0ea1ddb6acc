// Turns a report's statements into sentences and paragraphs.
import ./findings { Case, Finding, Side }
import ./matching
import ./naming { Names }
import ./opening { Opening }
import ./outline { Outline, root }
import ./part { Slot }
import ./report { Statement }
import ./rules { has_wording, is_side_word, suits, suits_the_rest }
import ./sentence { Filling }
import ./subject { Subject }
import ./wording { Wording }

part proofs/prose

// `wording` is none if she has supplied none, and the text is then a note in brackets.
pub data Line { statement: Statement, wording: Wording?, text: Text }

pub fn Line.is_gap(self) -> Bool { @wording is none }

// Returns the part and the slot in which to reword this line. For a list, an "otherwise" sentence
// or one that several parts borrow, that's the region that it's written in.
pub fn Line.source(self) -> (Size, Slot) {
  subject = @statement.subjects[0]
  match @wording {
    some(it) if it.slot is :remaining | :otherwise or @statement.subjects.size > 1 =>
      (it.at, it.slot)
    some(it) => (subject.at, it.slot)
    none => (subject.at, wording.slot_for(@statement.finding.mark(), subject.sides != :both))
  }
}

pub data Paragraph { lines: List<Line> }

// The line's sentence suits every subject that it names, and not just the first. So does the word
// that it's given for {side}. If it has no sentence, then none of hers would suit.
spec fn Line.is_worded_rightly(self, names: Names) -> Bool {
  opaque

  (subjects, finding) = (@statement.named(), @statement.finding)
  is_otherwise = @statement.form is :otherwise(_)
  found = @wording else return not is_otherwise
    and subjects.size == 1
    and not has_wording(names.outline, subjects[0], finding.mark())

  filling = filling_for(names, found, subjects, finding)
  @text == found.sentence.fill(filling) and every subject in subjects {
    is_suited = if is_otherwise {
      suits_the_rest(names.outline, found, subject)
    } else {
      suits(names.outline, found, subject, finding.mark())
    }

    is_suited
      and if found.sentence.has(:side) {
        is_side_word(filling.side, names.outline, subject, finding)
      }
  }
}

pub fn paragraphs(outline: Outline, case: Case) -> List<Paragraph> {
  // No line is added, dropped, repeated or reworded by being moved.
  claim is_permutation(result.flat_map(paragraph => paragraph.lines), lines(outline, case))
  claim if every at in 1..outline.size() { not outline.part(at).opens_report } {
    result == by_section(outline, case)
  }

  with_opening(outline, by_section(outline, case))
}

fn with_opening(outline: Outline, usual: [Paragraph]) -> List<Paragraph> {
  spec said = usual.flat_map(paragraph => paragraph.lines)
  spec statements = said.map(line => line.statement)
  spec moving = said.filter(line => opening.belongs(outline, statements, line.statement))
  spec kept = usual.map(paragraph => staying(outline, statements, paragraph.lines))

  // The lines that move come first. The rest keep their paragraphs, and each kind keeps its order.
  claim identical(result.flat_map(it => it.lines), moving + staying(outline, statements, said))
  claim result.map(it => it.lines) == ([moving] + kept).filter(it => it.size > 0)
  claim if moving.is_empty() and every it in usual { not it.lines.is_empty() } { result == usual }

  all_lines = usual.flat_map(it => it.lines)
  first = Opening(outline, all_lines.map(line => line.statement))
  moved = Paragraph { lines: all_lines.filter(line => first.has(outline, line.statement)) }
  left = usual.map(it => Paragraph {
    lines: it.lines.filter(line => not first.has(outline, line.statement)),
  })

  proof opening_sorts_the_lines(outline, statements, first, usual)
  proof paragraphs_keep_their_lines(outline, statements, usual, moved, left)
  ([moved] + left).filter(it => not it.lines.is_empty())
}

spec fn staying(outline: Outline, statements: [Statement], among: [Line]) -> [Line] {
  among.filter(line => not opening.belongs(outline, statements, line.statement))
}

// Returns the paragraphs as they are before any line moves to the opening one. Each is a run of
// lines about one top-level region.
fn by_section(outline: Outline, case: Case) -> List<Paragraph> {
  claim identical(result.flat_map(paragraph => paragraph.lines), lines(outline, case))
  claim every paragraph in result { not paragraph.lines.is_empty() }

  var written = List<Paragraph>(), open_section = root
  all_lines = lines(outline, case)
  for done, line in all_lines {
    invariant identical(written.flat_map(paragraph => paragraph.lines), all_lines[..done])

    section = section_of(outline, line.statement.remainder_of() else line.statement.subjects[0].at)
    if written.is_empty() or section != open_section { written.push(Paragraph { lines: [] }) }
    open_section = section
    written[written.size - 1].lines.push(line)
  }

  written
}

fn lines(outline: Outline, case: Case) -> List<Line> {
  // Each statement becomes one line, so the claims about statements hold of the lines too.
  claim result.map(line => line.statement) == report.statements(outline, case)
  claim every line in result { line.is_worded_rightly(Names(outline)) }

  names = Names(outline)
  statements = report.statements(outline, case)
  var written = List<Line>()
  for statement in statements { written.push(line_for(names, statement)) }

  written
}

pub fn plain_text(written: [Paragraph]) -> Text {
  written.map(paragraph => paragraph.lines.map(it => it.text).join(" ")).join("\n\n")
}

fn section_of(outline: Outline, at: Size) -> Size {
  outline.lineage(at).last_where(outer => outer != root) else root
}

// A list of one would be no shorter than the part's own sentence, so that's preferred.
fn line_for(names: Names, statement: Statement) -> Line {
  proved require any case: Case { statement.is_grouped_fairly(names.outline, case) }
  claim result.statement == statement and result.is_worded_rightly(names)

  (subjects, finding) = (statement.named(), statement.finding)
  found = match statement.form {
    :otherwise(region) => wording.otherwise(names.outline, region)
    :listed(_) if subjects.size > 1 => wording.list(names.outline, subjects[0])
    else => wording.find(names.outline, subjects[0], finding.mark())
  }

  prove every subject in subjects {
    if statement.form is :matched(_, _) and found is some(it) {
      suits(names.outline, it, subject, finding.mark())
    }
  } by {
    matching.is_lent_alike(names.outline, subjects[0], subject, finding)
  }

  text = match found {
    some(it) => say(names, it, subjects, finding)
    none => gap_note(names, subjects, finding)
  }

  Line { statement, wording: found, text }
}

pub fn say(names: Names, found: Wording, subjects: [Subject], finding: Finding) -> Text {
  found.sentence.fill(filling_for(names, found, subjects, finding))
}

fn filling_for(names: Names, found: Wording, subjects: [Subject], finding: Finding) -> Filling {
  claim is_side_word(result.side, names.outline, subjects[0], finding)

  is_plural = subjects.size > 1 or subjects[0].is_plural(names.outline)
  is_lent = found.slot != :remaining and found.at != subjects[0].at
  words = found.sentence.own_words(is_plural)
  Filling {
    subject: names.in_sentence(subjects, words, if is_lent { found.at } else { none }),
    is_plural,
    side: side_word(names.outline, subjects[0], finding),
    finding: description(finding),
  }
}

// The sentence supplies its own full stop.
fn description(finding: Finding) -> Str {
  typed = finding.description()
  if typed.is_empty() { "an abnormality" } else { typed.strip_suffix(".") else typed }
}

// "No bilateral effusion" would leave room for one on a single side, so only an abnormality is
// called bilateral.
fn side_word(outline: Outline, subject: Subject, finding: Finding) -> Text {
  if subject.sides != :both { return subject.sides.name }

  if subject.is_pair(outline) and finding is :abnormal(_) { "bilateral" } else { "" }
}

// The note stands in the report and is copied with it, so a finding never silently drops out.
fn gap_note(names: Names, subjects: [Subject], finding: Finding) -> Text {
  detail = if finding.description().is_empty() { "" } else { ", {finding.description()}" }
  "[No wording: {names.of(subjects)} {finding.mark().label}{detail}]"
}

// The harm, in terms of her own sentences. While a structure isn't normal, a normal sentence that's
// written for it, or for any region round it, only appears if it says that it's about the other
// side.
pub proof fn no_normal_sentence_hides_an_exception(
  outline: Outline,
  case: Case,
  structure: Size,
  side: Side,
) {
  require structure < outline.size() and outline.is_structure(structure)
  require case.finding(outline, structure, side) != :normal
  claim every line in lines(outline, case) {
    if line.wording is some(found)
        and found.slot is :normal | :normal_one_side
        and outline.contains(found.at, structure) {
      every subject in line.statement.subjects {
        not subject.sides.has(side)
          and outline.is_sided(found.at)
          and (found.sentence.has(:name) or found.sentence.has(:side))
      }
    }
  }
}

// Whichever parts open the report, nobody reads "otherwise" before what it's otherwise than.
pub proof fn otherwise_is_never_shown_ahead_of_an_exception(
  outline: Outline,
  case: Case,
  place: Size,
  structure: Size,
  side: Side,
) {
  spec shown = paragraphs(outline, case).flat_map(paragraph => paragraph.lines)
  spec finding = case.finding(outline, structure, side)

  require structure < outline.size() and outline.is_structure(structure) and finding != :normal
  require place < shown.size
    and shown[place].statement.form is :otherwise(region)
    and region.covers(outline, structure, side)

  claim any earlier in 0..place {
    shown[earlier].statement.finding == finding
      and shown[earlier].statement.times_covering(outline, structure, side) > 0
  }

  spec said = lines(outline, case)
  spec statements = report.statements(outline, case)
  prove every index in 0..said.size {
    if said[index].is_otherwise_of(outline, structure, side) {
      any earlier in 0..index { said[earlier].states(outline, structure, side, finding) }
    }
  } by {
    report.otherwise_follows_every_exception(outline, case, index, structure, side)
  }

  prove every one in said {
    every other in said {
      if one.is_otherwise_of(outline, structure, side)
          and opening.belongs(outline, statements, one.statement)
          and other.states(outline, structure, side, finding) {
        opening.belongs(outline, statements, other.statement)
      }
    }
  } by {
    opening.otherwise_brings_its_exceptions(
      outline, case, one.statement, other.statement, structure, side,
    )
  }

  moving_keeps_precedence(
    said,
    it => it.is_otherwise_of(outline, structure, side),
    it => it.states(outline, structure, side, finding),
    it => opening.belongs(outline, statements, it.statement),
  )
}
