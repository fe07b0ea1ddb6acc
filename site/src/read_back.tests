// Checks the brief's three rules against finished prose, for drawn outlines and drawn sentences.
// The reader here sees only the text, and takes it for both sides unless it says which.
import ./findings { Case, Finding, Side }
import ./fixtures {
  bare_outline, bladder, cortex, liver, pelvis, position, report_of, spleen, ureter, write,
}
import ./generators { Marking, Position, Sprig, Sprigs, grown, marked, telltale }
import ./outline { Outline, root }
import ./part { Slot }

// Returns what a reader learns from the words that are said of a structure, in order. "Otherwise"
// means normal, unless something has been said of it already.
fn as_understood(words: [Text]) -> List<Text> {
  var learned = List<Text>()
  for word in words {
    if word != "otherwise" {
      learned.push(word)
    } else if learned.is_empty() {
      learned.push("normal")
    }
  }

  learned
}

fn words_due(finding: Finding) -> List<Text> {
  match finding {
    :normal => ["normal"]
    :abnormal(description) => [description]
    :unseen => ["unseen"]
    :unreviewed => []
  }
}

// What a reader takes from one name in a sentence. `side` is none for all of the part.
data Heard { at: Size, side: Side?, found: Text }

// Anything else before a name isn't English.
const qualifiers = ["both", "bilateral", "right", "left", "right-sided", "left-sided"]

fn hear_name(outline: Outline, written: [Str], says_both: Bool, found: Str) -> Heard {
  expect written[..written.size - 1].all(word => qualifiers.has(word))
  words = written.map(word => word.cut('-').0)
  name = words[words.size - 1]
  singular = name.strip_suffix("s") else name
  at = position(outline, singular)
  if words.any(word => word is "right" | "left" | "bilateral") { expect outline.is_sided(at) }
  if words.has("bilateral") { expect found is "cyst" | "stone" }

  side = if says_both or name != singular { none } else { Side.from_name(words[0]) }
  Heard { at, side, found }
}

fn hear_sentence(outline: Outline, sentence: Str) -> List<Heard> {
  (start, some(found)) = sentence.cut_last(' ') else panic("unread: {sentence}")
  (subject, some(verb)) = start.cut_last(' ') else panic("unread: {sentence}")
  heard = subject.replace(" and ", ",").split(',').list().map(item => {
    hear_name(outline, item.words().list(), subject.starts_with("both"), found)
  })

  (at, side) = (heard[0].at, heard[0].side)
  is_plural =
    heard.size > 1 or outline.part(at).is_plural or (outline.is_sided(at) and side is none)
  if verb == "looks" {
    expect heard.size == 1
  } else if verb != "noted" {
    expect verb == if is_plural { "are" } else { "is" }
  }

  heard
}

// A note in brackets is read as a sentence whose verb is "noted".
fn hear(outline: Outline, report: Str) -> List<Heard> {
  var heard = List<Heard>()
  for piece in report.lower_ascii().replace("]", ".").split('.') {
    sentence: Text = match piece.trim().strip_prefix("[no wording: ") {
      some(note) => note
        .replace(" abnormal, ", " noted ")
        .replace(" not seen", " noted unseen")
        .replace(" normal", " noted normal")
      none => piece.trim()
    }

    if not sentence.is_empty() { heard.append(hear_sentence(outline, sentence)) }
  }

  heard
}

// One true word for each reviewed side is all three rules: nothing is wrongly called normal,
// nothing is said twice or left out, and no name stands for two sides that differ.
fn expect_true_to_the_case(outline: Outline, case: Case) {
  heard = hear(outline, report_of(outline, case))
  for structure in outline.structures(root) {
    for side in Side.all {
      about = heard.filter(it => outline.contains(it.at, structure) and (it.side else side) == side)
      expect as_understood(about.map(it => it.found))
        == words_due(case.finding(outline, structure, side))
    }
  }
}

test "whatever the outline and the sentences, a reader learns each reviewed finding once" (
  whole: Sprig,
  sprigs: Sprigs,
  markings: List<Marking>,
) {
  outline = grown(whole, sprigs)

  // The first few markings leave most of the case normal, which is when the broad sentences are
  // used.
  for count in 0..=min(markings.size, 3) {
    expect_true_to_the_case(outline, marked(outline, markings[..count]))
  }

  expect_true_to_the_case(outline, marked(outline, markings))
}

// The second reader knows only the shared abdomen, whose parts have real names and plurals. These
// are the names by which it would take a sentence to speak of each structure on a side.
fn names_for(structure: Int, side: Side) -> List<Text> {
  urinary: List<Text> = ["abdomen", "urinary tract"]
  renal = urinary + ["kidneys", "{side.name} kidney"]
  match structure {
    fixtures.liver => ["abdomen", "liver"]
    fixtures.spleen => ["abdomen", "spleen"]
    fixtures.cortex => renal + ["renal cortices", "{side.name} renal cortex"]
    fixtures.pelvis => renal + ["renal pelves", "{side.name} renal pelvis"]
    fixtures.ureter => urinary + ["ureters", "{side.name} ureter"]
    else => urinary + ["bladder"]
  }
}

// Returns each name in the prose, with the word that it says of it.
fn hear_abdomen(report: Str) -> List<(Text, Text)> {
  var said = List<(Text, Text)>()
  notes_as_sentences = report.replace("[No wording:", "Of").replace("]", ".")
  for sentence in notes_as_sentences
      .replace("abnormal, ", "")
      .replace("not seen", "unseen")
      .split('.') {
    (names, some(word)) =
      (sentence.trim().strip_prefix("Of ") else continue).cut_last(' ') else continue
    for name in names.replace(" and ", ",").split(',') { said.push((name.trim(), word)) }
  }

  said
}

test "the abdomen's prose says each reviewed finding once, and nothing else" (
  written: List<(Position, Slot)>,
  markings: List<Marking>,
) {
  var outline = bare_outline()
  for (at, slot) in written { write(edit outline, at, slot, telltale(slot)) }
  case = marked(outline, markings)

  said = hear_abdomen(report_of(outline, case))
  for structure in [liver, spleen, cortex, pelvis, ureter, bladder] {
    for side in Side.all {
      words = said.filter(it => names_for(structure, side).has(it.0)).map(it => it.1)
      expect as_understood(words) == words_due(case.finding(outline, structure, side))
    }
  }
}
