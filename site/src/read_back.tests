// Checks the brief's three rules against finished prose, for drawn outlines and drawn sentences.
// The reader here sees only the text, and takes it for both sides unless it says which.
import ./findings { Case, Side }
import ./fixtures { Marking, Position, as_understood, marked }
import ./outline { Outline, root }
import ./part { Part, Slot }
import ./prose

// The ways in which a sentence might say what it's about.
pub type Style =
  | by_placeholder
  | by_side
  | by_side_with_suffix
  | by_no_placeholder
  | naming_the_pair
  | saying_both
  | saying_both_if_one
  | saying_both_if_many

pub data Sprig {
  inside: Position,
  is_paired: Bool,
  is_plural: Bool,
  stands_alone: Bool,
  // Its "abnormal" and "not seen" sentences have only a singular verb.
  has_fixed_verb: Bool,
  normal: Style?,
  one_side: Style?,
  remaining: Style?,
  otherwise: Style?,
  abnormal: Style?,
  unseen: Style?,
}

pub type Sprigs = List<Sprig> where it.size <= 10

// Every sentence is its subject, its verb and one word for what was found.
fn sentence_for(part: Part, slot: Slot, style: Style, has_fixed_verb: Bool) -> Text {
  placeholder = if slot == :remaining { `{parts}` } else { `{name}` }
  subject: Text = match style {
    :by_placeholder => placeholder
    :by_side => "\{side} {part.name}"
    :by_side_with_suffix => "\{side}-sided {part.name}"
    :by_no_placeholder => part.name
    :naming_the_pair => "\{side} {part.plural_name()}"
    :saying_both => "both {placeholder}"
    :saying_both_if_one => "\{both|} {placeholder}"
    :saying_both_if_many => "\{|both} {placeholder}"
  }

  found = match slot {
    :abnormal => `{finding}`
    :unseen => "unseen"
    :otherwise => "otherwise"
    else => "normal"
  }

  verb = if has_fixed_verb and slot is :abnormal | :unseen { "looks" } else { `{is|are}` }
  "{subject} {verb} {found}"
}

// The parts are called p0, p1 and so on, so a pair is p1s unless its name is a plural already.
fn Sprig.part(self, number: Int) -> Part {
  var part = Part {
    name: "p{number}",
    is_paired: @is_paired,
    is_plural: @is_plural,
    stands_alone: @stands_alone,
  }

  for (slot, style) in [
    (Slot.normal, @normal),
    (Slot.normal_one_side, @one_side),
    (Slot.remaining, @remaining),
    (Slot.otherwise, @otherwise),
    (Slot.abnormal, @abnormal),
    (Slot.unseen, @unseen),
  ] {
    if style is some(it) {
      part.wording[slot] = sentence_for(part, slot, it, @has_fixed_verb)
    }
  }

  part
}

pub fn grown(whole: Sprig, sprigs: [Sprig]) -> Outline {
  var outline = Outline(whole.part(0))
  for sprig in sprigs {
    outline.add(sprig.inside % outline.size(), sprig.part(outline.size()))
  }

  outline
}

// What a reader takes from one name in a sentence. `side` is none for all of the part.
data Heard { at: Size, side: Side?, found: Text }

// Anything else before a name isn't English.
const qualifiers = ["both", "bilateral", "right", "left", "right-sided", "left-sided"]

fn hear_name(outline: Outline, written: [Str], says_both: Bool, found: Str) -> Heard {
  expect written[..written.size - 1].all(word => qualifiers.has(word))
  words = written.map(word => word.cut('-').0)
  name = words[words.size - 1]
  singular = name.strip_suffix("s") else name
  at = outline.nodes.find_where(node => node.part.name == singular) else panic("no part is {name}")
  if words.any(word => word is "right" | "left" | "bilateral") { expect outline.is_sided(at) }
  if words.has("bilateral") { expect found is "cyst" | "stone" }

  side = if says_both or name != singular { none } else { Side.from_name(words[0]) }
  Heard { at, side, found }
}

fn hear_sentence(outline: Outline, sentence: Str) -> List<Heard> {
  (start, some(found)) = sentence.cut_last(' ') else panic("unread: {sentence}")
  (subject, some(verb)) = start.cut_last(' ') else panic("unread: {sentence}")
  heard = subject.replace(" and ", ",").split(',').list().map(item => {
    hear_name(outline, item.words().list(), subject.starts_with("both"), found)
  })

  (at, side) = (heard[0].at, heard[0].side)
  is_plural =
    heard.size > 1 or outline.part(at).is_plural or (outline.is_sided(at) and side is none)
  if verb == "looks" {
    expect heard.size == 1
  } else if verb != "noted" {
    expect verb == if is_plural { "are" } else { "is" }
  }

  heard
}

// A note in brackets is read as a sentence whose verb is "noted".
fn hear(outline: Outline, report: Str) -> List<Heard> {
  var heard = List<Heard>()
  for piece in report.lower_ascii().replace("]", ".").split('.') {
    sentence: Text = match piece.trim().strip_prefix("[no wording: ") {
      some(note) => note
        .replace(" abnormal, ", " noted ")
        .replace(" not seen", " noted unseen")
        .replace(" normal", " noted normal")
      none => piece.trim()
    }

    if not sentence.is_empty() { heard.append(hear_sentence(outline, sentence)) }
  }

  heard
}

// One true word for each reviewed side is all three rules: nothing is wrongly called normal,
// nothing is said twice or left out, and no name stands for two sides that differ.
fn expect_true_to_the_case(outline: Outline, case: Case) {
  heard = hear(outline, prose.plain_text(prose.paragraphs(outline, case)))
  for structure in outline.structures(root) {
    for side in Side.all {
      expected: List<Text> = match case.finding(outline, structure, side) {
        :normal => ["normal"]
        :abnormal(description) => [description]
        :unseen => ["unseen"]
        :unreviewed => []
      }

      about = heard.filter(it => outline.contains(it.at, structure) and (it.side else side) == side)
      expect as_understood(about.map(it => it.found)) == expected
    }
  }
}

test "whatever the outline and the sentences, a reader learns each reviewed finding once" (
  whole: Sprig,
  sprigs: Sprigs,
  markings: List<Marking>,
) {
  outline = grown(whole, sprigs)
  fitted = markings.map(it => Marking { ..it, at: it.at % outline.size() })

  // The first few markings leave most of the case normal, which is when the broad sentences are
  // used.
  for count in 0..=min(fitted.size, 3) {
    expect_true_to_the_case(outline, marked(outline, fitted[..count]))
  }

  expect_true_to_the_case(outline, marked(outline, fitted))
}
