// The drawn outlines and cases that several tests share. They're made out of few enough choices
// that they often coincide.
import ./findings { Case, Finding, Sides }
import ./fixtures {
  kidney, make_stand_alone, normal_but, set_paired, urinary_tract, worded_outline, write,
}
import ./outline { Outline, root }
import ./part { Part, Slot }

pub type Position = Int where 0 <= it <= 8
pub type Choice = normal | cyst | stone | unseen | unreviewed
pub data Marking { at: Position, sides: Sides, choice: Choice }

// Returns a case that is normal apart from the markings. Their positions wrap round in an outline
// that has fewer parts.
pub fn marked(outline: Outline, markings: [Marking]) -> Case {
  normal_but(
    outline,
    markings.map(it => (it.at % outline.size(), it.sides, finding_for(it.choice))),
  )
}

table finding_for(choice: Choice) -> Finding {
  :normal     => :normal
  :cyst       => :abnormal("cyst")
  :stone      => :abnormal("stone")
  :unseen     => :unseen
  :unreviewed => :unreviewed
}

// The first few markings leave most of the case normal, which is when "otherwise" sentences matter.
pub fn cases_from(outline: Outline, markings: [Marking]) -> List<Case> {
  List.filled_by(min(markings.size, 6), last => marked(outline, markings[..=last]))
}

// The ways in which a sentence might say what it's about.
pub type Style =
  | by_placeholder
  | by_side
  | by_side_with_suffix
  | by_no_placeholder
  | naming_the_pair
  | saying_both
  | saying_both_if_one
  | saying_both_if_many

// A part to add to a drawn outline, with any style of sentence in any slot.
pub data Sprig {
  inside: Position,
  is_paired: Bool,
  is_plural: Bool,
  stands_alone: Bool,
  // Its "abnormal" and "not seen" sentences have only a singular verb.
  has_fixed_verb: Bool,
  normal: Style?,
  one_side: Style?,
  remaining: Style?,
  otherwise: Style?,
  abnormal: Style?,
  unseen: Style?,
}

pub type Sprigs = List<Sprig> where it.size <= 10

// Every sentence is its subject, its verb and one word for what was found.
fn sentence_for(part: Part, slot: Slot, style: Style, has_fixed_verb: Bool) -> Text {
  placeholder = if slot == :remaining { `{parts}` } else { `{name}` }
  subject: Text = match style {
    :by_placeholder => placeholder
    :by_side => "\{side} {part.name}"
    :by_side_with_suffix => "\{side}-sided {part.name}"
    :by_no_placeholder => part.name
    :naming_the_pair => "\{side} {part.plural_name()}"
    :saying_both => "both {placeholder}"
    :saying_both_if_one => "\{both|} {placeholder}"
    :saying_both_if_many => "\{|both} {placeholder}"
  }

  found = match slot {
    :abnormal => `{finding}`
    :unseen => "unseen"
    :otherwise => "otherwise"
    else => "normal"
  }

  verb = if has_fixed_verb and slot is :abnormal | :unseen { "looks" } else { `{is|are}` }
  "{subject} {verb} {found}"
}

// The parts are called p0, p1 and so on, so a pair is p1s unless its name is a plural already.
fn Sprig.part(self, number: Int) -> Part {
  var part = Part {
    name: "p{number}",
    is_paired: @is_paired,
    is_plural: @is_plural,
    stands_alone: @stands_alone,
  }

  for (slot, style) in [
    (Slot.normal, @normal),
    (Slot.normal_one_side, @one_side),
    (Slot.remaining, @remaining),
    (Slot.otherwise, @otherwise),
    (Slot.abnormal, @abnormal),
    (Slot.unseen, @unseen),
  ] {
    if style is some(it) {
      part.wording[slot] = sentence_for(part, slot, it, @has_fixed_verb)
    }
  }

  part
}

pub fn grown(whole: Sprig, sprigs: [Sprig]) -> Outline {
  var outline = Outline(whole.part(0))
  for sprig in sprigs {
    outline.add(sprig.inside % outline.size(), sprig.part(outline.size()))
  }

  outline
}

pub table OtherwiseText | text: Str {
  blank                 | ""
  for_both              | "No other lesion."
  for_any_side          | `The {name} {is|are} otherwise normal.`
}

// The shared abdomen, with "otherwise" wording at three levels. With sides on the urinary tract,
// one region that has them is inside another.
pub data OtherwiseOutline {
  outer: OtherwiseText,
  middle: OtherwiseText,
  inner: OtherwiseText,
  is_tract_paired: Bool,
  standing_alone: List<Position> where it.size <= 3,
  with_own_sentences: List<Position> where it.size <= 3,
}

pub fn OtherwiseOutline.outline(self) -> Outline {
  var outline = worded_outline()
  set_paired(edit outline, urinary_tract, @is_tract_paired)
  for (at, worded) in [(root, @outer), (urinary_tract, @middle), (kidney, @inner)] {
    write(edit outline, at, :otherwise, worded.text)
    write(edit outline, at, :normal, "")
  }

  for at in @standing_alone { make_stand_alone(edit outline, at) }

  for at in @with_own_sentences {
    write(edit outline, at, :normal, `Normal {name}.`)
    write(edit outline, at, :unseen, `No {name}.`)
  }

  outline
}

// Each of these ends with what it says was found, so that a test can read the prose back.
pub table telltale(slot: Slot) -> Str {
  :normal          => `Of {name} normal`
  :normal_one_side => `Of {name} normal`
  :remaining       => `Of {parts} normal`
  :otherwise       => `Of {name} otherwise`
  :abnormal        => `Of {name} {finding}`
  :unseen          => `Of {name} unseen`
}
