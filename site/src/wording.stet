// Finds the sentence that the radiologist has supplied for a subject and a finding.
import ./findings { Mark }
import ./outline { Outline }
import ./part { Slot }
import ./rules {
  has_its_placeholders, has_wording, is_as_written, lacks_its_side, overstates, says_which_side,
  suits, suits_the_rest,
}
import ./sentence { Placeholder, Sentence, Unreadable }
import ./subject { Subject }

// Why a sentence can't be used in its slot.
pub type Problem =
  | unreadable(Unreadable)
  | missing(Placeholder)
  | misplaced(Placeholder)
  | no_side
  | no_otherwise

table allows(slot: Slot, placeholder: Placeholder) -> Bool {
  :remaining | :parts   => true
  :remaining | _        => false
  :abnormal  | :finding => true
  _          | :name    => true
  _          | :side    => true
  _          | _        => false
}

// Without these, a sentence would leave out the parts that it lists or the abnormality itself.
table needs(slot: Slot) -> Placeholder? {
  :remaining => :parts
  :abnormal  => :finding
  else       => none
}

// Returns the slot in which to write a part's own sentence for a situation.
pub table slot_for(mark: Mark, is_one_sided: Bool) -> Slot {
  :abnormal | _     => :abnormal
  :unseen   | _     => :unseen
  _         | true  => :normal_one_side
  _         | false => :normal
}

// A second sentence that calls something normal would vouch for the other side too. One that
// follows an exception, such as "Follow-up is advised.", needn't say which side.
pub fn serves_one_side(slot: Slot, sentence: Sentence, is_plural: Bool) -> Bool {
  sentence.can_be_one_sided(is_plural: is_plural)
    and (slot is :abnormal | :unseen or sentence.says_side_throughout(is_plural))
}

// `is_plural` is true if the part's name is a plural.
pub fn read(slot: Slot, text: Str, is_plural: Bool = false) -> Sentence {
  claim if succeeds {
    sentence.parse(text) == result
      and has_its_placeholders(slot, result)
      and if slot == :otherwise { result.allows_for_exceptions() }
  }

  parsed = sentence.parse(text) catch reason { fail Problem.unreadable(reason) }
  for placeholder in Placeholder.all {
    if parsed.has(placeholder) and not allows(slot, placeholder) {
      fail Problem.misplaced(placeholder)
    }
  }

  if needs(slot) is some(needed) and not parsed.has(needed) { fail Problem.missing(needed) }
  if slot == :normal_one_side and not serves_one_side(slot, parsed, is_plural) {
    fail Problem.no_side
  }

  if slot == :otherwise and not parsed.allows_for_exceptions() { fail Problem.no_otherwise }

  parsed
}

// A sentence, and the part and the slot that it's written in.
pub data Wording { at: Size, slot: Slot, sentence: Sentence }

// Returns a name such as "ovaries", if the sentence has one for both sides of the part, of a region
// round it or of anything inside it.
pub fn pair_named(outline: Outline, at: Size, sentence: Sentence) -> Text? {
  claim (result is not none) == overstates(outline, sentence, Subject { at, sides: :right })

  for outer in outline.lineage(at) {
    if pair_name_in(sentence, outline, outer) is some(name) { return name }
  }

  for inner in at + 1..outline.end(at) {
    if pair_name_in(sentence, outline, inner) is some(name) { return name }
  }

  none
}

fn pair_name_in(sentence: Sentence, outline: Outline, pair: Size) -> Text? {
  if not outline.is_sided(pair) { return none }

  name = try outline.part(pair).pair_name()
  if sentence.always_says(name) { name } else { none }
}

// Returns what's written in a slot, unless it's blank, has a problem or can't suit the subject.
fn usable(outline: Outline, at: Size, slot: Slot, subject: Subject) -> Wording? {
  claim if result is some(found) { says_which_side(outline, found, subject) }
  claim if result is some(found) { not overstates(outline, found.sentence, subject) }
  claim if result is some(found) { not lacks_its_side(outline, found.sentence, subject) }
  claim if result is some(found) {
    found.at == at and found.slot == slot and is_as_written(outline, found)
  }

  claim if result is none and (slot != :normal_one_side or subject.sides != :both) {
    every sentence: Sentence {
      not (is_as_written(outline, Wording { at, slot, sentence })
        and says_which_side(outline, Wording { at, slot, sentence }, subject)
        and not overstates(outline, sentence, subject)
        and not lacks_its_side(outline, sentence, subject))
    }
  }

  text = outline.part(at).written(slot)
  if text.is_blank() { return none }

  is_plural = outline.part(subject.at).is_plural
  parsed = read(slot, text, is_plural: is_plural) catch _ { return none }
  if subject.sides != :both and not serves_one_side(slot, parsed, is_plural) { return none }
  if subject.sides != :both and pair_named(outline, subject.at, parsed) is not none { return none }
  if subject.sides == :both and parsed.needs_a_side(subject.is_plural(outline)) { return none }

  Wording { at, slot, sentence: parsed }
}

// Returns the sentence that speaks of the subject by itself.
pub fn own(outline: Outline, subject: Subject, mark: Mark) -> Wording? {
  claim if result is some(found) { says_which_side(outline, found, subject) }
  claim if result is some(found) { not overstates(outline, found.sentence, subject) }
  claim if result is some(found) {
    suits(outline, found, subject, mark) and found.slot != :remaining
  }

  claim if result is none {
    every other: Wording {
      other.slot == :remaining or not suits(outline, other, subject, mark)
    }
  }

  match mark {
    :normal => own_normal(outline, subject)
    :abnormal => own_or_inherited(outline, subject, :abnormal)
    :unseen => own_or_inherited(outline, subject, :unseen)
    :unreviewed => none
  }
}

// Normal wording isn't inherited, since what's normal differs from one part to the next.
fn own_normal(outline: Outline, subject: Subject) -> Wording? {
  claim if result is some(found) {
    suits(outline, found, subject, :normal) and found.slot != :remaining
  }

  claim if result is none {
    every other: Wording {
      other.slot == :remaining or not suits(outline, other, subject, :normal)
    }
  }

  if subject.sides != :both and usable(outline, subject.at, :normal_one_side, subject) is some(it) {
    return it
  }

  usable(outline, subject.at, :normal, subject)
}

// A region lends its sentence to the parts inside it, but only one that would name them.
fn own_or_inherited(outline: Outline, subject: Subject, slot: Slot) -> Wording? {
  proved require slot is :abnormal | :unseen
  spec mark = if slot == :abnormal { Mark.abnormal } else { :unseen }
  claim if result is some(found) { suits(outline, found, subject, mark) }
  claim if result is none {
    every other: Wording { not suits(outline, other, subject, mark) }
  }

  lineage = outline.lineage(subject.at)
  for done, at in lineage {
    invariant every other: Wording {
      if suits(outline, other, subject, mark) { not lineage[..done].has(other.at) }
    }

    found = usable(outline, at, slot, subject) else continue
    if at == subject.at or found.sentence.has(:name) { return found }
  }

  none
}

// Returns the sentence in which the subject's region lists its remaining normal parts.
pub fn list(outline: Outline, subject: Subject) -> Wording? {
  claim if result is some(found) { says_which_side(outline, found, subject) }
  claim if result is some(found) { not overstates(outline, found.sentence, subject) }
  claim if result is some(found) {
    suits(outline, found, subject, :normal) and found.slot == :remaining
  }

  usable(outline, try outline.parent(subject.at), :remaining, subject)
}

// Returns the sentence that calls the rest of a region normal. One that has lost its parts may
// still have the text, but has no field for it.
pub fn otherwise(outline: Outline, region: Subject) -> Wording? {
  claim if result is some(found) { suits_the_rest(outline, found, region) }
  claim if result is none {
    every other: Wording { not suits_the_rest(outline, other, region) }
  }

  if outline.is_structure(region.at) {
    none
  } else {
    usable(outline, region.at, :otherwise, region)
  }
}

pub fn keeps_its_own(outline: Outline, subject: Subject) -> Bool {
  outline.part(subject.at).stands_alone and own_normal(outline, subject) is not none
}

pub fn can_be_listed(outline: Outline, subject: Subject) -> Bool {
  list(outline, subject) is not none and not keeps_its_own(outline, subject)
}

// Returns any sentence that could say this of the subject, whether by itself or in a list.
pub fn find(outline: Outline, subject: Subject, mark: Mark) -> Wording? {
  claim if result is some(found) { not overstates(outline, found.sentence, subject) }
  claim if result is some(found) { suits(outline, found, subject, mark) }

  // She's never told that wording is missing, or given a longer report, while a sentence would do.
  claim (result is not none) == has_wording(outline, subject, mark)

  if own(outline, subject, mark) is some(found) { return found }

  if mark == :normal { list(outline, subject) } else { none }
}
