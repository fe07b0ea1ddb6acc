// Finds the sentence that the radiologist has supplied for a subject and a finding.
import ./findings { Mark }
import ./outline { Outline }
import ./part { Slot }
import ./problems
import ./rules { fits_the_sides, has_wording, is_as_written, suits, suits_the_rest }
import ./sentence { Sentence }
import ./subject { Subject }

// Returns the slot in which to write a part's own sentence for a situation.
pub table slot_for(mark: Mark, is_one_sided: Bool) -> Slot {
  :abnormal | _     => :abnormal
  :unseen   | _     => :unseen
  _         | true  => :normal_one_side
  _         | false => :normal
}

// A sentence, and the part and the slot that it's written in.
pub data Wording { at: Size, slot: Slot, sentence: Sentence }

// Returns what's written in a slot, unless it's blank or can't be read.
pub fn written(outline: Outline, at: Size, slot: Slot) -> Wording? {
  text = outline.part(at).written(slot)
  if text.is_blank() { return none }

  Wording { at, slot, sentence: problems.read(slot, text) catch _ { return none } }
}

// Returns what's written in a slot, if it can be said of the subject. problems.stet says why not.
fn usable(outline: Outline, at: Size, slot: Slot, subject: Subject) -> Wording? {
  claim if result is some(found) { fits_the_sides(outline, found, subject) }
  claim if result is some(found) {
    found.at == at and found.slot == slot and is_as_written(outline, found)
  }

  claim if result is none {
    every sentence: Sentence {
      other = Wording { at, slot, sentence }
      not (is_as_written(outline, other) and fits_the_sides(outline, other, subject))
    }
  }

  found = try written(outline, at, slot)
  if problems.for_subject(outline, found, subject) is none { found } else { none }
}

// Returns the sentence that speaks of the subject by itself.
pub fn own(outline: Outline, subject: Subject, mark: Mark) -> Wording? {
  claim if result is some(found) {
    suits(outline, found, subject, mark) and found.slot != :remaining
  }

  claim if result is none {
    every other: Wording {
      other.slot == :remaining or not suits(outline, other, subject, mark)
    }
  }

  match mark {
    :normal => own_normal(outline, subject)
    :abnormal => own_or_inherited(outline, subject, :abnormal)
    :unseen => own_or_inherited(outline, subject, :unseen)
    :unreviewed => none
  }
}

// Normal wording isn't inherited, since what's normal differs from one part to the next.
fn own_normal(outline: Outline, subject: Subject) -> Wording? {
  claim if result is some(found) {
    suits(outline, found, subject, :normal) and found.slot != :remaining
  }

  claim if result is none {
    every other: Wording {
      other.slot == :remaining or not suits(outline, other, subject, :normal)
    }
  }

  if subject.sides != :both and usable(outline, subject.at, :normal_one_side, subject) is some(it) {
    return it
  }

  usable(outline, subject.at, :normal, subject)
}

// A region lends its sentence to the parts inside it, but only one that would name them.
fn own_or_inherited(outline: Outline, subject: Subject, slot: Slot) -> Wording? {
  proved require slot is :abnormal | :unseen
  spec mark = if slot == :abnormal { Mark.abnormal } else { :unseen }
  claim if result is some(found) { suits(outline, found, subject, mark) }
  claim if result is none {
    every other: Wording { not suits(outline, other, subject, mark) }
  }

  lineage = outline.lineage(subject.at)
  for done, at in lineage {
    invariant every other: Wording {
      if suits(outline, other, subject, mark) { not lineage[..done].has(other.at) }
    }

    found = usable(outline, at, slot, subject) else continue
    if at == subject.at or found.sentence.has(:name) { return found }
  }

  none
}

// Returns the sentence in which the subject's region lists its remaining normal parts.
pub fn list(outline: Outline, subject: Subject) -> Wording? {
  claim if result is some(found) {
    suits(outline, found, subject, :normal) and found.slot == :remaining
  }

  usable(outline, try outline.parent(subject.at), :remaining, subject)
}

// Returns the sentence that calls the rest of a region normal. One that has lost its parts may
// still have the text, but has no field for it.
pub fn otherwise(outline: Outline, region: Subject) -> Wording? {
  claim if result is some(found) { suits_the_rest(outline, found, region) }
  claim if result is none {
    every other: Wording { not suits_the_rest(outline, other, region) }
  }

  if outline.is_structure(region.at) {
    none
  } else {
    usable(outline, region.at, :otherwise, region)
  }
}

pub fn keeps_its_own(outline: Outline, subject: Subject) -> Bool {
  outline.part(subject.at).stands_alone and own_normal(outline, subject) is not none
}

pub fn can_be_listed(outline: Outline, subject: Subject) -> Bool {
  list(outline, subject) is not none and not keeps_its_own(outline, subject)
}

// Returns any sentence that could say this of the subject, whether by itself or in a list.
pub fn find(outline: Outline, subject: Subject, mark: Mark) -> Wording? {
  claim if result is some(found) { suits(outline, found, subject, mark) }

  // She's never told that wording is missing, or given a longer report, while a sentence would do.
  claim (result is not none) == has_wording(outline, subject, mark)

  if own(outline, subject, mark) is some(found) { return found }

  if mark == :normal { list(outline, subject) } else { none }
}
