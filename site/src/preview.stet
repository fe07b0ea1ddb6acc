// Works out what the editor shows beneath each of a part's sentences.
import ./findings { Finding, Mark, Sides }
import ./gaps
import ./naming { Names }
import ./outline { Outline }
import ./part { Slot }
import ./prose
import ./subject { Subject }
import ./wording { Wording }

// `lender` is the region whose sentence it is, if it isn't the part's own. `names_pair` explains
// why a sentence can't serve one side, and `is_gap` is true if no other does. `names_no_side` is
// the other reason, for a sentence that has no second field for one side. `needs_a_side` explains
// why a sentence serves nothing but one side.
pub type Preview =
  | says(text: Text, lender: Size?)
  | gap(Sides)
  | unneeded
  | names_pair(name: Text, is_gap: Bool)
  | names_no_side
  | needs_a_side

// Returns the slots that can have an effect for this part.
pub fn slots(outline: Outline, at: Size) -> List<Slot> {
  Slot.all.filter(slot => match slot {
    :normal_one_side => outline.is_sided(at)
    :remaining | :otherwise => not outline.is_structure(at)
    else => true
  })
}

// The tick is offered if the part's region has a list, or any region round it has "otherwise"
// wording. Once ticked it can change the report without those, so it stays until she clears it.
pub fn shows_stands_alone(outline: Outline, at: Size) -> Bool {
  if outline.part(at).stands_alone { return true }

  region = outline.parent(at) else return false
  not outline.part(region).written(:remaining).is_blank()
    or outline.lineage(region).any(outer => not outline.part(outer).written(:otherwise).is_blank())
}

// Returns what the report would say in each situation that the slot is for.
pub fn of(names: Names, at: Size, slot: Slot) -> List<Preview> {
  var previews = examples_for(names, at, slot)
  if slot != :normal_one_side and for_one_side_only(names.outline, at, slot) is not none {
    previews.retain(it => it != :unneeded)
    previews.push(:needs_a_side)
  }

  name = pair_in_the_way(names.outline, at, slot) else return previews
  if previews.find(:gap(:right)) is some(index) {
    previews[index] = :names_pair(name, true)
  } else if slot != :normal_one_side {
    previews.push(:names_pair(name, false))
  }

  previews
}

// Returns what the part has in the slot, if that can't be said of all of it for want of a side.
fn for_one_side_only(outline: Outline, at: Size, slot: Slot) -> Wording? {
  sentence = wording.read(slot, outline.part(at).written(slot)) catch _ { return none }
  is_plural = Subject { at, sides: :both }.is_plural(outline)
  if sentence.needs_a_side(is_plural) { Wording { at, slot, sentence } } else { none }
}

table mark_for(slot: Slot) -> Mark {
  :abnormal => :abnormal
  :unseen   => :unseen
  else      => :normal
}

// Returns the name that keeps a sentence from serving one side, when it otherwise could. That's the
// sentence which the part has for both sides, or the one which this slot gives to a part inside it.
fn pair_in_the_way(outline: Outline, at: Size, slot: Slot) -> Text? {
  // Such a sentence is never the one for both sides, so the search below wouldn't find it.
  own = for_one_side_only(outline, at, if slot == :normal_one_side { :normal } else { slot })
  is_lent = slot is :abnormal | :unseen and own is some(it) and it.sentence.has(:name)
  for inner in at..outline.end(at) {
    if not outline.is_sided(inner) { continue }

    pair = Subject { at: inner, sides: :both }
    chosen = match slot {
      _ if own is not none and (inner == at or is_lent) => copy own
      :remaining => wording.list(outline, pair)
      :otherwise => if inner == at { wording.otherwise(outline, pair) } else { none }
      else => wording.find(outline, pair, mark_for(slot))
    }

    found = chosen else continue
    is_shown_here = if inner == at {
      slot != :remaining
    } else {
      found.at == at and found.slot == slot
    }

    if is_shown_here
        and wording.serves_one_side(found.slot, found.sentence, outline.part(inner).is_plural)
        and wording.pair_named(outline, inner, found.sentence) is some(name) {
      return name
    }
  }

  none
}

fn examples_for(names: Names, at: Size, slot: Slot) -> List<Preview> {
  match slot {
    :normal => [example(names, at, :both, :normal)]
    :normal_one_side => [example(names, at, :right, :normal)]
    :remaining => [list_example(names, at)]
    :otherwise => otherwise_examples(names, at)
    :abnormal => exception_examples(names, at, :abnormal("a lesion"))
    :unseen => exception_examples(names, at, :unseen)
  }
}

fn otherwise_examples(names: Names, at: Size) -> List<Preview> {
  outline = names.outline
  (whole, right) = (Subject { at, sides: :both }, Subject { at, sides: :right })
  for_both = wording.otherwise(outline, whole)
  found = for_both else for_one_side_only(outline, at, :otherwise) else return [:unneeded]
  var examples = List<Preview>()
  if for_both is not none {
    examples.push(:says(prose.say(names, found, [whole], :normal), none))
  }

  if not outline.is_sided(at) { return examples }

  if wording.otherwise(outline, right) is not none {
    examples.push(:says(prose.say(names, found, [right], :normal), none))
  } else if not wording.serves_one_side(:otherwise, found.sentence, outline.part(at).is_plural) {
    examples.push(:names_no_side)
  }

  examples
}

fn exception_examples(names: Names, at: Size, finding: Finding) -> List<Preview> {
  var examples: List<Preview> = [example(names, at, :both, finding)]
  if names.outline.is_sided(at) and examples[0] is not :gap(_) {
    examples.push_unique(example(names, at, :right, finding))
  }

  // Two examples from the same region only need to credit it once.
  if examples is [:says(text, lender), :says(_, same)] and lender == same {
    examples[0] = :says(text, none)
  }

  examples
}

fn example(names: Names, at: Size, sides: Sides, finding: Finding) -> Preview {
  outline = names.outline
  subject = Subject { at, sides }
  if wording.find(outline, subject, finding.mark()) is some(found) {
    lender = if found.at == at { none } else { some(found.at) }
    return :says(prose.say(names, found, [subject], finding), lender)
  }

  is_gap = gaps.of(outline, at)
    .any(gap => gap.mark == finding.mark() and (sides != :both or not gap.is_one_sided))
  if is_gap { :gap(sides) } else { :unneeded }
}

// The example takes the region's first part to be the exception.
fn list_example(names: Names, region: Size) -> Preview {
  outline = names.outline
  var listed = List<Subject>()
  for at in region + 1..outline.end(region) {
    subject = Subject { at, sides: :both }
    if outline.parent(at) == region and wording.can_be_listed(outline, subject) {
      listed.push(subject)
    }
  }

  if listed.size > 1 { listed.remove(0) }
  found = wording.list(outline, listed.first() else return :unneeded) else return :unneeded
  :says(prose.say(names, found, listed, :normal), none)
}
