// Works out what the editor shows beneath each of a part's sentences.
import ./findings { Finding, Sides }
import ./gaps
import ./naming { Names }
import ./outline { Outline }
import ./part { Slot }
import ./problems { Problem }
import ./prose
import ./subject { Subject }
import ./wording { Wording }

// One line beneath a field.
pub type Preview =
  // What the report would say. `lender` is the region whose sentence it is, if it isn't the part's.
  | says(text: Text, lender: Size?)
  // There's no sentence, and no case needs one.
  | unneeded
  // There's no sentence, and some case needs one.
  | gap
  | gap_on_one_side(cause: Problem?)
  // There's a sentence, which is passed over.
  | never_used(Problem)
  | not_for_one_side(Problem)
  | not_for_both_sides(Problem)

// Returns the slots that can have an effect for this part.
pub fn slots(outline: Outline, at: Size) -> List<Slot> {
  Slot.all.filter(slot => match slot {
    :normal_one_side => outline.is_sided(at)
    :remaining | :otherwise => not outline.is_structure(at)
    else => true
  })
}

// The checkbox is offered if the part's region has a list, or any region round it has "otherwise"
// wording. Once it's set it can change the report without those, so it stays until she clears it.
pub fn shows_stands_alone(outline: Outline, at: Size) -> Bool {
  if outline.part(at).stands_alone { return true }

  region = outline.parent(at) else return false
  not outline.part(region).written(:remaining).is_blank()
    or outline.lineage(region).any(outer => not outline.part(outer).written(:otherwise).is_blank())
}

// A part's field, with the problems that its lines have to explain.
data Field { at: Size, slot: Slot, for_both_sides: Problem?, pair_in_the_way: Problem? }

// Returns what the report would say in each situation that the slot is for, and then why its
// sentence is passed over in any of them.
pub fn of(names: Names, at: Size, slot: Slot) -> List<Preview> {
  outline = names.outline
  if problems.in_field(outline, at, slot) is some(problem) { return [:never_used(problem)] }

  // A pair's name can leave a gap in the field for one side, but it's typed in "When normal".
  if slot == :normal_one_side {
    pair = pair_in_the_way(outline, at, :normal)
    return Field { at, slot, for_both_sides: none, pair_in_the_way: pair }.examples(names)
  }

  field = Field {
    at,
    slot,
    for_both_sides: problem_for_both_sides(outline, at, slot),
    pair_in_the_way: pair_in_the_way(outline, at, slot),
  }

  var previews = field.examples(names)
  if field.for_both_sides is some(problem) { previews.push(:not_for_both_sides(problem)) }
  if field.pair_in_the_way is some(problem) and not previews.has(:gap_on_one_side(problem)) {
    previews.push(:not_for_one_side(problem))
  }

  previews
}

fn problem_for_both_sides(outline: Outline, at: Size, slot: Slot) -> Problem? {
  problems.for_subject(outline, try wording.written(outline, at, slot), Subject {
    at,
    sides: :both,
  })
}

// Returns the first pair's name that is all that keeps a sentence from one side. That's the part's
// own sentence, and then the one that this field gives to each part inside it.
fn pair_in_the_way(outline: Outline, at: Size, slot: Slot) -> Problem? {
  // A sentence that can't serve both sides is never found for them, so it's passed along.
  is_passed_over = problem_for_both_sides(outline, at, slot) is not none
  passed_over = if is_passed_over { wording.written(outline, at, slot) } else { none }
  for inner in at..outline.end(at) {
    if not outline.is_sided(inner) { continue }

    found = if inner == at {
      copy passed_over else own_for_both_sides(outline, at, slot)
    } else if passed_over is some(it) and slot is :abnormal | :unseen and it.sentence.has(:name) {
      copy passed_over
    } else {
      given_for_both_sides(outline, at, slot, inner)
    }

    problem =
      problems.for_subject(outline, found else continue, Subject { at: inner, sides: :right })
    if problem is some(:names_pair(_)) { return problem }
  }

  none
}

// Returns what's said of a part in the slot's situation, which may be a region's sentence.
fn own_for_both_sides(outline: Outline, at: Size, slot: Slot) -> Wording? {
  pair = Subject { at, sides: :both }
  match slot {
    :normal | :normal_one_side => wording.find(outline, pair, :normal)
    :abnormal => wording.find(outline, pair, :abnormal)
    :unseen => wording.find(outline, pair, :unseen)
    :otherwise => wording.otherwise(outline, pair)
    :remaining => none
  }
}

// Returns the region's list or lent sentence, if that's what is said of the part inside it.
fn given_for_both_sides(outline: Outline, region: Size, slot: Slot, inner: Size) -> Wording? {
  found = try match slot {
    :remaining => wording.list(outline, Subject { at: inner, sides: :both })
    :abnormal | :unseen => own_for_both_sides(outline, inner, slot)
    :normal | :normal_one_side | :otherwise => none
  }

  if found.at == region { found } else { none }
}

fn Field.examples(self, names: Names) -> List<Preview> {
  match @slot {
    :normal => @example(names, :both, :normal)
    :normal_one_side => @example(names, :right, :normal)
    :remaining => [list_example(names, @at)]
    :otherwise => otherwise_examples(names, @at)
    :abnormal => @exception_examples(names, :abnormal("a lesion"))
    :unseen => @exception_examples(names, :unseen)
  }
}

fn Field.exception_examples(self, names: Names, finding: Finding) -> List<Preview> {
  both = @example(names, :both, finding)
  if not names.outline.is_sided(@at) or both == [:gap] { return both }

  right = @example(names, :right, finding)
  if right == both { return both }

  // Two examples from the same region only need to credit it once.
  if both is [:says(text, lender)] and right is [:says(_, same)] and lender == same {
    return [Preview.says(text, none)] + right
  }

  both + right
}

// Returns one line, or none where it would call a sentence unneeded that's in fact passed over.
fn Field.example(self, names: Names, sides: Sides, finding: Finding) -> List<Preview> {
  outline = names.outline
  subject = Subject { at: @at, sides }
  if wording.find(outline, subject, finding.mark()) is some(found) {
    lender = if found.at == @at { none } else { some(found.at) }
    return [:says(prose.say(names, found, [subject], finding), lender)]
  }

  is_gap = gaps.of(outline, @at)
    .any(gap => gap.mark == finding.mark() and (sides != :both or not gap.is_one_sided))
  if is_gap {
    return [if sides == :both { :gap } else { :gap_on_one_side(@pair_in_the_way) }]
  }

  if @for_both_sides is none { [:unneeded] } else { [] }
}

fn otherwise_examples(names: Names, at: Size) -> List<Preview> {
  outline = names.outline
  found = wording.written(outline, at, :otherwise) else return [:unneeded]
  tried: List<Sides> = if outline.is_sided(at) { [:both, :right] } else { [:both] }
  tried.filter_map(sides => {
    subject = Subject { at, sides }
    match problems.for_subject(outline, found, subject) {
      none => Preview.says(prose.say(names, found, [subject], :normal), none)

      // No other field or gap would tell her this. Any other problem is explained further down.
      some(:side_not_stated) => Preview.not_for_one_side(:side_not_stated)
      some(_) => none
    }
  })
}

// The example takes the region's first part to be the exception.
fn list_example(names: Names, region: Size) -> Preview {
  outline = names.outline
  var listed = List<Subject>()
  for at in region + 1..outline.end(region) {
    subject = Subject { at, sides: :both }
    if outline.parent(at) == region and wording.can_be_listed(outline, subject) {
      listed.push(subject)
    }
  }

  if listed.size > 1 { listed.remove(0) }
  found = wording.list(outline, listed.first() else return :unneeded) else return :unneeded
  :says(prose.say(names, found, listed, :normal), none)
}
