// Decides which normal parts go unnamed, because a region's "otherwise" sentence takes them over.
import ./coverage { Mention }
import ./findings { Case, Mark, Side, sites }
import ./outline { Outline }
import ./rules { has_mark, is_reviewed_with_exception }
import ./subject { Subject, on_any_sides }
import ./wording

// The region's sentence could be said in this case, and could stand for the mention.
pub spec fn may_take(outline: Outline, case: Case, region: Subject, mention: Mention) -> Bool {
  opaque

  region.at < outline.size()
    and (region.sides == :both or outline.is_sided(region.at))
    and wording.otherwise(outline, region) is not none
    and is_reviewed_with_exception(outline, case, region)
    and mention.finding == :normal
    and region.includes(outline, mention.subject)
    and not wording.keeps_its_own(outline, mention.subject)
}

// The region has no sides, and says its sentence if there's anything for it to take over.
spec fn is_due(outline: Outline, case: Case, at: Size) -> Bool {
  region = Subject { at, sides: :both }
  not outline.is_sided(at)
    and wording.otherwise(outline, region) is not none
    and is_reviewed_with_exception(outline, case, region)
}

// If the mention calls something in the region normal, it's taken over by that region or by one
// round it, unless it, or the inner region that has it, stands alone.
spec fn is_settled_for(outline: Outline, at: Size, mention: Mention, taker: Subject?) -> Bool {
  if mention.finding == :normal and outline.contains(at, mention.subject.at) {
    match taker {
      some(region) => outline.contains(region.at, at) or outline.part(region.at).stands_alone
      none => wording.keeps_its_own(outline, mention.subject)
    }
  }
}

// No region without sides leaves its sentence unsaid while it could stand for the mention.
pub spec fn is_taken_if_due(
  outline: Outline,
  case: Case,
  mention: Mention,
  taker: Subject?,
) -> Bool {
  opaque

  every at in 0..outline.size() {
    if is_due(outline, case, at) { is_settled_for(outline, at, mention, taker) }
  }
}

// Returns the region, and the sides of it, that take over each mention, if any do.
pub fn takers(outline: Outline, case: Case, mentions: [Mention]) -> List<Subject?> {
  claim are_fair(outline, case, mentions, result)
  claim every index, taker in result { is_taken_if_due(outline, case, mentions[index], taker) }

  var taken_by: List<Subject?> = List.filled(mentions.size, none)

  // Inner regions go first, so that an outer one can take over their sentences. A region's two
  // sides together come before each by itself, and leave those nothing to take.
  for at in reverse 0..outline.size() {
    invariant are_settled_from(outline, case, at, mentions, taken_by)

    if outline.part(at).written(:otherwise).is_blank() { continue }
    for done, region in on_any_sides(outline, at) {
      invariant are_settled_from(
        outline,
        case,
        if done == 0 { at + 1 } else { at },
        mentions,
        taken_by,
      )

      take_over(outline, case, region, mentions, edit taken_by)
    }
  }

  taken_by
}

spec fn are_fair(outline: Outline, case: Case, mentions: [Mention], taken_by: [Subject?]) -> Bool {
  taken_by.size == mentions.size and every index, taker in taken_by {
    if taker is some(region) { may_take(outline, case, region, mentions[index]) }
  }
}

// Each region from this position on has had its turn.
spec fn are_settled_from(
  outline: Outline,
  case: Case,
  first: Int,
  mentions: [Mention],
  taken_by: [Subject?],
) -> Bool {
  every at in first..outline.size() {
    every index, taker in taken_by {
      if is_due(outline, case, at) { is_settled_for(outline, at, mentions[index], taker) }
    }
  }
}

fn take_over(
  outline: Outline,
  case: Case,
  region: Subject,
  mentions: [Mention],
  edit taken_by: List<Subject?>,
) {
  proved require region.at < outline.size()
    and (region.sides == :both or outline.is_sided(region.at))
  proved require are_fair(outline, case, mentions, taken_by)
  proved require are_settled_from(outline, case, region.at + 1, mentions, taken_by)
  claim are_fair(outline, case, mentions, taken_by)
  claim are_settled_from(outline, case, region.at, mentions, taken_by)

  if not is_called_for(outline, case, region) or wording.otherwise(outline, region) is none {
    return
  }

  open = List
    .filled_by(mentions.size, index => index)
    .filter(index => is_open_to(outline, region, mentions[index], taken_by[index]))
  prove every it in 0..mentions.size {
    open.has(it) == is_open_to(outline, region, mentions[it], taken_by[it])
  }

  // A pair with something on just one side is left for that side's own sentence.
  is_on_each_side = Side.all.all(side => open.any(it => mentions[it].subject.sides.has(side)))
  if region.is_pair(outline) and not is_on_each_side { return }

  for done, index in open {
    invariant are_fair(outline, case, mentions, taken_by)
    invariant every it in 0..mentions.size {
      taken_by[it] == if open[..done].has(it) { some(region) } else { (old taken_by)[it] }
    }

    taken_by[index] = region
  }
}

// `taker` is the inner region that has the mention so far. Its sentence goes whole or not at all.
fn is_open_to(outline: Outline, region: Subject, mention: Mention, taker: Subject?) -> Bool {
  if taker is some(inner) {
    return region.includes(outline, inner) and not outline.part(inner.at).stands_alone
  }

  mention.finding == :normal
    and region.includes(outline, mention.subject)
    and not wording.keeps_its_own(outline, mention.subject)
}

fn is_called_for(outline: Outline, case: Case, region: Subject) -> Bool {
  claim result == is_reviewed_with_exception(outline, case, region)

  marks = marks_in(outline, case, region)
  (marks.has(:abnormal) or marks.has(:unseen)) and not marks.has(:unreviewed)
}

// Returns the mark of each structure in the region, on each of those sides.
pub fn marks_in(outline: Outline, case: Case, region: Subject) -> List<Mark> {
  claim every mark: Mark { result.has(mark) == has_mark(outline, case, region, mark) }

  sites(outline, region.at, region.sides)
    .map(((at, side)) => case.entered(outline, at, side).mark())
}
