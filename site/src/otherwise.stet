// Decides which normal parts go unnamed, because a region's "otherwise" sentence takes them over.
import ./coverage { Mention }
import ./findings { Case, Mark, Side, sites }
import ./outline { Outline }
import ./rules { has_mark, is_reviewed_with_exception }
import ./subject { Subject, on_any_sides }
import ./wording

// The region's sentence could be said in this case, and could stand for the mention.
pub spec fn may_take(outline: Outline, case: Case, region: Subject, mention: Mention) -> Bool {
  opaque

  region.at < outline.size()
    and (region.sides == :both or outline.is_sided(region.at))
    and wording.otherwise(outline, region) is not none
    and is_reviewed_with_exception(outline, case, region)
    and mention.finding == :normal
    and region.includes(outline, mention.subject)
    and not wording.keeps_its_own(outline, mention.subject)
}

// Returns the region, and the sides of it, that take over each mention, if any do.
pub fn takers(outline: Outline, case: Case, mentions: [Mention]) -> List<Subject?> {
  claim are_fair(outline, case, mentions, result)

  var taken_by: List<Subject?> = List.filled(mentions.size, none)

  // Inner regions go first, so that an outer one can take over their sentences. A region's two
  // sides together come before each by itself, and leave those nothing to take.
  for at in reverse 0..outline.size() {
    if outline.part(at).written(:otherwise).is_blank() { continue }
    for region in on_any_sides(outline, at) {
      take_over(outline, case, region, mentions, edit taken_by)
    }
  }

  taken_by
}

spec fn are_fair(outline: Outline, case: Case, mentions: [Mention], taken_by: [Subject?]) -> Bool {
  taken_by.size == mentions.size and every index, taker in taken_by {
    if taker is some(region) { may_take(outline, case, region, mentions[index]) }
  }
}

fn take_over(
  outline: Outline,
  case: Case,
  region: Subject,
  mentions: [Mention],
  edit taken_by: List<Subject?>,
) {
  proved require region.at < outline.size()
    and (region.sides == :both or outline.is_sided(region.at))
  proved require are_fair(outline, case, mentions, taken_by)
  claim are_fair(outline, case, mentions, taken_by)

  if not is_called_for(outline, case, region) or wording.otherwise(outline, region) is none {
    return
  }

  open = List
    .filled_by(mentions.size, index => index)
    .filter(index => is_open_to(outline, region, mentions[index], taken_by[index]))
  for side in Side.all {
    if region.sides.has(side) and not open.any(index => mentions[index].subject.sides.has(side)) {
      return
    }
  }

  for index in open {
    invariant are_fair(outline, case, mentions, taken_by)

    taken_by[index] = region
  }
}

// `taker` is the inner region that has the mention so far. Its sentence goes whole or not at all.
fn is_open_to(outline: Outline, region: Subject, mention: Mention, taker: Subject?) -> Bool {
  if taker is some(inner) {
    return region.includes(outline, inner) and not outline.part(inner.at).stands_alone
  }

  mention.finding == :normal
    and region.includes(outline, mention.subject)
    and not wording.keeps_its_own(outline, mention.subject)
}

fn is_called_for(outline: Outline, case: Case, region: Subject) -> Bool {
  claim result == is_reviewed_with_exception(outline, case, region)

  marks = marks_in(outline, case, region)
  (marks.has(:abnormal) or marks.has(:unseen)) and not marks.has(:unreviewed)
}

// Returns the mark of each structure in the region, on each of those sides.
pub fn marks_in(outline: Outline, case: Case, region: Subject) -> List<Mark> {
  claim every mark: Mark { result.has(mark) == has_mark(outline, case, region, mark) }

  sites(outline, region.at, region.sides)
    .map(((at, side)) => case.entered(outline, at, side).mark())
}
