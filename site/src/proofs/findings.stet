// What stays true as a mark is recorded, one site after another.
part of findings

// The sites include this one, under either side if it's a structure that has none.
spec fn is_among(outline: Outline, sites: [(Size, Side)], inner: Size, side: Side) -> Bool {
  sites.has((inner, side))
    or (not outline.is_sided(inner) and (sites.has((inner, :right)) or sites.has((inner, :left))))
}

spec fn Case.has_marked(
  self,
  was: Case,
  outline: Outline,
  done: [(Size, Side)],
  mark: Mark,
) -> Bool {
  every inner in 0..outline.size() {
    every side: Side {
      before = was.entered(outline, inner, side)
      is_changed = is_among(outline, done, inner, side) and before.mark() != mark
      @entered(outline, inner, side) == if is_changed { mark.finding() } else { before }
    }
  }
}

spec fn Case.has_set(
  self,
  was: Case,
  outline: Outline,
  done: [(Size, Side)],
  finding: Finding,
) -> Bool {
  every inner in 0..outline.size() {
    every side: Side {
      @entered(outline, inner, side)
        == if is_among(outline, done, inner, side) {
          finding
        } else {
          was.entered(outline, inner, side)
        }
    }
  }
}

// Each of these parts has a structure that isn't normal, on those sides.
spec fn Case.has_no_normal_among(self, outline: Outline, parts: [(Size, Sides)]) -> Bool {
  every (at, sides) in parts {
    any inner in 0..outline.size() {
      any side: Side {
        reaches(outline, at, sides, inner, side) and @entered(outline, inner, side) != :normal
      }
    }
  }
}

// These parts include each one that was an exception in the earlier outline, on its own sides.
spec fn Case.has_exceptions_among(
  self,
  outline: Outline,
  earlier: Outline,
  parts: [(Size, Sides)],
) -> Bool {
  every before in 0..earlier.size() {
    every at in 0..outline.size() {
      every side: Side {
        if earlier.id(before) == outline.id(at)
            and @entered(earlier, before, side) is :abnormal(_) | :unseen {
          parts.has((at, sides_of(site(earlier, before, side).side)))
        }
      }
    }
  }
}

proof fn exceptions_still_show(
  case: Case,
  outline: Outline,
  was: Case,
  earlier: Outline,
  parts: [(Size, Sides)],
) {
  require was.has_exceptions_among(outline, earlier, parts)
  require case.has_no_normal_among(outline, parts)
  claim case.hides_no_exception(outline, was, earlier)
}
