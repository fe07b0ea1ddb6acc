// What stays true as a mark is recorded, one site after another.
part of findings

// The sites include this one, under either side if it's a structure that has none.
spec fn is_among(outline: Outline, sites: [(Size, Side)], inner: Size, side: Side) -> Bool {
  sites.has((inner, side))
    or (not outline.is_sided(inner) and (sites.has((inner, :right)) or sites.has((inner, :left))))
}

spec fn Case.has_marked(
  self,
  was: Case,
  outline: Outline,
  done: [(Size, Side)],
  mark: Mark,
) -> Bool {
  every inner in 0..outline.size() {
    every side: Side {
      before = was.entered(outline, inner, side)
      is_changed = is_among(outline, done, inner, side) and before.mark() != mark
      @entered(outline, inner, side) == if is_changed { mark.finding() } else { before }
    }
  }
}

spec fn Case.has_set(
  self,
  was: Case,
  outline: Outline,
  done: [(Size, Side)],
  finding: Finding,
) -> Bool {
  every inner in 0..outline.size() {
    every side: Side {
      @entered(outline, inner, side)
        == if is_among(outline, done, inner, side) {
          finding
        } else {
          was.entered(outline, inner, side)
        }
    }
  }
}
