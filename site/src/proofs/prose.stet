// Why an "otherwise" sentence still comes after its exceptions once lines have moved to the
// opening.
part of prose

// Each item that's `later` has one that's `earlier` somewhere before it.
spec fn is_preceded(said: [Line], later: fn(Line) -> Bool, earlier: fn(Line) -> Bool) -> Bool {
  every place in 0..said.size {
    if later(said[place]) {
      any index in 0..place { earlier(said[index]) }
    }
  }
}

// Moving some lines to the front keeps that so, if no later one goes without the earlier ones.
proof fn moving_keeps_precedence(
  said: [Line],
  later: fn(Line) -> Bool,
  earlier: fn(Line) -> Bool,
  moves: fn(Line) -> Bool,
) {
  spec moving = said.filter(moves)
  spec left = said.filter(it => not moves(it))

  require is_preceded(said, later, earlier)
  require every one in said {
    every other in said {
      if later(one) and moves(one) and earlier(other) { moves(other) }
    }
  }

  claim is_preceded(moving, later, earlier)
  claim moving.any(earlier) or is_preceded(left, later, earlier)
  claim is_preceded(moving + left, later, earlier)

  if said.size > 0 {
    spec before = said[..said.size - 1]
    moving_keeps_precedence(before, later, earlier, moves)
  }
}

spec fn Line.is_otherwise_of(self, outline: Outline, structure: Size, side: Side) -> Bool {
  @statement.form is :otherwise(region) and region.covers(outline, structure, side)
}

spec fn Line.states(self, outline: Outline, structure: Size, side: Side, finding: Finding) -> Bool {
  @statement.finding == finding and @statement.times_covering(outline, structure, side) > 0
}
