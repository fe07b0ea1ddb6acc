// Why just the right lines move to the opening, and why an "otherwise" sentence still comes after
// its exceptions once they have.
part of prose

// Sorting lines by the Opening is the same as sorting them by the rule.
proof fn opening_sorts_the_lines(
  outline: Outline,
  statements: [Statement],
  first: Opening,
  usual: [Paragraph],
) {
  spec said = usual.flat_map(it => it.lines)

  require every statement: Statement {
    first.has(outline, statement) == opening.belongs(outline, statements, statement)
  }

  claim identical(
    said.filter(line => first.has(outline, line.statement)),
    said.filter(line => opening.belongs(outline, statements, line.statement)),
  )
  claim every paragraph in usual {
    identical(
      paragraph.lines.filter(line => not first.has(outline, line.statement)),
      staying(outline, statements, paragraph.lines),
    )
  }

  claim if said.filter(line => opening.belongs(outline, statements, line.statement)).is_empty() {
    every it in usual { identical(staying(outline, statements, it.lines), it.lines) }
  }

  prove every paragraph in usual {
    if every line in paragraph.lines { not opening.belongs(outline, statements, line.statement) } {
      identical(staying(outline, statements, paragraph.lines), paragraph.lines)
    }
  }
}

// `left` has each paragraph's lines that stay. Dropping the empty paragraphs loses none of those.
proof fn paragraphs_keep_their_lines(
  outline: Outline,
  statements: [Statement],
  usual: [Paragraph],
  moved: Paragraph,
  left: [Paragraph],
) {
  spec said = usual.flat_map(it => it.lines)
  spec kept = usual.map(paragraph => staying(outline, statements, paragraph.lines))
  spec written = ([moved] + left).filter(it => not it.lines.is_empty())

  require left.size == usual.size and every index in 0..usual.size {
    identical(left[index].lines, staying(outline, statements, usual[index].lines))
  }

  claim identical(
    written.flat_map(it => it.lines),
    moved.lines + staying(outline, statements, said),
  )
  claim written.map(it => it.lines) == ([moved.lines] + kept).filter(it => it.size > 0)
  claim if moved.lines.is_empty() and every it in usual {
    not it.lines.is_empty() and identical(staying(outline, statements, it.lines), it.lines)
  } {
    written == usual
  }

  if usual.size > 0 {
    spec last = usual.size - 1
    paragraphs_keep_their_lines(outline, statements, usual[..last], moved, left[..last])
  }
}

// Each item that's `later` has one that's `earlier` somewhere before it.
spec fn is_preceded(said: [Line], later: fn(Line) -> Bool, earlier: fn(Line) -> Bool) -> Bool {
  every place in 0..said.size {
    if later(said[place]) {
      any index in 0..place { earlier(said[index]) }
    }
  }
}

// Moving some lines to the front keeps that so, if no later one goes without the earlier ones.
proof fn moving_keeps_precedence(
  said: [Line],
  later: fn(Line) -> Bool,
  earlier: fn(Line) -> Bool,
  moves: fn(Line) -> Bool,
) {
  spec moving = said.filter(moves)
  spec left = said.filter(it => not moves(it))

  require is_preceded(said, later, earlier)
  require every one in said {
    every other in said {
      if later(one) and moves(one) and earlier(other) { moves(other) }
    }
  }

  claim is_preceded(moving, later, earlier)
  claim moving.any(earlier) or is_preceded(left, later, earlier)
  claim is_preceded(moving + left, later, earlier)

  if said.size > 0 {
    spec before = said[..said.size - 1]
    moving_keeps_precedence(before, later, earlier, moves)
  }
}

spec fn Line.is_otherwise_of(self, outline: Outline, structure: Size, side: Side) -> Bool {
  @statement.form is :otherwise(region) and region.covers(outline, structure, side)
}

spec fn Line.states(self, outline: Outline, structure: Size, side: Side, finding: Finding) -> Bool {
  @statement.finding == finding and @statement.times_covering(outline, structure, side) > 0
}
