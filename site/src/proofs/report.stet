// Why an "otherwise" sentence comes after the exceptions in its region.
part of report

// An exception's statement stands no later than the structure that it's about.
proof fn exception_is_read_first(
  outline: Outline,
  case: Case,
  exception: Statement,
  rest: Statement,
  structure: Size,
  side: Side,
) {
  require exception.is_grouped_fairly(outline, case) and rest.is_grouped_fairly(outline, case)
  require rest.form is :otherwise(region) and region.covers(outline, structure, side)
  claim if exception.finding != :normal and exception.times_covering(outline, structure, side) > 0 {
    reading_order(outline, exception) < reading_order(outline, rest)
  }
}

proof fn says_what_it_covers(
  outline: Outline,
  case: Case,
  statement: Statement,
  structure: Size,
  side: Side,
) {
  require structure < outline.size() and outline.is_structure(structure)
  require every subject in statement.subjects {
    is_fit_to_say(outline, case, subject, statement.finding)
  }

  claim if statement.times_covering(outline, structure, side) > 0 {
    statement.finding == case.finding(outline, structure, side)
  }
}
