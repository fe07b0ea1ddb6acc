import ./findings { Sides }
import ./fixtures { abdomen, bare_outline, cortex, kidney, liver, write }

fn source(outline: Outline, at: Size, sides: Sides, mark: Mark) -> (Size, Slot)? {
  own(outline, Subject { at, sides }, mark).map(found => (found.at, found.slot))
}

test "a sentence has to suit its slot" {
  expect read(:remaining, "All else is normal.") fails :missing(:parts)
  expect read(:abnormal, `The {name} is abnormal.`) fails :missing(:finding)
  expect read(:normal, `The {parts} are normal.`) fails :misplaced(:parts)
  expect read(:unseen, `No {finding}.`) fails :misplaced(:finding)
  expect read(:normal_one_side, "No stones.") fails :no_side
  expect read(:normal, `The {name`) fails :unreadable(:unmatched_brace)
}

test "a normal sentence that names no side is only used for both" {
  var outline = bare_outline()
  write(edit outline, kidney, :normal, "No hydronephrosis.")
  expect source(outline, kidney, :both, :normal) == some((kidney, Slot.normal))
  expect source(outline, kidney, :left, :normal) is none

  write(edit outline, kidney, :normal_one_side, `No {side} hydronephrosis.`)
  expect source(outline, kidney, :both, :normal) == some((kidney, Slot.normal))
  expect source(outline, kidney, :left, :normal) == some((kidney, Slot.normal_one_side))
}

test "the nearest region that would name a part lends it a sentence" {
  var outline = bare_outline()
  write(edit outline, abdomen, :unseen, `The {name} {is|are} not seen.`)
  write(edit outline, kidney, :unseen, `Previous {side} nephrectomy.`)
  expect source(outline, kidney, :left, :unseen) == some((kidney, Slot.unseen))
  expect source(outline, cortex, :left, :unseen) == some((abdomen, Slot.unseen))

  write(edit outline, kidney, :unseen, `The {name} {is|are} obscured.`)
  expect source(outline, cortex, :left, :unseen) == some((kidney, Slot.unseen))
}

test "normal wording isn't inherited, and a list takes only the region's own parts" {
  var outline = bare_outline()
  write(edit outline, abdomen, :normal, `The {name} {is|are} normal.`)
  expect find(outline, Subject { at: liver, sides: :both }, :normal) is none

  write(edit outline, abdomen, :remaining, `The {parts} {is|are} normal.`)
  expect find(outline, Subject { at: liver, sides: :both }, :normal) is not none
  expect find(outline, Subject { at: liver, sides: :both }, :unseen) is none
  expect find(outline, Subject { at: kidney, sides: :both }, :normal) is none
}

test "a subject is named by its sides" {
  outline = bare_outline()
  expect Subject { at: liver, sides: :both }.name(outline) == "liver"
  expect Subject { at: cortex, sides: :both }.name(outline) == "renal cortices"
  expect Subject { at: cortex, sides: :left }.name(outline) == "left renal cortex"
}
