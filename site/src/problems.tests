import ./fixtures { bare_outline, kidney, write }

test "a sentence has to suit its slot" {
  expect read(:remaining, "All else is normal.") fails :missing(:parts)
  expect read(:abnormal, `The {name} is abnormal.`) fails :missing(:finding)
  expect read(:normal, `The {parts} are normal.`) fails :misplaced(:parts)
  expect read(:remaining, `The {side} {parts} are normal.`) fails :misplaced(:side)
  expect read(:unseen, `No {finding}.`) fails :misplaced(:finding)
  expect read(:normal, `The {name`) fails :unreadable(:unmatched_brace)
}

test "each problem with sides keeps a sentence from just the sides that it would get wrong" {
  (text, for_one, for_both): (Str, Problem?, Problem?) = each(
    (`No {side} stones.`, none, none),
    ("No stones.", some(Problem.side_not_stated), none),
    (`No {side} stones in the kidneys.`, some(Problem.names_pair("kidneys")), none),
    (`No stones on the {side}.`, none, some(Problem.side_after_the)),
  )
  var outline = bare_outline()
  found = Wording { at: kidney, slot: :normal, sentence: read(:normal, text) }
  expect for_subject(outline, found, Subject { at: kidney, sides: :left }) == for_one
  expect for_subject(outline, found, Subject { at: kidney, sides: :both }) == for_both

  // Only the field for one side has no other use for the sentence.
  for slot in [Slot.normal, :normal_one_side] { write(edit outline, kidney, slot, text) }
  expect in_field(outline, kidney, :normal) is none
  expect in_field(outline, kidney, :normal_one_side) == for_one
}
