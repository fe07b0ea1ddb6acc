import ./findings { Sides }
import ./fixtures { bare_outline, cortex, kidney, liver, pelvis, urinary_tract, write }
import ./outline { root }
import ./part { Part }

fn source(outline: Outline, at: Size, sides: Sides, mark: Mark) -> (Size, Slot)? {
  own(outline, Subject { at, sides }, mark).map(found => (found.at, found.slot))
}

test "a normal sentence that names no side is only used for both" {
  var outline = bare_outline()
  write(edit outline, kidney, :normal, "No hydronephrosis.")
  expect source(outline, kidney, :both, :normal) == some((kidney, Slot.normal))
  expect source(outline, kidney, :left, :normal) is none

  write(edit outline, kidney, :normal_one_side, `No {side} hydronephrosis.`)
  expect source(outline, kidney, :both, :normal) == some((kidney, Slot.normal))
  expect source(outline, kidney, :left, :normal) == some((kidney, Slot.normal_one_side))
}

test "each sentence of normal wording has to say which side, or refer back" {
  (mark, slot, text, is_used) = each(
    (Mark.normal, Slot.normal, `The {name} {is|are} normal. No stones.`, false),
    (Mark.normal, Slot.normal_one_side, `No stones! The {name} is normal`, false),
    (Mark.normal, Slot.normal, `The {name} {is|are} normal. No {side} stones.`, true),
    (Mark.normal, Slot.normal, `The {name} {is|are} normal. {It has|They have} no stones.`, true),
    (Mark.normal, Slot.normal, `The {name} {is|are} normal, at approx. 10.5 cm.`, true),
    (
      Mark.abnormal,
      Slot.abnormal,
      `The {name} {shows|show} {finding}. Follow-up is advised.`,
      true,
    ),
    (Mark.unseen, Slot.unseen, `No {side} kidney is seen. Please check the history.`, true),
  )
  var outline = bare_outline()
  write(edit outline, kidney, slot, text)
  expect (source(outline, kidney, :left, mark) is not none) == is_used
}

test "a sentence isn't used for one side of a pair that it names" {
  (text, is_used) = each(
    (`The {name}, like all Renal  Cortices.`, false),
    (`The {name}, within normal KIDNEYS.`, false),
    (`The {name}, within a normal kidney.`, true),
    (`The {name}, unlike subkidneys.`, true),
    (`The {name}, within the {kidney|kidneys}.`, true),
    (`Renal {name} cortices.`, true),
    // These aren't pairs that the cortex is in.
    (`The {name}, like the renal pelves.`, true),
    (`The {name}, as in most urinary tracts.`, true),
  )
  var outline = bare_outline()
  write(edit outline, cortex, :normal, text)
  expect (source(outline, cortex, :left, :normal) is not none) == is_used
  expect source(outline, cortex, :both, :normal) is not none
}

test "a pair inside the part counts at any depth, and is matched in the same way" {
  (text, is_used) = each(
    (`The {name}, with smooth Renal  CORTICES.`, false),
    (`The {name}, down to the papillae.`, false),
    (`The {name}, with a smooth renal cortex.`, true),
    (`The {name}, with {a smooth cortex|smooth renal cortices}.`, true),
    (`The {name}, with its pyramids.`, true),
    // This pair is beside the kidney.
    (`The {name}, above the ureters.`, true),
  )
  var outline = bare_outline()
  pyramids = outline.add(cortex, Part { name: "pyramids", is_plural: true })
  outline.add(pyramids, Part { name: "papilla" })
  write(edit outline, kidney, :normal, text)
  write(edit outline, root, :unseen, text)
  for mark in [Mark.normal, :unseen] {
    expect (source(outline, kidney, :left, mark) is not none) == is_used
    expect source(outline, kidney, :both, mark) is not none
  }
}

test "the name that counts is the one for both together, unless one side has it too" {
  var outline = bare_outline()
  outline.set_part(liver, Part { name: "ribs", is_plural: true, is_paired: true })
  write(edit outline, liver, :normal, `The {side} ribs are intact, as are the rib cages.`)
  expect source(outline, liver, :right, :normal) is not none
  outline.set_part(liver, Part { ..outline.part(liver), plural: " Ribs" })
  expect source(outline, liver, :right, :normal) is not none
  outline.set_part(liver, Part { ..outline.part(liver), plural: "rib cages" })
  expect source(outline, liver, :right, :normal) is none
}

test "a lent sentence or a list is passed over only for the pair that it names" {
  var outline = bare_outline()
  write(edit outline, root, :unseen, `The {name} {is|are} not seen.`)
  write(edit outline, urinary_tract, :unseen, `Gas hides the {name} and renal cortices.`)
  expect source(outline, cortex, :left, :unseen) == some((root, Slot.unseen))
  expect source(outline, pelvis, :left, :unseen) == some((urinary_tract, Slot.unseen))

  write(edit outline, kidney, :remaining, `The {parts} and renal cortices are normal.`)
  expect list(outline, Subject { at: cortex, sides: :left }) is none
  expect list(outline, Subject { at: pelvis, sides: :left }) is not none
}

test "the nearest region that would name a part lends it a sentence" {
  var outline = bare_outline()
  write(edit outline, root, :unseen, `The {name} {is|are} not seen.`)
  write(edit outline, kidney, :unseen, `Previous {side} nephrectomy.`)
  expect source(outline, kidney, :left, :unseen) == some((kidney, Slot.unseen))
  expect source(outline, cortex, :left, :unseen) == some((root, Slot.unseen))

  write(edit outline, kidney, :unseen, `The {name} {is|are} obscured.`)
  expect source(outline, cortex, :left, :unseen) == some((kidney, Slot.unseen))
}

test "normal wording isn't inherited, and a list takes only the region's own parts" {
  var outline = bare_outline()
  write(edit outline, root, :normal, `The {name} {is|are} normal.`)
  expect find(outline, Subject { at: liver, sides: :both }, :normal) is none

  write(edit outline, root, :remaining, `The {parts} {is|are} normal.`)
  expect find(outline, Subject { at: liver, sides: :both }, :normal) is not none
  expect find(outline, Subject { at: liver, sides: :both }, :unseen) is none
  expect find(outline, Subject { at: kidney, sides: :both }, :normal) is none
}

test "a subject is named by its sides" {
  outline = bare_outline()
  expect Subject { at: liver, sides: :both }.name(outline) == "liver"
  expect Subject { at: cortex, sides: :both }.name(outline) == "renal cortices"
  expect Subject { at: cortex, sides: :left }.name(outline) == "left renal cortex"
}
