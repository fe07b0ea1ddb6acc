// The capitals and full stops that the page supplies.
import ./fixtures { chest_lower_zone, chest_with, first_paragraph_but, pleural_space }
import ./samples

test "a later sentence gets its capital, and no stop is doubled" {
  (written, said) = each(
    (
      `No {side} effusion. {name} {is|are} clear.`,
      "No right effusion. Right pleural space is clear.",
    ),
    (
      `No {side} effusion. (The {name} {is|are} clear.)`,
      "No right effusion. (The right pleural space is clear.)",
    ),
    ("No \{side} effusion.\u{a0}", "No right effusion."),
  )
  outline = chest_with(pleural_space, :normal, written)
  expect first_paragraph_but(outline, [(pleural_space, :left, :abnormal("fluid"))])
    == "The lungs are clear. {said} The left pleural space contains fluid."
}

const right_is_normal = "The lungs are clear. No right pleural effusion or pneumothorax."

test "a description that begins a later sentence gets a capital" {
  outline =
    chest_with(pleural_space, :abnormal, `The {name} {is|are} abnormal. {finding} is present.`)
  expect first_paragraph_but(outline, [(pleural_space, :left, :abnormal("fluid"))])
    == "{right_is_normal} The left pleural space is abnormal. Fluid is present."
}

test "a description that's a question gets no full stop" {
  expect first_paragraph_but(samples.chest().outline, [
    (pleural_space, :left, :abnormal("fluid or thickening?")),
  ]) == "{right_is_normal} The left pleural space contains fluid or thickening?"
}

test "sentences on two lines don't run together" {
  outline = chest_with(pleural_space, :normal, "No \{side} effusion\nNo pneumothorax")
  expect first_paragraph_but(outline, [(chest_lower_zone, :left, :abnormal("consolidation"))])
    == "There is consolidation in the left lower zone. The lungs are otherwise clear. No effusion. No pneumothorax."
}
