// Wording such as "on the {side}", which only reads properly with "right" or "left".
import ./findings { Finding }
import ./fixtures { chest_lower_zone, chest_with, first_paragraph_but, pleural_space }

const consolidation = Finding.abnormal("consolidation")
const fluid = Finding.abnormal("fluid")

test "two normal sides each get their own statement, unless the wording can be plural" {
  (written, said) = each(
    (`No effusion on the {side}.`, "No effusion on the right. No effusion on the left."),
    (`The {side} space is clear.`, "The right space is clear. The left space is clear."),
    (`The {side} {space is|spaces are} clear.`, "The spaces are clear."),
  )
  outline = chest_with(pleural_space, :normal, written)
  expect first_paragraph_but(outline, [(chest_lower_zone, :left, consolidation)])
    == "There is consolidation in the left lower zone. The lungs are otherwise clear. {said}"
}

test "a lent sentence takes over when both sides have the same abnormality" {
  outline = chest_with(pleural_space, :abnormal, `There is {finding} on the {side}.`)
  expect first_paragraph_but(outline, [(pleural_space, :left, fluid)])
    == "The lungs are clear. No right pleural effusion or pneumothorax. There is fluid on the left."
  expect first_paragraph_but(outline, [(pleural_space, :both, fluid)])
    == "The lungs are clear. The pleural spaces show fluid."
}
