// Where one of her sentences ends and the next begins, which decides whether wording can be used.
import ./fixtures { chest_with, first_paragraph_but, pleural_space }
import ./gaps { Gap }
import ./outline { Outline }

fn with_left_pneumothorax(outline: Outline) -> Text {
  first_paragraph_but(outline, [(pleural_space, :left, :abnormal("a pneumothorax"))])
}

test "a second sentence that names no side can't deny the other side's finding" {
  outline = chest_with(
    pleural_space,
    :normal,
    each(
      "No \{side} effusion.\u{a0} No pneumothorax.",
      "No \{side} effusion.\u{a0}No pneumothorax.",
      `No {side} effusion.No pneumothorax.`,
      `No {side} effusion (or thickening.) No pneumothorax.`,
      "No \{side} effusion\nNo pneumothorax",
      `The {name} {is|are} 2 mm max. No pneumothorax.`,
    ),
  )
  expect with_left_pneumothorax(outline)
    == "The lungs are clear. [No wording: right pleural space normal] The left pleural space contains a pneumothorax."
  expect gaps.all(outline) == [Gap { at: pleural_space, mark: :normal, is_one_sided: true }]
}

test "a decimal point, an abbreviation or a wrapped line ends no sentence" {
  (written, said) = each(
    (`No {side} effusion over 1.5 cm (cf. CT).`, "No right effusion over 1.5 cm (cf. CT)."),
    ("No \{side}\neffusion", "No right effusion."),
  )
  expect with_left_pneumothorax(chest_with(pleural_space, :normal, written))
    == "The lungs are clear. {said} The left pleural space contains a pneumothorax."
}
