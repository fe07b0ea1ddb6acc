import ./fixtures { cortex, normal_but, spleen, ureter, urinary_tract, worded_outline }

fn explained(outline: Outline, case: Case) -> List<Text> {
  all(outline, case).map(it => "{it.sentence} {it.reason}")
}

test "nothing is withdrawn from a normal case, or from one that hasn't been begun" {
  outline = worded_outline()
  expect explained(outline, normal_but(outline, [])).is_empty()
  expect explained(outline, Case("")).is_empty()
}

test "each region round an exception loses its sentence, and no other does" {
  outline = worded_outline()
  case = normal_but(outline, [
    (spleen, :both, :unreviewed),
    (cortex, :left, :unseen),
    (ureter, :both, :abnormal("")),
  ])
  expect explained(outline, case) == [
    "Normal study. Spleen unreviewed, left renal cortex not seen and ureters abnormal",
    "No urinary abnormality. Left renal cortex not seen and ureters abnormal",
    "The kidneys enhance normally. Left renal cortex not seen",
  ]
}

test "a long reason is cut short" {
  outline = worded_outline()
  expect explained(outline, normal_but(outline, [(urinary_tract, :both, :unreviewed)]))
    == ["Normal study. Renal cortices unreviewed, renal pelves unreviewed and 2 more"]
}
