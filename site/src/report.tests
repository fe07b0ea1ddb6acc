import ./fixtures { bladder, cortex, liver, normal_but, spleen, worded_outline, write }
import ./part { Part }

fn groups(outline: Outline, case: Case) -> List<Text> {
  statements(outline, case).map(it => it.subjects.map(subject => subject.name(outline)).join(" + "))
}

test "each region lists its remaining parts after its exceptions" {
  outline = worded_outline()
  expect groups(outline, normal_but(outline, [(cortex, :left, :unseen)])) == [
    "left renal cortex",
    "left renal pelvis",
    "right kidney + ureters + bladder",
    "liver + spleen",
  ]
}

test "a part that stands alone stays out of the list, but only if it has a sentence" {
  var outline = worded_outline()
  outline.set_part(liver, Part { name: "liver", stands_alone: true })
  case = normal_but(outline, [(bladder, :both, :unreviewed)])
  expect groups(outline, case) == ["kidneys + ureters", "liver + spleen"]

  write(edit outline, liver, :normal, "No focal liver lesion.")
  expect groups(outline, case) == ["liver", "kidneys + ureters", "spleen"]
}

test "matching exceptions are listed together, but only within one region" {
  outline = worded_outline()
  var case = normal_but(outline, [(liver, :both, :unseen), (spleen, :both, :unseen)])
  expect groups(outline, case) == ["liver + spleen", "urinary tract"]

  case.mark(outline, bladder, :both, :unseen)
  expect groups(outline, case) == ["liver + spleen", "bladder", "kidneys + ureters"]
}
