import ./fixtures {
  bare_outline, cortex, kidney, normal_but, spleen, ureter, worded_outline, write,
}

fn said(outline: Outline, case: Case) -> List<Text> {
  mentions(outline, case).map(it => "{it.subject.name(outline)}: {it.finding.mark().label}")
}

test "a normal case is one mention, and an unreviewed one is none" {
  outline = worded_outline()
  expect said(outline, normal_but(outline, [])) == ["abdomen: normal"]
  expect said(outline, Case("")).is_empty()
}

test "an unreviewed structure withdraws the regions round it, and isn't mentioned" {
  outline = worded_outline()
  expect said(outline, normal_but(outline, [(spleen, :both, :unreviewed)]))
    == ["liver: normal", "urinary tract: normal"]
}

test "an exception on one side leaves the other side whole" {
  outline = worded_outline()
  expect said(outline, normal_but(outline, [(cortex, :right, :unseen)]))[2..] == [
    "left kidney: normal",
    "right renal cortex: not seen",
    "right renal pelvis: normal",
    "ureters: normal",
    "bladder: normal",
  ]
}

test "matching sides are combined inside regions that don't match" {
  outline = worded_outline()
  case = normal_but(outline, [(cortex, :right, :unseen), (cortex, :left, :abnormal(""))])
  expect said(outline, case)[2..5]
    == ["right renal cortex: not seen", "left renal cortex: abnormal", "renal pelves: normal"]
}

test "a pair with wording only for one side is said a side at a time" {
  var outline = bare_outline(), case = Case("")
  case.mark(outline, ureter, :both, :normal)
  expect said(outline, case) == ["ureters: normal"]

  write(edit outline, ureter, :normal_one_side, `No {side} hydroureter.`)
  expect said(outline, case) == ["right ureter: normal", "left ureter: normal"]
}

test "a sentence for both sides isn't stretched over one" {
  var outline = bare_outline(), case = Case("")
  write(edit outline, kidney, :normal, "No hydronephrosis.")
  case.mark(outline, kidney, :left, :normal)
  expect said(outline, case) == ["left renal cortex: normal", "left renal pelvis: normal"]
}
