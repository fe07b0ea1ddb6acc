import ./fixtures { bare_outline, bladder, cortex, kidney, pelvis, position, spleen }
import ./outline { root }
import ./part { Part }

test "marking one side of a region marks its structures on that side alone" {
  outline = bare_outline()
  var case = Case("")
  case.mark(outline, kidney, :left, :unseen)
  expect case.finding(outline, cortex, :left) == :unseen
  expect case.finding(outline, pelvis, :left) == :unseen
  expect case.finding(outline, pelvis, :right) == :unreviewed
  expect case.finding(outline, spleen, :left) == :unreviewed
  expect case.shared_mark(outline, kidney, :left) == Mark.unseen
  expect case.shared_mark(outline, kidney, :both) is none
}

test "marking a region abnormal keeps the descriptions that it has" {
  outline = bare_outline()
  var case = Case("")
  case.set(outline, cortex, :right, :abnormal(" a cyst "))
  case.mark(outline, kidney, :both, :abnormal)
  expect case.finding(outline, cortex, :right) == :abnormal("a cyst")
  expect case.entered(outline, cortex, :right) == :abnormal(" a cyst ")
  expect case.finding(outline, cortex, :left) == :abnormal("")
}

test "a new part doesn't take over the finding of one that was removed" {
  var outline = bare_outline(), case = Case("")
  case.mark(outline, root, :both, :normal)

  // The bladder has the highest id, which the next part is given.
  outline.remove(bladder)
  case.fit_to(outline)
  pancreas = outline.add(root, Part { name: "pancreas" })
  expect case.finding(outline, pancreas, :right) == :unreviewed
  expect case.shared_mark(outline, kidney, :both) == Mark.normal
}

test "a structure that gains sides has to be reviewed again" {
  var outline = bare_outline(), case = Case("")
  case.set(outline, spleen, :both, :abnormal("a cyst"))
  expect outline.move(spleen, kidney, none)
  expect case.shared_mark(outline, position(outline, "spleen"), :both) == Mark.unreviewed
}

test "a structure without sides is marked whole, from either side" {
  outline = bare_outline()
  var case = Case("")
  case.mark(outline, spleen, :left, :unseen)
  expect case.finding(outline, spleen, :right) == :unseen
  case.set(outline, spleen, :right, :abnormal("a cyst"))
  expect case.finding(outline, spleen, :left) == :abnormal("a cyst")
}
