import ./part { Part }

const kidney = 1
const cortex = 2
const pelvis = 3
const spleen = 4

fn abdomen() -> Outline {
  var outline = Outline(Part { name: "abdomen" })
  outline.add(0, Part { name: "kidney", is_paired: true })
  outline.add(kidney, Part { name: "cortex" })
  outline.add(kidney, Part { name: "pelvis" })
  outline.add(0, Part { name: "spleen" })
  outline
}

test "marking one side of a region marks its structures on that side alone" {
  outline = abdomen()
  var case = Case("")
  case.mark(outline, kidney, :left, :unseen)
  expect case.finding(outline, cortex, :left) == :unseen
  expect case.finding(outline, pelvis, :left) == :unseen
  expect case.finding(outline, pelvis, :right) == :unreviewed
  expect case.finding(outline, spleen, :left) == :unreviewed
  expect case.shared_mark(outline, kidney, :left) == Mark.unseen
  expect case.shared_mark(outline, kidney, :both) is none
}

test "marking a region abnormal keeps the descriptions that it has" {
  outline = abdomen()
  var case = Case("")
  case.set(outline, cortex, :right, :abnormal(" a cyst "))
  case.mark(outline, kidney, :both, :abnormal)
  expect case.finding(outline, cortex, :right) == :abnormal("a cyst")
  expect case.entered(outline, cortex, :right) == :abnormal(" a cyst ")
  expect case.finding(outline, cortex, :left) == :abnormal("")
}

test "a new part doesn't take over the finding of one that was removed" {
  var outline = abdomen(), case = Case("")
  case.mark(outline, 0, :both, :normal)
  outline.remove(spleen)
  case.fit_to(outline)
  pancreas = outline.add(0, Part { name: "pancreas" })
  expect case.finding(outline, pancreas, :right) == :unreviewed
  expect case.shared_mark(outline, kidney, :both) == Mark.normal
}

test "a structure that gains sides has to be reviewed again" {
  var outline = abdomen(), case = Case("")
  case.set(outline, spleen, :both, :abnormal("a cyst"))
  expect outline.move(spleen, kidney, none)
  expect case.shared_mark(outline, spleen, :both) == Mark.unreviewed
}

test "a structure without sides is marked whole, from either side" {
  outline = abdomen()
  var case = Case("")
  case.mark(outline, spleen, :left, :unseen)
  expect case.finding(outline, spleen, :right) == :unseen
  case.set(outline, spleen, :right, :abnormal("a cyst"))
  expect case.finding(outline, spleen, :left) == :abnormal("a cyst")
}
