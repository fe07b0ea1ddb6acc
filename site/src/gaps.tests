import ./fixtures {
  bare_outline, bladder, kidney, lines_of, pelvis, set_paired, ureter, urinary_tract,
  worded_outline, write,
}
import ./generators { Marking, Position, marked }
import ./part { Part }

fn described(outline: Outline) -> List<Text> {
  all(outline).map(gap => "{outline.part(gap.at).name} {gap.condition()}")
}

test "a template with wording for everything has no gaps, and a bare one has three to a structure" {
  expect all(worded_outline()).is_empty()
  expect all(bare_outline()).size == 18
}

test "a region's own sentence doesn't close the gaps of its parts" {
  var outline = worded_outline()
  write(edit outline, urinary_tract, :remaining, "")
  expect described(outline) == ["ureter normal", "bladder normal"]

  write(edit outline, ureter, :normal, "No hydroureter.")
  write(edit outline, bladder, :normal, "No bladder lesion.")
  expect described(outline) == ["ureter normal on one side"]
}

test "a region with a single structure speaks for it" {
  var outline = worded_outline()
  write(edit outline, kidney, :remaining, "")
  expect described(outline) == ["renal cortex normal", "renal pelvis normal"]
  outline.remove(pelvis)
  expect described(outline).is_empty()
}

test "a region with no sides can't speak for one side of the pair inside it" {
  var outline = Outline(Part { name: "pelvis" })
  outline.add(root, Part { name: "ovary", is_paired: true })
  write(edit outline, root, :normal, `The {name} is normal.`)
  expect described(outline)[0] == "ovary normal on one side"
}

type Written = (Position, Slot, Bool, Position?)

// Any part may be paired here. A sentence may or may not name its part, and may have any plural.
fn generated(written: [Written], paired: [Position], is_pruned: Bool) -> Outline {
  var outline = bare_outline()
  for at in paired { set_paired(edit outline, at, not outline.part(at).is_paired) }

  for (at, slot, is_named, plural) in written {
    name = if slot == :remaining { `{parts}` } else if is_named { `{name}` } else { "It" }
    text = if plural is some(other) { "{name} {outline.part(other).plural_name()}" } else { name }
    write(edit outline, at, slot, if slot == :abnormal { text + ` {finding}` } else { text })
  }

  // This leaves the kidney and the bladder with one structure each.
  if is_pruned { _ = outline.move(pelvis, bladder, none) }
  outline
}

fn met_in(outline: Outline, case: Case) -> List<(Subject, Mark)> {
  lines_of(outline, case)
    .filter(line => line.is_gap())
    .map(line => (line.statement.subjects[0], line.statement.finding.mark()))
}

test "every gap that a case runs into is listed" (
  written: List<Written>,
  paired: List<Position>,
  is_pruned: Bool,
  markings: List<Marking>,
) {
  outline = generated(written, paired, is_pruned)
  listed = all(outline)
  for (subject, mark) in met_in(outline, marked(outline, markings)) {
    expect listed.any(
      gap => gap.at == subject.at
        and gap.mark == mark
        and not (gap.is_one_sided and subject.sides == :both)
    )
  }
}

test "every gap that's listed shows in its example" (
  written: List<Written>,
  paired: List<Position>,
  is_pruned: Bool,
) {
  outline = generated(written, paired, is_pruned)
  for gap in all(outline) {
    subject = Subject { at: gap.at, sides: if gap.is_one_sided { :right } else { :both } }
    expect met_in(outline, gap.example(outline)).has((subject, gap.mark))
  }
}

test "a sentence in the slot that Write opens closes the gap" (
  written: List<Written>,
  paired: List<Position>,
  is_pruned: Bool,
) {
  outline = generated(written, paired, is_pruned)
  for gap in all(outline) {
    var mended = copy outline
    write(
      edit mended,
      gap.at,
      gap.slot(),
      if gap.mark == :abnormal { `{name} {finding}` } else { `{name}` },
    )
    expect not of(mended, gap.at).any(it => it.mark == gap.mark)
  }
}
