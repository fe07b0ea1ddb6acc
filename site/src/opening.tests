import ./findings { Case, Finding, Side, Sides }
import ./fixtures { blank_with, lung_with_otherwise, pin, position, report_but_named, write }
import ./generators {
  Marking, OtherwiseOutline, Position, Sprig, Sprigs, cases_from, grown, marked,
}
import ./prose { Line }
import ./samples

// Returns the report with these parts pinned, and everything normal but the others.
fn report_with(take outline: Outline, pinned: [Str], others: [(Str, Sides, Finding)]) -> Text {
  for name in pinned { pin(edit outline, position(outline, name)) }
  report_but_named(outline, others)
}

fn ct() -> Outline { samples.abdomen().outline }

const colic: List<(Str, Sides, Finding)> = [
  ("gallbladder", :both, :unseen),
  ("collecting system", :right, :abnormal("moderate dilatation")),
  ("ureter", :right, :abnormal("a 5 mm stone")),
]

const appendicitis: List<(Str, Sides, Finding)> = [
  ("appendix", :both, :abnormal("wall thickening")),
  ("peritoneum", :both, :abnormal("free fluid")),
]

const steatosis: (Str, Sides, Finding) = ("liver", :both, :abnormal("steatosis"))

test "a broader region's sentence moves whole to the opening paragraph" {
  expect report_with(ct(), ["appendix"], colic)
    == "The bowel, including the appendix, is normal. / The gallbladder is not seen, and may have been removed. The bile ducts are not dilated. The liver, pancreas, spleen and adrenal glands are normal. / The right collecting system shows moderate dilatation. The right ureter contains a 5 mm stone. The urinary tract is otherwise normal. / No free fluid or gas. / The lung bases are clear."
  expect report_with(ct(), ["appendix"], []) == "Normal CT of the abdomen and pelvis."
}

test "when one sentence opens the report, the rest of its paragraph stays where it was" {
  expect report_with(ct(), ["appendix"], appendicitis)
    == "The appendix shows wall thickening. / The upper abdominal organs are normal. / The urinary tract is normal, with no stone or obstruction. / The small bowel and colon are normal in caliber. / The peritoneum shows free fluid. / The lung bases are clear."
}

test "several parts share the opening paragraph, even if one is inside another" {
  expect report_with(ct(), ["appendix", "peritoneum", "bowel"], appendicitis)
    == "The appendix shows wall thickening. The small bowel and colon are normal in caliber. The peritoneum shows free fluid. / The upper abdominal organs are normal. / The urinary tract is normal, with no stone or obstruction. / The lung bases are clear."
}

test "a note in brackets moves to the opening paragraph as a sentence does" {
  expect report_with(ct(), ["lung base"], [("lung base", :both, :unseen)])
    == "[No wording: lung bases not seen] / The upper abdominal organs are normal. / The urinary tract is normal, with no stone or obstruction. / The bowel, including the appendix, is normal. / No free fluid or gas."
}

test "each side's sentence moves, and an unreviewed part moves nothing" {
  outline = blank_with(["liver", "uterus", "ovary"], paired: "ovary")
  expect report_with(outline, ["ovary"], [steatosis, ("ovary", :right, :abnormal("a cyst"))])
    == "The right ovary shows a cyst. The uterus and left ovary are normal. / The liver shows steatosis."
  expect report_with(outline, ["ovary"], [steatosis, ("ovary", :both, :unreviewed)])
    == "The liver shows steatosis. / The uterus is normal."
  expect report_with(outline, ["ovary"], [("examination", :both, :unreviewed)]) == ""
}

test "matching exceptions move together, though the pinned part isn't the first of them" {
  outline = blank_with(["liver", "pancreas", "aorta", "spleen"])
  expect report_with(
    outline,
    ["aorta"],
    [steatosis, ("pancreas", :both, :unseen), ("aorta", :both, :unseen)],
  ) == "The pancreas and aorta are not seen. / The liver shows steatosis. / The spleen is normal."
}

test "a pin on the whole examination is ignored" {
  expect report_with(ct(), ["abdomen and pelvis"], colic) == report_with(ct(), [], colic)
}

test "an “otherwise” sentence brings the exceptions in its region, and no others" {
  expect report_with(ct(), ["bladder"], colic)
    == "The right collecting system shows moderate dilatation. The right ureter contains a 5 mm stone. The urinary tract is otherwise normal. / The gallbladder is not seen, and may have been removed. The bile ducts are not dilated. The liver, pancreas, spleen and adrenal glands are normal. / The bowel, including the appendix, is normal. / No free fluid or gas. / The lung bases are clear."
}

const pneumonia: (Str, Sides, Finding) = ("lower zone", :left, :abnormal("consolidation"))

test "one side's “otherwise” sentence brings nothing from the other side" {
  expect report_with(
    lung_with_otherwise(),
    ["mid zone"],
    [("lung", :right, :unreviewed), ("upper zone", :right, :unseen), pneumonia],
  )
    == "The left lower zone shows consolidation. The left lung is otherwise clear. / The right upper zone is not seen. / The heart is normal."
}

test "an exception leaves its “otherwise” sentence behind, if that covers nothing pinned" {
  expect report_with(
    lung_with_otherwise(),
    ["lower zone"],
    [("upper zone", :left, :unseen), ("lower zone", :both, :abnormal("atelectasis"))],
  )
    == "The lower zones show atelectasis. / The left upper zone is not seen. The lungs are otherwise clear. / The heart is normal."
}

test "a normal sentence that a part keeps out of “otherwise” isn't brought" {
  var outline = ct()
  write(edit outline, position(outline, "bowel"), :otherwise, "The bowel is otherwise normal.")
  expect report_with(outline, ["colon"], [("small bowel", :both, :abnormal("dilatation"))])
    == "The small bowel shows dilatation. The bowel is otherwise normal. / The upper abdominal organs are normal. / The urinary tract is normal, with no stone or obstruction. / The appendix is not inflamed. / No free fluid or gas. / The lung bases are clear."
}

fn covers(outline: Outline, line: Line, structure: Size, side: Side) -> Bool {
  line.statement.times_covering(outline, structure, side) > 0
}

// A plain model, which rearranges the report of an outline that has nothing pinned.
fn rearranged(outline: Outline, case: Case, pinned: [Int]) -> List<List<Line>> {
  usual = prose.paragraphs(outline, case).map(it => it.lines)
  lines = usual.flat_map(it => it)
  var moved = List<Line>()
  for at in pinned.flat_map(part => outline.structures(part)) {
    for side in Side.all {
      moved.append(lines.filter(line => covers(outline, line, at, side)))
    }
  }

  for line in copy moved {
    :otherwise(region) = line.statement.form else continue
    for at in outline.structures(region.at) {
      for side in Side.all {
        if not region.sides.has(side) or case.finding(outline, at, side) == :normal { continue }
        moved.append(lines.filter(it => covers(outline, it, at, side)))
      }
    }
  }

  left = usual.map(paragraph => paragraph.filter(line => not moved.has(line)))
  ([lines.filter(line => moved.has(line))] + left).filter(it => not it.is_empty())
}

fn expect_as_modeled(outline: Outline, case: Case, pinned: [Int]) {
  var with_pins = copy outline
  for at in pinned { pin(edit with_pins, at) }
  expect prose.paragraphs(with_pins, case).map(it => it.lines) == rearranged(outline, case, pinned)
}

type Pins = List<Position> where 1 <= it.size <= 3

test "pins only rearrange the sentences that there were, as a plain model does" (
  whole: Sprig,
  first: Sprig,
  others: Sprigs,
  pins: Pins,
  markings: List<Marking>,
) {
  outline = grown(whole, [first] + others)
  pinned = pins.map(at => 1 + at % (outline.size() - 1))
  for count in 0..=min(markings.size, 6) {
    expect_as_modeled(outline, marked(outline, markings[..count]), pinned)
  }
}

test "pins rearrange the sentences as a plain model does, in outlines that are full of “otherwise” sentences" (
  drawn: OtherwiseOutline,
  pins: Pins,
  markings: List<Marking>,
) {
  outline = drawn.outline()
  pinned = pins.map(at => 1 + at % (outline.size() - 1))
  for case in cases_from(outline, markings) { expect_as_modeled(outline, case, pinned) }
}
