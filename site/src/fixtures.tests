// The outlines that several tests share, with ways to change them and to report on them.
import ./findings { Case, Finding, Sides }
import ./outline { Outline, root }
import ./part { Part, Slot }
import ./prose { Line }
import ./samples

// The positions in `bare_outline`. No test gives one of these names to another position.
pub const liver = 1
pub const spleen = 2
pub const urinary_tract = 3
pub const kidney = 4
pub const cortex = 5
pub const pelvis = 6
pub const ureter = 7
pub const bladder = 8

// An abdomen with the parts above, and no wording.
pub fn bare_outline() -> Outline {
  var outline = Outline(Part { name: "abdomen" })
  outline.add(root, Part { name: "liver" })
  outline.add(root, Part { name: "spleen" })
  outline.add(root, Part { name: "urinary tract" })
  outline.add(urinary_tract, Part { name: "kidney", is_paired: true })
  outline.add(kidney, Part { name: "renal cortex" })
  outline.add(kidney, Part { name: "renal pelvis" })
  outline.add(urinary_tract, Part { name: "ureter", is_paired: true })
  outline.add(urinary_tract, Part { name: "bladder" })
  outline
}

// The same parts, with a normal sentence for each region and one of each other kind for them all.
pub fn worded_outline() -> Outline {
  var outline = bare_outline()
  write(edit outline, root, :normal, "Normal study.")
  write(edit outline, root, :abnormal, `The {name} {shows|show} {finding}.`)
  write(edit outline, root, :unseen, `The {name} {is|are} not seen.`)
  write(edit outline, urinary_tract, :normal, "No urinary abnormality.")
  write(edit outline, kidney, :normal, `The {name} {enhances|enhance} normally.`)
  for region in [root, urinary_tract, kidney] {
    write(edit outline, region, :remaining, `The {parts} {is|are} normal.`)
  }

  outline
}

// A blank template with these parts directly inside it.
pub fn blank_with(names: [Str], paired: Str = "") -> Outline {
  var outline = copy samples.blank().outline
  for name in names { outline.add(root, Part { name, is_paired: name == paired }) }
  outline
}

// The positions in `knee`.
pub const medial = 1
pub const medial_body = 3
pub const medial_posterior = 4
pub const lateral_anterior = 6

// A blank template with two menisci, whose parts have the same names.
pub fn knee(is_paired: Bool = false) -> Outline {
  var outline = copy samples.blank().outline
  for name in ["medial meniscus", "lateral meniscus"] {
    meniscus = outline.add(root, Part { name, is_paired })
    write(edit outline, meniscus, :remaining, `The {parts} {is|are} intact.`)
    for inner in ["anterior horn", "body", "posterior horn"] {
      outline.add(meniscus, Part { name: inner })
    }
  }

  outline
}

// The positions in `lung_and_heart`.
pub const lung = 1
pub const upper_zone = 2
pub const mid_zone = 3
pub const lower_zone = 4
pub const heart = 5

// A blank template with the parts above, in which the lung has a list.
pub fn lung_and_heart() -> Outline {
  var outline = blank_with(["lung", "heart"], paired: "lung")
  for name in ["upper zone", "mid zone", "lower zone"] { outline.add(lung, Part { name }) }
  write(edit outline, lung, :remaining, `The {parts} {is|are} clear.`)
  outline
}

// The same, with an "otherwise" sentence for the lung.
pub fn lung_with_otherwise(sentence: Str = `The {name} {is|are} otherwise clear.`) -> Outline {
  var outline = lung_and_heart()
  write(edit outline, lung, :otherwise, sentence)
  outline
}

// The positions in the chest sample.
pub const chest_lung = 2
pub const chest_lower_zone = 5
pub const pleural_space = 6

// The chest sample, with one of its sentences reworded.
pub fn chest_with(at: Size, slot: Slot, text: Str) -> Outline {
  var outline = copy samples.chest().outline
  write(edit outline, at, slot, text)
  outline
}

pub fn position(outline: Outline, name: Str) -> Size {
  outline.nodes.find_where(node => node.part.name == name) else panic("no part is {name}")
}

pub fn write(edit outline: Outline, at: Size, slot: Slot, text: Str) {
  var part = copy outline.part(at)
  part.wording[slot] = text
  outline.set_part(at, part)
}

pub fn pin(edit outline: Outline, at: Size) {
  outline.set_part(at, Part { ..outline.part(at), opens_report: true })
}

pub fn make_stand_alone(edit outline: Outline, at: Size) {
  outline.set_part(at, Part { ..outline.part(at), stands_alone: true })
}

pub fn set_paired(edit outline: Outline, at: Size, is_paired: Bool) {
  outline.set_part(at, Part { ..outline.part(at), is_paired })
}

pub const consolidation = Finding.abnormal("consolidation")

// A case in which everything is normal apart from these.
pub fn normal_but(outline: Outline, others: [(Int, Sides, Finding)]) -> Case {
  var case = Case("")
  case.mark(outline, root, :both, :normal)
  for (at, sides, finding) in others { case.set(outline, at, sides, finding) }

  case
}

pub fn lines_of(outline: Outline, case: Case) -> List<Line> {
  prose.paragraphs(outline, case).flat_map(paragraph => paragraph.lines)
}

// Returns the report as Copy gives it.
pub fn report_of(outline: Outline, case: Case) -> Text {
  prose.plain_text(prose.paragraphs(outline, case))
}

// Returns the report of a case that's normal apart from these, with a slash between its paragraphs.
pub fn report_but(outline: Outline, others: [(Int, Sides, Finding)]) -> Text {
  report_of(outline, normal_but(outline, others)).replace("\n\n", " / ")
}

pub fn report_but_named(outline: Outline, others: [(Str, Sides, Finding)]) -> Text {
  report_but(
    outline,
    others.map(((name, sides, finding)) => (Int(position(outline, name)), sides, finding)),
  )
}

pub fn first_paragraph_but(outline: Outline, others: [(Int, Sides, Finding)]) -> Text {
  report_but(outline, others).cut_text(" / ").0
}
