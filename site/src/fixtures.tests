// Small outlines and cases that several tests share.
import ./findings { Case, Finding, Sides }
import ./outline { Outline, root }
import ./part { Part, Slot }
import ./prose
import ./samples

pub const abdomen = 0
pub const liver = 1
pub const spleen = 2
pub const urinary_tract = 3
pub const kidney = 4
pub const cortex = 5
pub const pelvis = 6
pub const ureter = 7
pub const bladder = 8

// The parts above, with no wording.
pub fn bare_outline() -> Outline {
  var outline = Outline(Part { name: "abdomen" })
  outline.add(abdomen, Part { name: "liver" })
  outline.add(abdomen, Part { name: "spleen" })
  outline.add(abdomen, Part { name: "urinary tract" })
  outline.add(urinary_tract, Part { name: "kidney", is_paired: true })
  outline.add(kidney, Part { name: "renal cortex" })
  outline.add(kidney, Part { name: "renal pelvis" })
  outline.add(urinary_tract, Part { name: "ureter", is_paired: true })
  outline.add(urinary_tract, Part { name: "bladder" })
  outline
}

pub fn write(edit outline: Outline, at: Size, slot: Slot, text: Str) {
  var part = copy outline.part(at)
  part.wording[slot] = text
  outline.set_part(at, part)
}

pub fn open_report_with(edit outline: Outline, at: Size) {
  outline.set_part(at, Part { ..outline.part(at), opens_report: true })
}

// The same parts, with a normal sentence for each region and one of each other kind for them all.
pub fn worded_outline() -> Outline {
  var outline = bare_outline()
  write(edit outline, abdomen, :normal, "Normal study.")
  write(edit outline, abdomen, :abnormal, `The {name} {shows|show} {finding}.`)
  write(edit outline, abdomen, :unseen, `The {name} {is|are} not seen.`)
  write(edit outline, urinary_tract, :normal, "No urinary abnormality.")
  write(edit outline, kidney, :normal, `The {name} {enhances|enhance} normally.`)
  for region in [abdomen, urinary_tract, kidney] {
    write(edit outline, region, :remaining, `The {parts} {is|are} normal.`)
  }

  outline
}

pub const medial = 1
pub const medial_body = 3
pub const medial_posterior = 4
pub const lateral_anterior = 6

// A blank template with two menisci, whose parts have the same names.
pub fn knee(is_paired: Bool = false) -> Outline {
  var outline = copy samples.blank().outline
  for name in ["medial meniscus", "lateral meniscus"] {
    meniscus = outline.add(root, Part { name, is_paired })
    write(edit outline, meniscus, :remaining, `The {parts} {is|are} intact.`)
    for inner in ["anterior horn", "body", "posterior horn"] {
      outline.add(meniscus, Part { name: inner })
    }
  }

  outline
}

pub const lung = 1
pub const upper_zone = 2
pub const mid_zone = 3
pub const lower_zone = 4
pub const heart = 5

// A blank template with the parts above, in which the lung has a list.
pub fn lung_and_heart() -> Outline {
  var outline = copy samples.blank().outline
  outline.add(root, Part { name: "lung", is_paired: true })
  for name in ["upper zone", "mid zone", "lower zone"] { outline.add(lung, Part { name }) }
  outline.add(root, Part { name: "heart" })
  write(edit outline, lung, :remaining, `The {parts} {is|are} clear.`)
  outline
}

// A case in which everything is normal apart from these.
pub fn normal_but(outline: Outline, exceptions: [(Int, Sides, Finding)]) -> Case {
  var case = Case("")
  case.mark(outline, abdomen, :both, :normal)
  for (at, sides, finding) in exceptions { case.set(outline, at, sides, finding) }

  case
}

// Returns the report of such a case, with a slash between its paragraphs.
pub fn report_but(outline: Outline, exceptions: [(Int, Sides, Finding)]) -> Text {
  prose.plain_text(prose.paragraphs(outline, normal_but(outline, exceptions)))
    .replace("\n\n", " / ")
}

pub const chest_lung = 2
pub const chest_lower_zone = 5
pub const pleural_space = 6

// The chest sample, with one of its sentences reworded.
pub fn chest_with(at: Size, slot: Slot, text: Str) -> Outline {
  var outline = copy samples.chest().outline
  write(edit outline, at, slot, text)
  outline
}

pub fn first_paragraph_but(outline: Outline, exceptions: [(Int, Sides, Finding)]) -> Text {
  report_but(outline, exceptions).cut_text(" / ").0
}
