// Small outlines and cases that several tests share.
import ./findings { Case, Finding, Sides }
import ./outline { Outline }
import ./part { Part, Slot }

pub const abdomen = 0
pub const liver = 1
pub const spleen = 2
pub const urinary_tract = 3
pub const kidney = 4
pub const cortex = 5
pub const pelvis = 6
pub const ureter = 7
pub const bladder = 8

// The parts above, with no wording.
pub fn bare_outline() -> Outline {
  var outline = Outline(Part { name: "abdomen" })
  _ = outline.add(abdomen, Part { name: "liver" })
  _ = outline.add(abdomen, Part { name: "spleen" })
  _ = outline.add(abdomen, Part { name: "urinary tract" })
  _ = outline.add(urinary_tract, Part { name: "kidney", is_paired: true })
  _ = outline.add(kidney, Part { name: "renal cortex" })
  _ = outline.add(kidney, Part { name: "renal pelvis" })
  _ = outline.add(urinary_tract, Part { name: "ureter", is_paired: true })
  _ = outline.add(urinary_tract, Part { name: "bladder" })
  outline
}

pub fn write(edit outline: Outline, at: Size, slot: Slot, text: Str) {
  var part = copy outline.part(at)
  part.wording[slot] = text
  outline.set_part(at, part)
}
