// What a statement is about: a part, on one side or both.
import ./findings { Side, Sides }
import ./outline { Outline }

pub data Subject { at: Size, sides: Sides }

// Whether speaking of this subject says something about that part on that side.
pub fn Subject.covers(self, outline: Outline, inner: Size, side: Side) -> Bool {
  @sides.has(side) and outline.contains(@at, inner)
}

pub fn Subject.includes(self, outline: Outline, other: Subject) -> Bool {
  (@sides == :both or @sides == other.sides) and outline.contains(@at, other.at)
}

// Whether the two have a structure in common, on a side that both speak for.
pub fn Subject.overlaps(self, outline: Outline, other: Subject) -> Bool {
  claim result == any structure in 0..outline.size() {
    any side: Side {
      outline.is_structure(structure)
        and @covers(outline, structure, side)
        and other.covers(outline, structure, side)
    }
  }

  // The last part in any region is a structure.
  spec inner = max(@at, other.at)
  prove if inner < outline.size() { outline.is_structure(outline.end(inner) - 1) }
  (@sides == :both or other.sides == :both or @sides == other.sides)
    and (outline.contains(@at, other.at) or outline.contains(other.at, @at))
}

pub fn Subject.is_pair(self, outline: Outline) -> Bool { @sides == :both and outline.is_sided(@at) }

// Returns a short name such as "spleen", "kidneys" or "left kidney". Another part may have it too,
// so anything that's read away from the outline takes its names from naming.stet.
pub fn Subject.name(self, outline: Outline) -> Text {
  part = outline.part(@at)
  if @sides != :both { return "{@sides.name} {part.singular_name()}" }

  if @is_pair(outline) { part.plural_name() } else { part.singular_name() }
}

pub fn Subject.is_plural(self, outline: Outline) -> Bool {
  @is_pair(outline) or outline.part(@at).is_plural
}

// Returns the halves of a part that are marked separately: its right and left, or else all of it.
pub fn halves(outline: Outline, at: Size) -> List<Subject> {
  if not outline.is_sided(at) { return [Subject { at, sides: :both }] }

  [Subject { at, sides: :right }, Subject { at, sides: :left }]
}

// Returns each subject that a part can be: all of it, and each side if it has them.
pub fn on_any_sides(outline: Outline, at: Size) -> List<Subject> {
  if not outline.is_sided(at) { return [Subject { at, sides: :both }] }

  Sides.all.map(sides => Subject { at, sides })
}
