// The page's state: the template that's open, the part that's selected, and the report they give.
import ./findings { Mark, Sides }
import ./outline { PartId, root }
import ./prose
import ./samples

pub var template = samples.abdomen()
var selected_id: PartId = 0

pub live outline = @template.outline
pub live case = @template.case()
pub live selected: Size = @outline.find(@selected_id) else root
pub live paragraphs = prose.paragraphs(@outline, @case)
pub live lines = @paragraphs.flat_map(paragraph => paragraph.lines)

pub fn select(at: Size) { @selected_id = @outline.id(at) }

pub fn mark(at: Size, sides: Sides, mark: Mark) {
  @template.change_case((case, outline) => case.mark(outline, at, sides, mark))
  select(at)
}
