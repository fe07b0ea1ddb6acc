// Finds every combination that has no wording, without waiting for a case to run into it.
import ./findings { Case, Mark, Sides }
import ./grammar
import ./naming { Names }
import ./outline { Outline, root }
import ./part { Slot }
import ./subject { Subject }
import ./wording

// A structure that some case would leave without a sentence. With `is_one_sided`, that only
// happens when its two sides have to be spoken of separately.
pub data Gap { at: Size, mark: Mark, is_one_sided: Bool }

pub fn all(outline: Outline) -> List<Gap> {
  outline.structures(root).flat_map(structure => of(outline, structure))
}

// A region has no gaps of its own, since its parts can be reported separately.
pub fn of(outline: Outline, at: Size) -> List<Gap> {
  if not outline.is_structure(at) { return [] }

  speakers = sole_holders(outline, at)
  [Mark.normal, :abnormal, :unseen].filter_map(mark => {
    has_whole = speakers.any(outer => is_worded(outline, outer, :both, mark))
    is_covered = if outline.is_sided(at) {
      speakers.any(outer => outline.is_sided(outer) and is_worded(outline, outer, :right, mark))
    } else {
      has_whole
    }

    if is_covered { none } else { Gap { at, mark, is_one_sided: has_whole } }
  })
}

// Returns the structure, and the regions that can be relied on to speak for it since they hold no
// other.
fn sole_holders(outline: Outline, structure: Size) -> List<Size> {
  var holders: List<Size> = [structure], inner = structure
  while outline.parent(inner) is some(outer)
      and outer + 1 == inner
      and outline.end(outer) == structure + 1 {
    holders.push(outer)
    inner = outer
  }

  holders
}

fn is_worded(outline: Outline, at: Size, sides: Sides, mark: Mark) -> Bool {
  wording.find(outline, Subject { at, sides }, mark) is not none
}

pub fn Gap.condition(self) -> Text {
  if @is_one_sided { "{@mark.label} on one side" } else { @mark.label }
}

// Returns the slot in which a sentence would close the gap.
pub fn Gap.slot(self) -> Slot { wording.slot_for(@mark, @is_one_sided) }

// Returns a case that runs into the gap. The rest of it has to differ from the structure, or a
// broader sentence would take over.
pub fn Gap.example(self, outline: Outline) -> Case {
  var case = Case("{grammar.capitalized(Names(outline).of_part(@at))} {@condition()}")
  if @mark != :normal { case.mark(outline, root, :both, :normal) }
  case.mark(outline, @at, if @is_one_sided { :right } else { :both }, @mark)
  case
}
