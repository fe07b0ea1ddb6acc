// The steps that Undo and Redo go through.
import extra/undo
import ./library { Library }

var steps = undo.History<Library>.new(max_steps: 200)

// The field that the latest change was typed in. More typing there is part of the same step.
var typing_in: Text? = none

pub live can_undo = @steps.can_undo()
pub live can_redo = @steps.can_redo()

// Takes note of a change. `field` names the field that it was typed in, if it was.
pub fn record(before: Library, after: Library, take field: Text?) {
  // Try may only have opened a case that was there already, and a step would end Redo.
  is_step = not after.has_same_work(before) and (field is none or field != @typing_in)
  if is_step { @steps.record(before) }
  @typing_in = field
}

pub fn end_typing() { @typing_in = none }

pub fn undo(edit library: Library) { @steps.undo(edit library) }

pub fn redo(edit library: Library) { @steps.redo(edit library) }

pub fn forget() {
  @steps.clear()
  end_typing()
}
