// What the third panel is showing, and the ways into it from the rest of the page.
import ./part { Slot }
import ./workspace

pub type Pane = wording | gaps

pub var pane = Pane.wording

pub fn show(chosen: Pane) { @pane = chosen }

pub fn open_part(at: Size) {
  workspace.select(at)
  @pane = :wording
}

pub fn open_name(at: Size) {
  open_part(at)
  Window.focus("part-name")
}

pub fn open_sentence(at: Size, slot: Slot) {
  open_part(at)
  Window.focus("sentence-{slot.name}")
}
