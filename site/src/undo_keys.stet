// Undo and redo from inside a text field. The browser's own can't be used, because it keeps one
// history for all of the page's fields, and they go on to show other templates and cases.
import extra/undo
import widgets/shortcuts

pub type Step = undo | redo

// Returns the step that the key asks for, and keeps such a key from the browser and the rest of the
// page.
pub fn take_step(key: KeyEvent) -> Step? {
  step: Step = match try shortcuts.keys_of(key) {
    "mod+z" => :undo
    "mod+shift+z" => :redo
    "mod+y" if key.ctrl => :redo
    else => return none
  }

  key.prevent_default()
  key.stop_propagation()
  step
}

// The browser's undo can also be reached from its menus, and by keys that a dialog keeps to itself.
pub fn refuse_browser_step(change: TextEvent) {
  if change.input_type is "historyUndo" | "historyRedo" { change.prevent_default() }
}

// What's in a field that is no part of a template yet, and so has a history of its own.
pub type Draft { pub readonly text: Text, history: undo.History<Text>, last_kind: Text? = none }

pub fn Draft.new(text: Str = "") -> Draft { Draft { text, history: undo.History<Text>.new() } }

// A run of one kind of change, such as typing or deleting, is one step.
pub fn Draft.write(edit self, text: Str, change: TextEvent) {
  if @last_kind != change.input_type { @history.record(@text) }
  @last_kind = change.input_type
  @text = text
}

pub fn Draft.press(edit self, key: KeyEvent) {
  step = take_step(key) else return
  if step == :undo { @history.undo(edit @text) } else { @history.redo(edit @text) }
  @last_kind = none
}
