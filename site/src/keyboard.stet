// The page's shortcuts: the digits that mark a part, Undo and Redo, and the key for help.
import widgets/shortcuts { Command }
import ./findings { Mark }
import ./help
import ./typed_name { TypedName }
import ./undo_keys { Step }
import ./workspace

pub type Action = mark(Mark) | step(Step) | help

pub const commands: List<Command<Action>> = [
  Command { id: :mark(:normal), label: "Mark the selected part normal", keys: "1" },
  Command { id: :mark(:abnormal), label: "Mark it abnormal", keys: "2" },
  Command { id: :mark(:unseen), label: "Mark it not seen", keys: "3" },
  Command { id: :mark(:unreviewed), label: "Mark it unreviewed", keys: "4" },
  Command { id: :step(:undo), label: "Undo", keys: "mod+z" },
  Command { id: :step(:redo), label: "Redo", keys: "mod+shift+z" },
  Command { id: :help, label: "Show this help", keys: "?" },
]

var listener = shortcuts.Listener()

// This hears her typing all over the page, so that the digit in "T1" never marks a part. The
// outline can't jump by it, since letters that were typed elsewhere would lead to the wrong row. So
// that has a `name_to_jump_to` of its own, which hears only the keys that are pressed there.
var name_typed_anywhere = TypedName()

// Runs the key's command, and returns whether it had one.
pub fn press(key: KeyEvent) -> ignorable Bool {
  is_in_name = @name_typed_anywhere.press(key)
  chosen = action_for(key) else return false
  match chosen {
    :mark(_) if is_in_name => return false
    :mark(mark) => workspace.mark(workspace.selected, :both, mark)
    :step(:undo) => workspace.undo()
    :step(:redo) => workspace.redo()
    :help => help.open()
  }

  true
}

// Counts a key toward the name that's being typed, without running any command.
pub fn add_to_typed_name(key: KeyEvent) { _ = @name_typed_anywhere.press(key) }

// After a click, a digit marks again.
pub fn end_typed_name() { @name_typed_anywhere.end() }

fn action_for(key: KeyEvent) -> Action? {
  // The listener leaves the undo keys to the browser in a field.
  if key.in_text_field and undo_keys.take_step(key) is some(step) { return :step(step) }

  @listener.press(key, commands)
}
