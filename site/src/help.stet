// The keyboard's commands, and the sheet that explains the page.
import widgets/dialog
import widgets/shortcuts { Command }
import ./findings { Mark }
import ./typed_name { TypedName }
import ./undo_keys
import ./workspace

type Action = mark(Mark) | undo | redo | help

const commands: List<Command<Action>> = [
  Command { id: :mark(:normal), label: "Mark the selected part normal", keys: "1" },
  Command { id: :mark(:abnormal), label: "Mark it abnormal", keys: "2" },
  Command { id: :mark(:unseen), label: "Mark it not seen", keys: "3" },
  Command { id: :mark(:unreviewed), label: "Mark it unreviewed", keys: "4" },
  Command { id: :undo, label: "Undo", keys: "mod+z" },
  Command { id: :redo, label: "Redo", keys: "mod+shift+z" },
  Command { id: :help, label: "Show this help", keys: "?" },
]

var listener = shortcuts.Listener()
var is_open = false

// This follows her typing all over the page, so that the digit in "T1" never marks a part.
var typed = TypedName()

pub fn open() { @is_open = true }

pub fn end_name() { @typed.end() }

// Takes note of a key that has been used for something else.
pub fn overhear(key: KeyEvent) { _ = @typed.press(key) }

// Returns whether the key was a shortcut.
pub fn press(key: KeyEvent) -> ignorable Bool {
  is_in_name = @typed.press(key)

  // The listener leaves these keys to the browser in a field.
  if key.in_text_field and undo_keys.take_step(key) is some(step) {
    if step == :undo { workspace.undo() } else { workspace.redo() }
    return true
  }

  chosen = @listener.press(key, commands) else return false
  match chosen {
    :mark(_) if is_in_name => return false
    :mark(mark) => workspace.mark(workspace.selected, :both, mark)
    :undo => workspace.undo()
    :redo => workspace.redo()
    :help => open()
  }

  true
}

pub view Help() {
  if not @is_open { return }

  <dialog.Dialog class="help" aria-label="How it works" on.close={@is_open = false}>
    // If Close had the focus, a short window would open on the end of the help.
    <h2 tabindex="-1" autofocus>"How it works"</h2>
    <ol>
      <li>
        <strong>"Nest the anatomy."</strong>
        " Add parts below the outline, and drag them into place."
      </li>
      <li>
        <strong>"Write the wording."</strong>
        " Give each level a normal sentence, or give a region one that lists its remaining parts."
      </li>
      <li>
        <strong>"Try cases."</strong>
        " The report uses the broadest sentence that's still true. Left and right are combined only if their findings match."
      </li>
      <li>
        <strong>"Report by exception."</strong>
        " A region's “When otherwise normal” sentence follows its exceptions and replaces its normal ones, once all of it is reviewed. A part can be ticked to keep its own sentence out of it."
      </li>
      <li>
        <strong>"Say matching exceptions once."</strong>
        " A region's parts share a sentence that they borrow, if they're all not seen or have the same description. They stay apart if the sentence speaks of sides, or if the description is empty or begins with a digit, “a” or “an”."
        ` They stay apart too if the word after {name} ends in “s”, as “is” and “shows” do, so write {is|are} to let them share.`
      </li>
      <li>
        <strong>"Answer the question first."</strong>
        " Tick “Open the report with it” in a part's editor, and the outline shows a pin beside it. Each sentence that covers a pinned part moves to an opening paragraph. An “otherwise” sentence brings its exceptions with it."
      </li>
      <li>
        <strong>"Close the gaps."</strong>
        " The Gaps tab lists whatever some case would leave without wording, and any parts that can't be told apart."
      </li>
    </ol>
    <p class="muted">
      "Templates are saved only in this browser. The samples are illustrations, and not clinical advice."
    </p>
    <shortcuts.Sheet commands={commands}/>
    <footer><button class="primary" on.click={@is_open = false}>"Close"</button></footer>
  </dialog.Dialog>
}
