// A dialog that asks for a name.
import widgets/dialog
import ./saving
import ./undo_keys { Draft }
import ./workspace

pub view NameDialog(title: Str, current: Str, on.rename: Text, on.close) {
  var name = Draft(current)

  // Only another tab can change this while the dialog is open, and something else may be open then.
  var opened_on = saving.library

  fn submit() {
    if saving.library == @opened_on {
      on.rename(@name.text.trim())
    } else {
      workspace.report_clash()
    }

    on.close()
  }

  <dialog.Dialog aria-label={title} on.close={on.close()}>
    <form on.submit={submit()}>
      <h2>{title}</h2>
      <label>
        "New name"
        <input
          autofocus
          autocomplete="off"
          value={@name.text}
          on.input={@name.write(value, event)}
          on.keydown={@name.press(event)}
        />
      </label>
      <footer>
        <button type="button" on.click={on.close()}>"Cancel"</button>
        <button class="primary" disabled={@name.text.is_blank()}>"Rename"</button>
      </footer>
    </form>
  </dialog.Dialog>
}
