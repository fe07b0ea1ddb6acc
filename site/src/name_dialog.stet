// A dialog that asks for a name.
import widgets/dialog

pub view NameDialog(title: Str, current: Str, on.rename: Text, on.close) {
  var name = Text(current)

  fn submit() {
    on.rename(@name.trim())
    on.close()
  }

  <dialog.Dialog aria-label={title} on.close={on.close()}>
    <form on.submit={submit()}>
      <h2>{title}</h2>
      <label>"New name" <input autofocus autocomplete="off" value={edit @name}/></label>
      <footer>
        <button type="button" on.click={on.close()}>"Cancel"</button>
        <button class="primary" disabled={@name.is_blank()}>"Rename"</button>
      </footer>
    </form>
  </dialog.Dialog>
}
