// The controls that make, rename and remove templates, and that move them in and out of files.
import browser
import icons { Icon }
import widgets/menus
import widgets/toasts
import ./editing
import ./name_dialog { NameDialog }
import ./samples
import ./saving
import ./template { Template }
import ./workspace

var files_read = 0

fn add(template: Template) {
  workspace.add_template(template)
  editing.show(:wording)
}

fn remove() {
  toasts.show("Removed “{workspace.template.name}”. Undo brings it back.")
  workspace.remove_template()
}

fn download() {
  Files.download(File([workspace.template.to_file()], "{workspace.template.name}.json"))
}

action open_file(file: File) {
  queue if running

  text = await Files.read_text(file) else ""
  match Template.from_file(text) {
    some(opened) => add(opened)
    none => toasts.show("That file isn't a template from this page.", kind: :error)
  }

  // A new key replaces the field, so that the same file can be chosen again.
  @files_read += 1
}

pub view TemplateMenu() {
  var is_renaming = false

  <menus.Menu class="ghost icon" aria-label="Template menu">
    view label() { <Icon name={icons.ellipsis}/> }
    <menus.MenuItem on.click={add(samples.blank())}>"New blank template"</menus.MenuItem>
    <menus.Submenu>
      view label() { "New from a sample" }
      <menus.MenuItem on.click={add(samples.abdomen())}>"Abdomen sample"</menus.MenuItem>
      <menus.MenuItem on.click={add(samples.chest())}>"Chest sample"</menus.MenuItem>
    </menus.Submenu>
    <menus.MenuItem on.click={add(workspace.template)}>"Duplicate this template"</menus.MenuItem>
    <menus.MenuItem on.click={@is_renaming = true}>"Rename this template…"</menus.MenuItem>
    <menus.MenuItem
      class="danger"
      disabled={saving.library.templates.size == 1}
      on.click={remove()}
    >
      "Remove this template"
    </menus.MenuItem>
  </menus.Menu>
  if @is_renaming {
    <NameDialog
      title="Rename this template"
      current={workspace.template.name}
      on.rename={workspace.rename_template(value)}
      on.close={@is_renaming = false}
    />
  }
}

pub view FileButtons() {
  <label class="button ghost icon open-file" data-tip="Open a template file">
    <Icon name={icons.folder_open}/>
    <input
      type="file"
      accept=".json,application/json"
      aria-label="Open a template file"
      key={@files_read}
      on.change={for file in event.files { open_file(file) }}
    />
  </label>
  <button
    class="ghost icon"
    aria-label="Download this template"
    data-tip="Download this template"
    on.click={download()}
  >
    <Icon name={icons.download}/>
  </button>
}
