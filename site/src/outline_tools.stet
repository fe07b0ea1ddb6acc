// The controls below the outline, which add, move and remove parts.
import icons { Icon }
import extra/tree_view/movable { Step }
import widgets/menus
import widgets/toasts
import ./outline { root }
import ./outline_tree
import ./part
import ./undo_keys { Draft }
import ./workspace

table step_label(step: Step) -> Str {
  :up      => "Move up"
  :down    => "Move down"
  :outward => "Move out of its region"
  :inward  => "Move into the part above"
}

pub view OutlineTools() {
  var names = Draft()
  live region = workspace.outline.part(workspace.selected).singular_name()

  fn add() {
    workspace.add_parts(part.from_names(@names.text))
    @names = Draft()
  }

  <div class="outline-tools">
    <form on.submit={add()}>
      <input
        aria-label="Parts to add"
        placeholder="Add parts inside {@region}"
        autocomplete="off"
        autocapitalize="none"
        value={@names.text}
        on.input={@names.write(value, event)}
        on.keydown={@names.press(event)}
      />
      <button disabled={part.from_names(@names.text).is_empty()}>
        <Icon name={icons.plus}/>"Add"
      </button>
    </form>
    <PartMenu at={workspace.selected}/>
  </div>
}

view PartMenu(at: Size) {
  live name = workspace.outline.part(at).singular_name()

  fn remove() {
    toasts.show("Removed {@name}. Undo brings it back.")
    workspace.remove_part(at)
  }

  <menus.Menu class="icon" aria-label="Move or remove {@name}" disabled={at == root}>
    view label() { <Icon name={icons.ellipsis}/> }
    for step in Step.all {
      <menus.MenuItem
        disabled={outline_tree.move_for(at, step) is none}
        on.click={if outline_tree.move_for(at, step) is some(move) { outline_tree.apply(move) }}
      >
        {step_label(step)}
      </menus.MenuItem>
    }
    <menus.MenuItem class="danger" on.click={remove()}>"Remove {@name}"</menus.MenuItem>
  </menus.Menu>
}
