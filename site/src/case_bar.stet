// The template's cases, as a row of tabs.
import icons { Icon }
import widgets/menus
import widgets/tabs
import widgets/toasts
import ./findings { Case, Mark }
import ./name_dialog { NameDialog }
import ./outline { root }
import ./workspace

fn add_case(name: Str, mark: Mark) {
  var case = Case(name)
  case.mark(workspace.outline, root, :both, mark)
  workspace.add_case(case)
}

fn remove_case() {
  toasts.show("Removed the case “{workspace.case.name}”. Undo brings it back.")
  workspace.remove_case()
}

pub view CaseBar() {
  var is_renaming = false
  live cases = workspace.template.cases

  <div class="case-bar">
    <span class="caption" aria-hidden="true">"Cases"</span>
    <tabs.Tabs
      id="cases"
      class="case-tabs"
      aria-label="Cases"
      items={List.filled_by(@cases.size, index => index)}
      selected={workspace.template.open_case}
      on.select={workspace.show_case(value)}
    >
      view label(index) { {@cases.get(index)?.name else ""} }
    </tabs.Tabs>
    <button
      class="ghost icon"
      aria-label="Invent a random case"
      data-tip="Invent a random case. Rename it to keep it."
      on.click={workspace.invent_case()}
    >
      <Icon name={icons.dices}/>
    </button>
    <menus.Menu class="ghost icon" aria-label="Case menu">
      view label() { <Icon name={icons.ellipsis}/> }
      <menus.MenuItem on.click={add_case("New case", :normal)}>
        "New, with everything normal"
      </menus.MenuItem>
      <menus.MenuItem on.click={add_case("New case", :unreviewed)}>
        "New, with nothing reviewed"
      </menus.MenuItem>
      <menus.MenuItem on.click={workspace.add_case(workspace.case)}>
        "Duplicate this case"
      </menus.MenuItem>
      <menus.MenuItem on.click={@is_renaming = true}>"Rename this case…"</menus.MenuItem>
      <menus.MenuItem class="danger" disabled={@cases.size == 1} on.click={remove_case()}>
        "Remove this case"
      </menus.MenuItem>
    </menus.Menu>
    if @is_renaming {
      <NameDialog
        title="Rename this case"
        current={workspace.case.name}
        on.rename={workspace.rename_case(value)}
        on.close={@is_renaming = false}
      />
    }
  </div>
}
