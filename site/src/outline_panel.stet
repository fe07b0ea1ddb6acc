// The outline, with each part's marks beside its name.
import icons { Icon }
import extra/tree_view
import extra/tree_view/movable
import ./editing
import ./help
import ./marks { Legend, Marks }
import ./outline_tools { OutlineTools }
import ./outline_tree { id_of, position_of }
import ./workspace

pub view OutlinePanel() {
  live tree = tree_view.tree(
    outline_tree.content,
    selected: id_of(workspace.selected),
    selects_branches: true,
    on.select: if position_of(value) is some(at) { editing.open_part(at) },
  )

  // The tree keeps typed keys from the rest of the page, so the shortcuts are run from here. The
  // selection follows its arrow keys, so that a shortcut marks the row that they're on.
  fn press(key: KeyEvent) {
    if help.press(key) { return key.stop_propagation() }

    if key.target_is_self and position_of(@tree.row(@tree.shown.current).id) is some(at) {
      workspace.select(at)
    }
  }

  <section class="panel outline" aria-label="Outline">
    <header><h2>"Outline"</h2><Legend/></header>
    <movable.Movable
      tree={@tree}
      label="Anatomy"
      class="anatomy"
      into_leaves
      on.keydown={press(event)}
      on.move={outline_tree.apply(value)}
    >
      view text(row) {
        if position_of(row.id) is some(at) { <PartName at={at}/> }
      }
      view buttons(row) {
        if position_of(row.id) is some(at) { <Marks at={at} is_current={row.is_current}/> }
      }
    </movable.Movable>
    if workspace.outline.size() == 1 {
      <p class="begin">
        "Add the first regions below, with commas between them. Then select one to add its parts."
      </p>
    }
    <OutlineTools/>
  </section>
}

// The icon shows the level at which the report speaks of each branch.
view PartName(at: Size) {
  live lines = workspace.lines.filter(line => line.statement.subjects.any(it => it.at == at))

  <span class="part-name">
    <span>{workspace.outline.part(at).title()}</span>
    if @lines.any(line => line.is_gap()) {
      <span class="lacks" data-tip="No wording for this case">
        <Icon name={icons.triangle_alert}/>
      </span>
    } else if not @lines.is_empty() {
      <span class="said" data-tip="The report speaks of this part">
        <Icon name={icons.message_square_text}/>
      </span>
    }
  </span>
}
