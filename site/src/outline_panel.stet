// The outline, with each part's marks beside its name.
import icons { Icon }
import extra/tree_view
import extra/tree_view/movable
import ./editing
import ./keyboard
import ./marks { Legend, Marks }
import ./opening
import ./outline_tools { OutlineTools }
import ./outline_tree { id_of, position_of }
import ./typed_name { TypedName }
import ./workspace

pub view OutlinePanel() {
  live tree = tree_view.tree(
    outline_tree.content,
    selected: id_of(workspace.selected),
    selects_branches: true,
    on.select: if position_of(value) is some(at) { editing.open_part(at) },
  )

  // The keyboard follows a name too, all over the page. This has just what was typed in the
  // outline.
  var name_to_jump_to = TypedName()

  // The tree has had the key already, and keeps typed ones from the rest of the page. So the
  // shortcuts are run from here, and wherever a character has taken the tree is overruled.
  fn press(key: KeyEvent) {
    if @name_to_jump_to.press(key) {
      keyboard.add_to_typed_name(key)
      key.prevent_default()
      key.stop_propagation()
      return go_to_name()
    }

    if typed_name.character(key) is some('0'..='9') { go_to_row(selected_row()) }
    if keyboard.press(key) { return key.stop_propagation() }
    if key.target_is_self { select_current() }
  }

  fn go_to_name() {
    labels = @tree.shown.rows.map(position => @tree.row(position).label)
    go_to_row(@name_to_jump_to.row(selected_row(), labels) else selected_row())
    select_current()
    Window.focus(@tree.id)
  }

  // The tree numbers the parts in reading order, as the outline does. If the selected one is inside
  // a closed region, this is the region's row.
  fn selected_row() -> Size {
    @tree.shown.rows.find_last_where(position => position <= workspace.selected) else 0
  }

  fn go_to_row(row: Size) { @tree.go_to(@tree.shown.rows[row]) }

  // The selection follows the keys, so that a shortcut marks the row that they're on.
  fn select_current() {
    if position_of(@tree.row(@tree.shown.current).id) is some(at) { workspace.select(at) }
  }

  <section class="panel outline" aria-label="Outline" on.pointerup={@name_to_jump_to.end()}>
    <header><h2>"Outline"</h2><Legend/></header>
    <movable.Movable
      tree={@tree}
      label="Anatomy"
      class="anatomy"
      into_leaves
      on.keydown={press(event)}
      on.move={outline_tree.apply(value)}
    >
      view text(row) {
        if position_of(row.id) is some(at) { <PartName at={at}/> }
      }
      view buttons(row) {
        if position_of(row.id) is some(at) { <Marks at={at} is_current={row.is_current}/> }
      }
    </movable.Movable>
    if workspace.outline.size() == 1 {
      <p class="begin">
        "Add the first regions below, with commas between them. Then select one to add its parts."
      </p>
    }
    <OutlineTools/>
  </section>
}

// The last icon shows the level at which the report speaks of each branch.
view PartName(at: Size) {
  live lines = workspace.lines.filter(line => line.statement.named().any(it => it.at == at))

  <span class="part-name">
    <span>{workspace.outline.part(at).title()}</span>
    if opening.is_pinned(workspace.outline, at) {
      <span class="opens" role="img" aria-label="Opens the report" data-tip="Opens the report">
        <Icon name={icons.pin}/>
      </span>
    }
    if @lines.any(line => line.is_gap()) {
      <span class="lacks" data-tip="No wording for this case">
        <Icon name={icons.triangle_alert}/>
      </span>
    } else if not @lines.is_empty() {
      <span class="said" data-tip="The report speaks of this part">
        <Icon name={icons.message_square_text}/>
      </span>
    }
  </span>
}
