// The outline, with each part's marks beside its name.
import icons { Icon }
import extra/tree_view
import extra/tree_view/movable
import extra/viewers/trees
import ./marks { Legend, Marks }
import ./outline { Outline }
import ./workspace

fn tree_of(outline: Outline) -> trees.Tree {
  trees.from_records(
    List.filled_by(outline.size(), at => at),
    at => trees.Item { id: "{outline.id(at)}", label: outline.part(at).title(), starts_open: true },
    at => outline.parent(at).map(parent => "{outline.id(parent)}"),
  )
}

// The tree knows a part by its id, as text.
fn position_of(id: Str) -> Size? { workspace.outline.find(try id.to_int()) }

pub view OutlinePanel() {
  live content = tree_of(workspace.outline)
  live tree = tree_view.tree(
    @content,
    selected: "{workspace.outline.id(workspace.selected)}",
    selects_branches: true,
    on.select: if position_of(value) is some(at) { workspace.select(at) },
  )

  <section class="panel outline" aria-label="Outline">
    <header><h2>"Outline"</h2><Legend/></header>
    <movable.Movable tree={@tree} label="Anatomy" class="anatomy" into_leaves>
      view text(row) {
        if position_of(row.id) is some(at) { <PartName at={at}/> }
      }
      view buttons(row) {
        if position_of(row.id) is some(at) { <Marks at={at}/> }
      }
    </movable.Movable>
  </section>
}

// The icon shows the level at which the report speaks of each branch.
view PartName(at: Size) {
  live lines = workspace.lines.filter(line => line.statement.subjects.any(it => it.at == at))

  <span class="part-name">
    <span>{workspace.outline.part(at).title()}</span>
    if @lines.any(line => line.is_gap()) {
      <span class="lacks" data-tip="No wording for this case"><Icon name={icons.triangle_alert}/></span>
    } else if not @lines.is_empty() {
      <span class="said" data-tip="The report speaks of this part"><Icon name={icons.message_square_text}/></span>
    }
  </span>
}
