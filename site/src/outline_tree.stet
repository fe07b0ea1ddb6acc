// The open outline as Stet's tree widget sees it. The widget knows a part by its id, as text.
import extra/tree_view/movable { Move, Step }
import extra/viewers/trees
import widgets/toasts
import ./outline { Outline, PartId }
import ./workspace

pub live content = tree_of(workspace.outline)

fn tree_of(outline: Outline) -> trees.Tree {
  trees.from_records(
    List.filled_by(outline.size(), at => at),
    at => trees.Item { id: "{outline.id(at)}", label: outline.part(at).title(), starts_open: true },
    at => outline.parent(at).map(parent => "{outline.id(parent)}"),
  )
}

pub fn id_of(at: Size) -> Text { "{workspace.outline.id(at)}" }

pub fn position_of(id: Str) -> Size? { workspace.outline.find(try PartId.of(try id.to_int())) }

pub fn move_for(at: Size, step: Step) -> Move? {
  move = try movable.move_by(@content, id_of(at), step, into_leaves: true)
  if move.parent is none { none } else { move }
}

pub fn apply(move: Move) {
  parent_id = move.parent else return toasts.show("Every part has to stay inside the top one.")
  at = position_of(move.id) else return
  parent = position_of(parent_id) else return
  workspace.move_part(at, parent, if move.before is some(id) { position_of(id) } else { none })
}
