// The anatomy outline. It's kept as a list in reading order, so a part and everything inside it
// are a run of positions. A part with others inside it is a region, and any other is a structure.
import json { Json }
import ./part { Part }

// A part keeps its id when it moves, whereas its position changes.
pub type PartId = Int where 0 <= it
pub data Node { id: PartId, depth: Size, part: Part }

// The first node is the whole examination, and every other is somewhere inside it.
pub type Outline { pub readonly nodes: List<Node> } where nodes.size > 0
  claim @nodes[0].depth == 0
  claim every at in 1..@nodes.size { 1 <= @nodes[at].depth <= @nodes[at - 1].depth + 1 }
  // allow(slow-guard): An outline is written by hand, so it has at most some hundreds of parts.
  claim every later in 0..@nodes.size {
    every earlier in 0..later { @nodes[earlier].id != @nodes[later].id }
  }

pub Outline is Json

pub const root = 0

pub fn Outline.new(take whole: Part) -> Outline {
  Outline { nodes: [Node { id: 0, depth: 0, part: whole }] }
}

pub fn Outline.size(self) -> Size { @nodes.size }

pub fn Outline.part(self, at: Size) -> read Part { @nodes[at].part }

pub fn Outline.id(self, at: Size) -> PartId { @nodes[at].id }

pub fn Outline.find(self, id: PartId) -> Size? { @nodes.find_where(node => node.id == id) }

// Returns the position just past the last part inside the one at `at`.
pub fn Outline.end(self, at: Size) -> Size {
  require at < @nodes.size
  claim at < result <= @nodes.size
  claim every inner in at + 1..result { @nodes[inner].depth > @nodes[at].depth }
  claim result == @nodes.size or @nodes[result].depth <= @nodes[at].depth

  for next in at + 1..@nodes.size {
    if @nodes[next].depth <= @nodes[at].depth { return next }
  }

  @nodes.size
}

// Whether `inner` is `outer` itself or anywhere beneath it.
pub fn Outline.contains(self, outer: Size, inner: Size) -> Bool {
  outer <= inner < @nodes.size and inner < @end(outer)
}

pub fn Outline.is_structure(self, at: Size) -> Bool { @end(at) == at + 1 }

pub fn Outline.parent(self, at: Size) -> Size? {
  require at < @nodes.size
  claim (result is none) == (at == root)
  claim if result is some(region) {
    @contains(region, at) and @nodes[region].depth + 1 == @nodes[at].depth
  }

  @nodes[..at].find_last_where(node => node.depth < @nodes[at].depth)
}

// Returns `at` and then each region round it, from the nearest outward.
pub fn Outline.lineage(self, at: Size) -> List<Size> {
  require at < @nodes.size
  claim every outer in 0..=at {
    if @contains(outer, at) { result.has(outer) }
  }

  claim every outer in result { @contains(outer, at) }

  var lineage: List<Size> = [at], current = at
  while @parent(current) is some(parent) {
    invariant @contains(current, at)
    invariant every outer in current..=at {
      if @contains(outer, at) { lineage.has(outer) }
    }

    lineage.push(parent)
    current = parent
  }

  lineage
}

// Returns the structures that make up a part. A structure is made up of itself.
pub fn Outline.structures(self, at: Size) -> List<Size> {
  claim every inner in result { @contains(at, inner) and @is_structure(inner) }
  claim every inner in 0..@nodes.size {
    if @contains(at, inner) and @is_structure(inner) { result.has(inner) }
  }

  var structures = List<Size>()
  for inner in at..@end(at) {
    if @is_structure(inner) { structures.push(inner) }
  }

  structures
}

// Whether the part has a right and a left, because it's paired or is inside a part that is.
pub fn Outline.is_sided(self, at: Size) -> Bool {
  require at < @nodes.size
  claim result == any outer in 0..=at { @nodes[outer].part.is_paired and @contains(outer, at) }

  for outer in 0..=at {
    if @nodes[outer].part.is_paired and @contains(outer, at) { return true }
  }

  false
}

pub fn Outline.set_part(edit self, at: Size, take part: Part) { @nodes[at].part = part }

// Adds a part as the last one directly inside `parent`, and returns its position.
pub fn Outline.add(edit self, parent: Size, take part: Part) -> ignorable Size {
  claim result < @nodes.size and every node in old @nodes { node.id != @id(result) }

  at = @end(parent)
  id = (@nodes.map(node => node.id).max() else 0) + 1
  @nodes.insert(at, Node { id, depth: @nodes[parent].depth + 1, part })
  at
}

// Removes a part with everything inside it.
pub fn Outline.remove(edit self, at: Size) {
  require at != root

  @nodes.remove_range(at, @end(at))
}

// Moves a part with everything inside it into `parent`, just ahead of `before` or else last. It
// returns false, and changes nothing, if there's no such place outside the part itself.
pub fn Outline.move(edit self, at: Size, parent: Size, before: Size?) -> Bool {
  if @contains(at, parent) { return false }
  if before is some(sibling) and @parent(sibling) != parent { return false }

  (end, target) = (@end(at), before else @end(parent))
  shift = @nodes[parent].depth + 1 - @nodes[at].depth
  moved = @nodes[at..end].map(node => Node { ..node, depth: node.depth + shift })

  var nodes = copy @nodes
  nodes.remove_range(at, end)
  landing = if target >= end { target - moved.size } else { target }
  nodes.replace_range(landing, landing, moved)
  @nodes = nodes
  true
}
