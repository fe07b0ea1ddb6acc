fn sketch(outline: Outline) -> Text {
  outline.nodes.map(node => "{"-".repeat(node.depth)}{node.part.name}").join(" ")
}

fn five_parts() -> Outline {
  var outline = Outline(Part { name: "abdomen" })
  pair = outline.add(root, Part { name: "kidney", is_paired: true })
  outline.add(root, Part { name: "spleen" })
  outline.add(pair, Part { name: "cortex" })
  outline.add(pair, Part { name: "pelvis" })
  outline
}

test "a part is added last in its region" {
  outline = five_parts()
  expect sketch(outline) == "abdomen -kidney --cortex --pelvis -spleen"
  expect outline.structures(root) == [2, 3, 4] and outline.structures(1) == [2, 3]
  expect outline.lineage(3) == [3, 1, 0] and outline.lineage(4) == [4, 0]
}

test "everything in a paired region has sides, and nothing outside it does" {
  expect [0, 1, 2, 3, 4].map(at => five_parts().is_sided(at)) == [false, true, true, true, false]
}

test "a region is removed with its parts" {
  var outline = five_parts()
  outline.remove(1)
  expect sketch(outline) == "abdomen -spleen"
}

test "a region moves with its parts" {
  var outline = five_parts()
  expect outline.move(1, 4, none)
  expect sketch(outline) == "abdomen -spleen --kidney ---cortex ---pelvis"
  expect outline.move(4, root, 1)
  expect sketch(outline) == "abdomen -pelvis -spleen --kidney ---cortex"
}

test "a part can't move into itself, or ahead of a part that's elsewhere" {
  var outline = five_parts()
  expect not outline.move(1, 2, none) and not outline.move(root, 1, none)
  expect not outline.move(4, root, 2)
  expect outline == five_parts()
}

fn parent_id(outline: Outline, id: PartId) -> PartId? {
  outline.id(try outline.parent(try outline.find(id)))
}

test "a move changes the parent of one part, and loses none" (moves: List<(u8, u8, u8?)>) {
  var outline = five_parts()
  for (from, into, before) in moves {
    earlier = copy outline
    (at, parent) = (Int(from) % 5, Int(into) % 5)
    if not outline.move(at, parent, before.map(sibling => Int(sibling) % 5)) { continue }

    expect outline.size() == 5
    for id in 0..5 {
      expected = if id == earlier.id(at) {
        some(earlier.id(parent))
      } else {
        parent_id(earlier, id)
      }

      expect parent_id(outline, id) == expected
    }
  }
}

test "a saved outline is refused if its shape is broken" {
  saved = json.encode(five_parts())
  expect json.try_decode<Outline>(saved) == five_parts()
  expect json.try_decode<Outline>(saved.replace(`"depth":2`, `"depth":3`)) is none
  expect json.try_decode<Outline>(saved.replace(`"id":2`, `"id":1`)) is none
  expect json.try_decode<Outline>(`{"nodes":[]}`) is none
}
