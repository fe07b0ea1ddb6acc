import ./outline { Outline, root }
import ./part { Part }

// Each row has the position of a region, and the name of a part to add inside it.
fn explained(rows: [(Size, Str)], paired: [Size] = []) -> List<Text> {
  var outline = Outline(Part { name: "examination" })
  for index, (region, name) in rows {
    outline.add(region, Part { name, is_paired: paired.has(index + 1) })
  }

  names = Names(outline)
  all(names).map(twins => twins.explanation(names))
}

test "parts with one name are twins only in the same region" {
  expect explained([(root, "liver"), (1, "lobe"), (root, "lung"), (3, "lobe")]).is_empty()
  expect explained([(root, "liver"), (1, "liver")]).is_empty()
  expect explained([(root, "liver"), (root, "spleen"), (root, " Liver ")])
    == ["Two parts in the examination are called liver."]
}

test "a name is pointed out once, whatever sides its parts have" {
  expect explained([(root, "lobe"), (root, "lobe"), (root, "lobe")], paired: [1, 3])
    == ["3 parts in the examination are called lobe."]
}

test "twin regions stand for the parts inside them, unless those are twins themselves" {
  expect explained([(root, "disc"), (1, "horn"), (root, "disc"), (3, "horn"), (3, "horn")]) == [
    "Two parts in the examination are called disc.",
    "Two parts in the disc of the examination are called horn.",
  ]
}

test "a plural or a side can make twins" {
  expect explained([(root, "rib"), (root, "ribs")]).is_empty()
  expect explained([(root, "rib"), (root, "ribs"), (root, "left rib")], paired: [1]) == [
    "Two parts in the examination are called ribs.",
    "Two parts in the examination are called left rib.",
  ]
}

test "a name that she wrote out can be the one that the page gives another part" {
  pancreas: List<(Size, Str)> = [(root, "pancreas"), (1, "head"), (1, "body")]
  expect explained(pancreas + [(root, "body of the pancreas")]).is_empty()
  expect explained(pancreas + [(root, "body of the pancreas"), (root, "body")])
    == ["Two parts are called body of the pancreas."]

  // The head's name isn't shared, but a list would say "head and body of the pancreas".
  expect explained(pancreas + [(root, "head of the pancreas"), (root, "body")])
    == ["Two parts are called head of the pancreas."]
}
