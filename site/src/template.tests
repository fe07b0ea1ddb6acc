import ./findings { Mark }
import ./fixtures { abdomen, bladder, normal_but, worded_outline }
import ./part { Part }

test "a new case is opened, under a name of its own" {
  var template = Template("CT", worded_outline(), Case("Trauma"))
  template.add_case(Case("Trauma"))
  template.add_case(Case("Trauma"))
  expect template.cases.map(it => it.name) == ["Trauma", "Trauma 2", "Trauma 3"]
  expect template.case().name == "Trauma 3"
}

test "the last case can't be removed" {
  var template = Template("CT", worded_outline(), Case("First"))
  template.add_case(Case("Second"))
  template.remove_case()
  template.remove_case()
  expect template.cases.map(it => it.name) == ["First"]
}

test "a part that replaces another is unreviewed in every case" {
  outline = worded_outline()
  var template = Template("CT", outline, normal_but(outline, []))
  template.add_case(normal_but(outline, []))
  template.change_outline(it => it.remove(bladder))
  template.change_outline(it => it.add(abdomen, Part { name: "aorta" }))
  for case in template.cases {
    expect case.shared_mark(template.outline, bladder, :both) == Mark.unreviewed
  }
}

test "a file can't slip in a finding for a part that's added later" {
  outline = worded_outline()
  file = Template("CT", outline, normal_but(outline, [])).to_file()
  var template =
    Template.from_file(file.replace(`"structure": 8`, `"structure": 9`)) else panic("unread")
  expect template.case().shared_mark(template.outline, bladder, :both) == Mark.unreviewed

  template.change_outline(it => it.add(abdomen, Part { name: "aorta" }))
  expect template.case().shared_mark(template.outline, 9, :both) == Mark.unreviewed
}
