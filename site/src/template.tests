import ./findings { Finding, Mark, Side, Sides }
import ./fixtures { bare_outline, bladder, normal_but, worded_outline }
import ./generators { Position }
import ./outline { root }
import ./part { Part }

test "a new case is opened, under a name of its own" {
  var template = Template("CT", worded_outline(), Case("Trauma"))
  template.add_case(Case("Trauma"))
  template.add_case(Case("Trauma"))
  expect template.cases.map(it => it.name) == ["Trauma", "Trauma 2", "Trauma 3"]
  expect template.case().name == "Trauma 3"
}

test "the last case can't be removed" {
  var template = Template("CT", worded_outline(), Case("First"))
  template.add_case(Case("Second"))
  template.remove_case()
  template.remove_case()
  expect template.cases.map(it => it.name) == ["First"]
}

test "a part that replaces another is unreviewed in every case" {
  outline = worded_outline()
  var template = Template("CT", outline, normal_but(outline, []))
  template.add_case(normal_but(outline, []))
  template.change_outline(it => it.remove(bladder))
  template.change_outline(it => it.add(root, Part { name: "aorta" }))
  for case in template.cases {
    expect case.shared_mark(template.outline, bladder, :both) == Mark.unreviewed
  }
}

test "a file can't slip in a finding for a part that's added later" {
  outline = worded_outline()
  file = Template("CT", outline, normal_but(outline, [])).to_file()
  var template =
    Template.from_file(file.replace(`"structure": 8`, `"structure": 9`)) else panic("unread")
  expect template.case().shared_mark(template.outline, bladder, :both) == Mark.unreviewed

  template.change_outline(it => it.add(root, Part { name: "aorta" }))
  expect template.case().shared_mark(template.outline, 9, :both) == Mark.unreviewed
}

type Step =
  | mark(Position, Sides, Mark)
  | describe(Position, Sides)
  | add(Position)
  | remove(Position)
  | move(Position, Position)
  | toggle_sides(Position)
  | switch_case
  | reopen

// The model knows a structure by its name, which is never used twice here, and not by its id.
type Ledger = Map<(Text, Sides), Finding>

// Returns each half of each structure in the part, going by the depths alone.
fn halves_in(outline: Outline, region: Size) -> List<(Size, Sides)> {
  var found = List<(Size, Sides)>(), path = List<Size>()
  for at, node in outline.nodes {
    path.truncate(node.depth)
    path.push(at)
    has_parts = outline.nodes.get(at + 1) is some(next) and next.depth > node.depth
    if has_parts or not path.has(region) { continue }

    is_sided = path.any(outer => outline.part(outer).is_paired)
    for half in Sides.all.filter(it => (it != :both) == is_sided) { found.push((at, half)) }
  }

  found
}

fn entries_in(outline: Outline, region: Size, sides: Sides) -> List<(Text, Sides)> {
  halves_in(outline, region)
    .filter(((_, half)) => sides == :both or half == :both or half == sides)
    .map(((at, half)) => (outline.part(at).name, half))
}

// `label` is a name or a description that no other step uses.
fn take_step(edit template: Template, edit ledger: Ledger, step: Step, label: Str) {
  size = template.outline.size()
  match step {
    :mark(at, sides, mark) => {
      template.change_case((case, outline) => case.mark(outline, at % size, sides, mark))
      for entry in entries_in(template.outline, at % size, sides) {
        is_kept = mark == :abnormal and ledger.get(entry) is some(:abnormal(_))
        if not is_kept { ledger[entry] = mark.finding() }
      }
    }
    :describe(at, sides) => {
      template.change_case((case, outline) => case.set(outline, at % size, sides, :abnormal(label)))
      for entry in entries_in(template.outline, at % size, sides) {
        ledger[entry] = :abnormal(label)
      }
    }
    :add(at) => template.change_outline(it => it.add(at % size, Part { name: label }))
    :remove(at) => if at % size != root { template.change_outline(it => it.remove(at % size)) }
    :move(at, into) => template.change_outline(it => _ = it.move(at % size, into % size, none))
    :toggle_sides(at) => {
      part = copy template.outline.part(at % size)
      template.change_outline(it => it.set_part(at % size, Part {
        ..part,
        is_paired: not part.is_paired,
      }))
    }
    :switch_case => template.show_case(1 - template.open_case)
    :reopen => template = Template.from_file(template.to_file()) else panic("unread")
  }
}

// Normal parts that have moved into an abnormal or unseen one mustn't make it normal.
fn reopen_exceptions(edit ledger: Ledger, outline: Outline) {
  for (name, half), finding in copy ledger {
    if finding is :normal | :unreviewed { continue }

    at = outline.nodes.find_where(node => node.part.name == name) else continue
    inside = entries_in(outline, at, half)
    if inside.all(entry => ledger.get(entry) == Finding.normal) {
      ledger.retain((entry, _) => not inside.has(entry))
    }
  }
}

test "each case keeps its findings on their own structures, as the outline is edited" (
  steps: List<Step>,
) {
  var template = Template("CT", bare_outline(), Case("First"))
  template.add_case(normal_but(template.outline, []))
  all_normal = Map.of(entries_in(template.outline, root, :both), it => (it, Finding.normal))
  var ledgers: List<Ledger> = [Ledger(), all_normal]
  for number, step in steps {
    open_case = template.open_case
    take_step(edit template, edit ledgers[open_case], step, "step {number}")

    outline = template.outline
    current = entries_in(outline, root, :both)
    for edit ledger in ledgers {
      reopen_exceptions(edit ledger, outline)
      ledger.retain((entry, _) => current.has(entry))
    }

    for index, case in template.cases {
      for (at, half) in halves_in(outline, root) {
        expected = ledgers[index].get((outline.part(at).name, half)) else :unreviewed
        for side in Side.all.filter(it => half == :both or it.name == half.name) {
          expect case.finding(outline, at, side) == expected
        }
      }
    }
  }
}
