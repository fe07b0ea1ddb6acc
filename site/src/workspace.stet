// What's open and selected, the report that it gives, and the commands that change it.
import widgets/toasts
import ./findings { Case, Mark, Sides }
import ./grammar
import ./history
import ./invent
import ./library { Library }
import ./naming { Names }
import ./outline { Outline, PartId, root }
import ./part { Part, Slot }
import ./prose
import ./saving
import ./subject { Subject }
import ./template { Template }

var selected_id: PartId = 0

pub live template = saving.library.template()
pub live outline = @template.outline
pub live names = Names(@outline)
pub live case = @template.case()
pub live selected: Size = @outline.find(@selected_id) else root
pub live paragraphs = prose.paragraphs(@outline, @case)
pub live lines = @paragraphs.flat_map(paragraph => paragraph.lines)

pub fn report_clash() {
  toasts.show("Another tab changed this first. Try again.", kind: :warning)
}

// Makes a change that can be undone. `field` names the field that it was typed in, if it was.
fn change(make_change: fn(edit Library), take field: Text? = none) {
  shown = copy saving.library
  saving.catch_up()

  // The change names parts by where they were on the screen, so it could now hit the wrong one.
  if saving.library != shown { return report_clash() }

  var changed = copy saving.library
  make_change(edit changed)
  if changed == saving.library { return }

  history.record(saving.library, changed, field)
  saving.save(changed)
}

fn change_template(make_change: fn(edit Template), take field: Text? = none) {
  change(it => it.change_template(make_change), field: field)
}

// An edit reaches the cases that aren't open too, where she wouldn't see a finding go.
fn change_outline(make_change: fn(edit Outline), take field: Text? = none) {
  var cleared = List<Text>()
  change_template(it => {
    cases = copy it.cases
    it.change_outline(make_change)
    cleared = cases.filter(case => case.loses_an_exception(it.outline)).map(case => case.name)
  }, field: field)

  if cleared.is_empty() { return }

  listed = grammar.listed(cleared.map(name => "“{name}”"))
  toasts.show("That cleared findings in {listed}. Undo brings them back.", kind: :warning)
}

// Opening a template or a case is saved, and so are Undo and Redo, but none is a step to undo. They
// name no part, so they go ahead even if another tab has saved something.
fn change_without_a_step(make_change: fn(edit Library)) {
  saving.catch_up()
  var changed = copy saving.library
  make_change(edit changed)
  history.end_typing()
  saving.save(changed)
}

pub fn undo() { change_without_a_step(it => history.undo(edit it)) }

pub fn redo() { change_without_a_step(it => history.redo(edit it)) }

pub fn show_template(index: Size) {
  change_without_a_step(it => it.show(index))
  select(root)
}

pub fn add_template(added: Template) {
  change(it => it.add(added))
  select(root)
}

pub fn rename_template(name: Str) { change_template(it => it.name = name) }

pub fn remove_template() {
  change(it => it.remove())
  select(root)
}

pub fn select(at: Size) { @selected_id = @outline.id(at) }

pub fn mark(at: Size, sides: Sides, mark: Mark) {
  select(at)
  change_template(it => it.change_case((case, outline) => case.mark(outline, at, sides, mark)))
}

pub fn describe(subject: Subject, description: Str) {
  change_template(
    it => it.change_case((case, outline) => {
      case.set(outline, subject.at, subject.sides, :abnormal(description))
    }),
    field: "description of {subject.at} {subject.sides.name}",
  )
}

pub fn change_part(at: Size, make_change: fn(edit Part), field: Str? = none) {
  var part = copy @outline.part(at)
  make_change(edit part)
  change_outline(outline => outline.set_part(at, part), field: field.map(name => "{name} of {at}"))
}

pub fn write(at: Size, slot: Slot, text: Str) {
  change_part(at, it => it.wording[slot] = text, field: slot.name)
}

// Adds them inside the selected part, which stays selected so that more can follow.
pub fn add_parts(parts: [Part]) {
  region = @selected

  // The selected id may be that of a part that's gone, which a new one could be given.
  select(region)
  change_outline(outline => for part in parts { outline.add(region, part) })
}

pub fn move_part(at: Size, parent: Size, before: Size?) {
  select(at)
  change_outline(outline => _ = outline.move(at, parent, before))
}

pub fn remove_part(at: Size) {
  select(@outline.parent(at) else return)
  change_outline(outline => outline.remove(at))
}

pub fn show_case(index: Size) {
  change_without_a_step(it => it.change_template(template => template.show_case(index)))
}

pub fn add_case(case: Case) { change_template(it => it.add_case(case)) }

pub fn try_case(case: Case) { change_template(it => it.try_case(case)) }

pub fn invent_case() {
  invented = invent.case(@outline, Random.below(Int.max_value()))
  change_template(it => it.replace_case(invented))
}

pub fn rename_case(name: Str) {
  change_template(it => it.change_case((case, _) => case.name = name))
}

pub fn remove_case() { change_template(it => it.remove_case()) }
