// The page's state: the saved templates, the part that's selected, and the report that they give.
import json
import storage
import extra/undo
import widgets/toasts
import ./findings { Case, Mark, Sides }
import ./grammar
import ./invent
import ./library { Library }
import ./naming { Names }
import ./outline { Outline, PartId, root }
import ./part { Part, Slot }
import ./prose
import ./subject { Subject }
import ./template { Template }

const storage_key = "library"

live store =
  storage.slot(storage_key, Library.of_samples(), shows_notice: false, on.outside_change: take_in())

var history = undo.History<Library>.new(max_steps: 200)
var selected_id: PartId = 0

// What this tab last knew to be in the browser's storage.
var last_stored = Library.of_samples()

// The field that the latest change was typed in. More typing there is part of the same step.
var typing_in: Text? = none

// This is what the slot holds, apart from a look that `save` has held back.
pub var library = @store.value

pub live template = @library.template()
pub live outline = @template.outline
pub live names = Names(@outline)
pub live case = @template.case()
pub live selected: Size = @outline.find(@selected_id) else root
pub live paragraphs = prose.paragraphs(@outline, @case)
pub live lines = @paragraphs.flat_map(paragraph => paragraph.lines)

pub live can_undo = @history.can_undo()
pub live can_redo = @history.can_redo()
pub live has_save_failed = @store.has_failed
pub live is_unreadable = @store.is_unreadable

// Undoing past another tab's change would erase it, so the history starts again there.
fn take_in() {
  if not @store.value.has_same_work(@library) { forget_history() }
  @library = @store.value
  end_typing()
}

fn forget_history() {
  @history.clear()
  end_typing()
}

pub fn end_typing() { @typing_in = none }

// Returns true if another tab had saved something that this one wasn't showing yet.
fn catch_up() -> Bool {
  shown = copy @library
  @store.read_again()
  @library != shown
}

pub fn report_clash() {
  toasts.show("Another tab changed this first. Try again.", kind: :warning)
}

// Once a save has failed, the slot stops taking in other tabs' saves, so it would write over them.
fn save(take saved: Library) {
  if not @store.has_failed {
    @last_stored = @library
  } else if read_stored() is some(stored) {
    // Changing the stored templates ends every other tab's Undo, which a look mustn't do.
    if saved.has_same_work(@library) and not saved.has_same_work(stored) {
      @library = saved
      return
    }

    keep_other_tabs_work(edit saved, stored)
  }

  @library = saved
  @store.set(saved)
}

fn read_stored() -> Library? {
  json.try_decode<Library>(try Storage.get(:local, storage_key))
}

fn keep_other_tabs_work(edit saved: Library, stored: Library) {
  if saved.keep_changes(@last_stored, stored) {
    forget_history()
    toasts.show("Another tab saved while this one couldn't. Its templates are kept too.")
  }

  @last_stored = stored
}

// Makes a change that can be undone. `field` names the field that it was typed in, if it was.
fn change(make_change: fn(edit Library), take field: Text? = none) {
  // The change names parts by where they were on the screen, so it could now hit the wrong one.
  if catch_up() { return report_clash() }

  var changed = copy @library
  make_change(edit changed)
  if changed == @library { return }

  // Try may only have opened a case that was there already, and a step would end Redo.
  is_step = not changed.has_same_work(@library) and (field is none or field != @typing_in)
  if is_step { @history.record(@library) }
  @typing_in = field
  save(changed)
}

fn change_template(make_change: fn(edit Template), take field: Text? = none) {
  change(it => it.change_template(make_change), field: field)
}

// An edit reaches the cases that aren't open too, where she wouldn't see a finding go.
fn change_outline(make_change: fn(edit Outline), take field: Text? = none) {
  var cleared = List<Text>()
  change_template(it => {
    cases = copy it.cases
    it.change_outline(make_change)
    cleared = cases.filter(case => case.loses_an_exception(it.outline)).map(case => case.name)
  }, field: field)

  if cleared.is_empty() { return }

  listed = grammar.listed(cleared.map(name => "“{name}”"))
  toasts.show("That cleared findings in {listed}. Undo brings them back.", kind: :warning)
}

// Looking at something else is saved, but isn't a step to undo.
fn look(turn: fn(edit Library)) {
  @store.read_again()
  var turned = copy @library
  turn(edit turned)
  end_typing()
  save(turned)
}

pub fn undo() { look(it => @history.undo(edit it)) }

pub fn redo() { look(it => @history.redo(edit it)) }

pub fn show_template(index: Size) {
  look(it => it.show(index))
  select(root)
}

pub fn add_template(added: Template) {
  change(it => it.add(added))
  select(root)
}

pub fn rename_template(name: Str) { change_template(it => it.name = name) }

pub fn remove_template() {
  change(it => it.remove())
  select(root)
}

pub fn select(at: Size) { @selected_id = @outline.id(at) }

pub fn mark(at: Size, sides: Sides, mark: Mark) {
  select(at)
  change_template(it => it.change_case((case, outline) => case.mark(outline, at, sides, mark)))
}

pub fn describe(subject: Subject, description: Str) {
  change_template(
    it => it.change_case((case, outline) => {
      case.set(outline, subject.at, subject.sides, :abnormal(description))
    }),
    field: "description of {subject.at} {subject.sides.name}",
  )
}

pub fn change_part(at: Size, make_change: fn(edit Part), field: Str? = none) {
  var part = copy @outline.part(at)
  make_change(edit part)
  change_outline(outline => outline.set_part(at, part), field: field.map(name => "{name} of {at}"))
}

pub fn write(at: Size, slot: Slot, text: Str) {
  change_part(at, it => it.wording[slot] = text, field: slot.name)
}

// Adds them inside the selected part, which stays selected so that more can follow.
pub fn add_parts(parts: [Part]) {
  region = @selected

  // The selected id may be that of a part that's gone, which a new one could be given.
  select(region)
  change_outline(outline => for part in parts { outline.add(region, part) })
}

pub fn move_part(at: Size, parent: Size, before: Size?) {
  select(at)
  change_outline(outline => _ = outline.move(at, parent, before))
}

pub fn remove_part(at: Size) {
  select(@outline.parent(at) else return)
  change_outline(outline => outline.remove(at))
}

pub fn show_case(index: Size) {
  look(it => it.change_template(template => template.show_case(index)))
}

pub fn add_case(case: Case) { change_template(it => it.add_case(case)) }

pub fn try_case(case: Case) { change_template(it => it.try_case(case)) }

pub fn invent_case() {
  invented = invent.case(@outline, Random.below(Int.max_value()))
  change_template(it => it.replace_case(invented))
}

pub fn rename_case(name: Str) {
  change_template(it => it.change_case((case, _) => case.name = name))
}

pub fn remove_case() { change_template(it => it.remove_case()) }
