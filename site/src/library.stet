// All of the radiologist's templates. This is what's saved in the browser.
import json { Json }
import ./samples
import ./template { Template, unused_name }

pub type Library { pub readonly templates: List<Template>, pub readonly open: Size = 0 }
  claim @open < @templates.size

pub Library is Json

pub fn Library.of_samples() -> Library {
  Library { templates: [samples.abdomen(), samples.chest()] }
}

pub fn Library.template(self) -> read Template { @templates[@open] }

pub fn Library.change_template(edit self, change: fn(edit Template)) {
  change(edit @templates[@open])
}

pub fn Library.show(edit self, index: Size) {
  if index < @templates.size { @open = index }
}

// Adds the template and opens it. If its name is taken, it gets a number.
pub fn Library.add(edit self, take added: Template) {
  added.name = unused_name(added.name, @templates.map(it => it.name))
  @templates.push(added)
  @open = @templates.size - 1
}

// Adds each template that's new or changed in `later`, without opening it. Returns whether there
// were any.
pub fn Library.keep_changes(edit self, earlier: Library, later: Library) -> Bool {
  changed = later.templates.filter(it => not earlier.has(it) and not @has(it))
  open = @open
  for template in changed { @add(template) }
  @show(open)
  not changed.is_empty()
}

fn Library.has(self, wanted: Template) -> Bool { @templates.any(it => it.has_same_work(wanted)) }

// Removes the open template, unless it's the only one.
pub fn Library.remove(edit self) {
  if @templates.size == 1 { return }

  @templates.remove(@open)
  @open = min(@open, @templates.size - 1)
}
