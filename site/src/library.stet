// All of the radiologist's templates. This is what's saved in the browser.
import json { Json }
import ./samples
import ./template { Template, unused_name }

pub type Library { pub readonly templates: List<Template>, pub readonly open: Size = 0 }
  claim @open < @templates.size

pub Library is Json

pub fn Library.of_samples() -> Library {
  Library { templates: [samples.abdomen(), samples.chest()] }
}

// Whether the two differ in nothing but which template and which cases are open.
pub fn Library.has_same_work(self, other: Library) -> Bool {
  claim result
    == (@templates.size == other.templates.size
      and every index, template in @templates { template.has_same_work(other.templates[index]) })

  if @templates.size != other.templates.size { return false }

  for index, template in @templates {
    if not template.has_same_work(other.templates[index]) { return false }
  }

  true
}

pub fn Library.template(self) -> read Template { @templates[@open] }

pub fn Library.change_template(edit self, change: fn(edit Template)) {
  change(edit @templates[@open])
}

pub fn Library.show(edit self, index: Size) {
  claim @has_same_work(old self)

  if index < @templates.size { @open = index }
}

// Adds the template and opens it. If its name is taken, it gets a number.
pub fn Library.add(edit self, take added: Template) {
  added.name = unused_name(added.name, @templates.map(it => it.name))
  @templates.push(added)
  @open = @templates.size - 1
}

// Adds each template that's new or changed in `later`, without opening it. Returns whether there
// were any.
pub fn Library.keep_changes(edit self, earlier: Library, later: Library) -> Bool {
  changed = later.templates.filter(it => not earlier.has(it) and not @has(it))
  open = @open
  for template in changed { @add(template) }
  @show(open)
  not changed.is_empty()
}

fn Library.has(self, wanted: Template) -> Bool { @templates.any(it => it.has_same_work(wanted)) }

// Removes the open template, unless it's the only one.
pub fn Library.remove(edit self) {
  if @templates.size == 1 { return }

  @templates.remove(@open)
  @open = min(@open, @templates.size - 1)
}
