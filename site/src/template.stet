// A report template, with the invented cases that it's tried against.
import json { Json }
import ./findings { Case }
import ./outline { Outline }

pub type Template {
  pub name: Text,
  pub readonly outline: Outline,
  pub readonly cases: List<Case>,
  pub readonly open_case: Size = 0,
}
  claim @open_case < @cases.size

pub Template is Json

pub fn Template.new(name: Str, take outline: Outline, take first_case: Case) -> Template {
  Template { name, outline, cases: [first_case] }
}

pub fn Template.to_file(self) -> Text { json.pretty(json.encode(self)) }

pub fn Template.from_file(text: Str) -> Template? {
  claim if result is some(opened) { opened.has_no_stray_findings() }

  var opened = try json.try_decode<Template>(text)
  for edit case in opened.cases { case.fit_to(opened.outline) }
  opened
}

// No case holds a finding that a part which is added later could take for its own.
spec fn Template.has_no_stray_findings(self) -> Bool {
  every case in @cases { case.fits(@outline) }
}

// Whether the two differ in nothing but which case is open.
pub fn Template.has_same_work(self, other: Template) -> Bool {
  claim result == (Template { ..self, open_case: 0 } == Template { ..other, open_case: 0 })

  @name == other.name and @outline == other.outline and @cases == other.cases
}

pub fn Template.case(self) -> read Case { @cases[@open_case] }

// Every change to the outline goes through here, so that the cases follow it.
pub fn Template.change_outline(edit self, change: fn(edit Outline)) {
  claim @has_no_stray_findings()
  claim @cases.size == old @cases.size and every index in 0..@cases.size {
    @cases[index].hides_no_exception(@outline, (old @cases)[index], old @outline)
  }

  change(edit @outline)
  for edit case in @cases { case.follow(@outline) }
}

pub fn Template.change_case(edit self, change: fn(edit Case, Outline)) {
  change(edit @cases[@open_case], @outline)
}

pub fn Template.show_case(edit self, index: Size) {
  claim @has_same_work(old self)

  if index < @cases.size { @open_case = index }
}

// Adds the case and opens it. If its name is taken, it gets a number.
pub fn Template.add_case(edit self, take case: Case) {
  case.name = unused_name(case.name, @cases.map(it => it.name))
  @cases.push(case)
  @open_case = @cases.size - 1
}

// Opens a case that has these findings already, or else adds this one.
pub fn Template.try_case(edit self, take case: Case) {
  claim @case().has_same_findings(old case)

  // Whatever she had made is still there.
  claim every index, earlier in old @cases { @cases.get(index) == earlier }
  claim if (old @cases).any(it => it.has_same_findings(old case)) { @has_same_work(old self) }

  @open_case = @cases.find_where(it => it.has_same_findings(case)) else return @add_case(case)
}

// Opens the case in place of the one that has its name, or else adds it.
pub fn Template.replace_case(edit self, take case: Case) {
  index = @cases.find_where(it => it.name == case.name) else return @add_case(case)
  @cases[index] = case
  @open_case = index
}

// Removes the open case, unless it's the only one.
pub fn Template.remove_case(edit self) {
  if @cases.size == 1 { return }

  @cases.remove(@open_case)
  @open_case = min(@open_case, @cases.size - 1)
}

pub fn unused_name(wanted: Str, taken: [Text]) -> Text {
  var name = Text(wanted), number = 1
  while taken.has(name) {
    number += 1
    name = "{wanted} {number}"
  }

  name
}
