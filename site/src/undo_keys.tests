import test_tabs { BrowserTab, css, open_tab, role }
import ./page { saved, select, sentences }

with test_tabs

// Only Chromium has an undo of its own to go wrong, and asking for the layout moves a test there.
fn open_in_chromium() -> BrowserTab {
  tab = open_tab("/")
  _ = tab.bounding_box(css("html"))
  tab
}

fn delete_all(tab: BrowserTab, field: Str) {
  tab.press_in(field, "ctrl+a")
  tab.press("backspace")
}

fn open_normal_chest(tab: BrowserTab) {
  tab.type("Template", "Chest radiograph")
  tab.click("Normal")
}

test "Ctrl+Z in another template's field takes a sentence back to its own template" {
  tab = open_in_chromium()
  delete_all(tab, "When normal")
  open_normal_chest(tab)
  tab.click("When normal")
  tab.press("ctrl+z")
  expect tab.value("When normal") == "Normal CT of the abdomen and pelvis."
  expect tab.value("Name") == "abdomen and pelvis"

  open_normal_chest(tab)
  expect sentences(tab) == ["Normal chest radiograph."]
  tab.reload()
  expect sentences(tab) == ["Normal chest radiograph."]
}

test "Ctrl+Z in an empty “Parts to add” changes neither template" {
  tab = open_in_chromium()
  delete_all(tab, "When normal")
  open_normal_chest(tab)
  tab.click("Parts to add")
  tab.press("ctrl+z")
  expect sentences(tab) == ["Normal chest radiograph."] and tab.value("Parts to add") == ""
  tab.type("Template", "CT abdomen and pelvis")
  expect tab.value("When normal") == ""
}

test "Ctrl+Z in another case's description takes one back to its own case" {
  tab = open_in_chromium()
  ureter = role(:field, "Right ureter")
  tab.click("Normal")
  tab.click("Right ureter: abnormal")
  tab.type(ureter, "a tumor")
  tab.click("Renal colic")
  delete_all(tab, ureter)
  tab.click("Normal")
  tab.click(ureter)
  tab.press("ctrl+z")
  expect sentences(tab).has("The right ureter contains a 5 mm stone.")
  tab.click("Normal")
  expect tab.value(ureter) == "a tumor"
}

test "Ctrl+Z takes back a suggestion, and not what was typed before it" {
  tab = open_in_chromium()
  select(tab, "Liver")
  tab.press_in("When normal", "ctrl+end")
  tab.paste("When normal", " It is smooth.")
  typed = "The liver enhances normally, with no focal lesion. It is smooth."
  expect tab.value("When normal") == typed
  tab.click("Suggest: When abnormal")
  tab.press("ctrl+z")
  expect tab.value("When abnormal") == "" and tab.value("When normal") == typed
  tab.press("ctrl+shift+z")
  expect tab.value("When abnormal") == `The {name} {shows|show} {finding}.`
  expect tab.value("When normal") == typed
}

// The places where she can be when she presses a key. `steps` is true where the keys are the Undo
// and Redo buttons. Anywhere else, they have to leave the templates alone.
table Place    | opened_by: List<Str>                       | target: Str                      | steps: Bool {
  name         | []                                         | "#part-name"                     | true
  plural       | []                                         | ".name-fields :last-child input" | true
  wording      | []                                         | "#sentence-normal"               | true
  description  | []                                         | ".description:last-child input"  | true
  checkbox     | []                                         | ".names .row :last-child input"  | true
  parts_to_add | []                                         | ".outline-tools input"           | false
  new_name     | ["Template menu", "Rename this template…"] | "dialog input"                   | false
  cancel       | ["Case menu", "Rename this case…"]         | "dialog [type=button]"           | false
  help         | ["How it works"]                           | "dialog h2"                      | false
}

test "wherever she typed and wherever she is, the keys take one whole step or change nothing" {
  set_time_limit(3m)
  typed_in = each(Place.name, Place.plural, Place.wording, Place.description)
  moved_to = each("nowhere", "part", "case", "template")
  tab = open_in_chromium()
  tab.click("Right lung base: abnormal")
  before = saved(tab)
  tab.type(css(typed_in.target), "xy")
  match moved_to {
    "part" => select(tab, "Ureter")
    "case" => tab.click("Cysts")
    "template" => tab.type("Template", "Chest radiograph")
    else => {}
  }

  after = saved(tab)
  for place in Place.all {
    if moved_to == "template" { select(tab, "Pleural space") }
    for label in place.opened_by { tab.click(label) }
    tab.press_in(css(place.target), "ctrl+z")
    expect saved(tab) == if place.steps { before } else { after }
    tab.press("ctrl+shift+z")
    expect saved(tab) == after

    // The browser has a second key for its own redo.
    tab.press("ctrl+y")
    expect saved(tab) == after
    if not place.opened_by.is_empty() { tab.press("escape") }
  }
}

test "in a field that isn't saved yet, the keys go back and forth through what was typed there" {
  set_time_limit(2m)
  place = each(Place.parts_to_add, Place.new_name)
  (tab, field) = (open_in_chromium(), css(place.target))
  tab.type("When normal", "xy")
  before = saved(tab)
  for label in place.opened_by { tab.click(label) }
  first = tab.value(field)
  tab.press_in(field, "end")
  for key in ["a", "b", "c", "backspace"] { tab.press(key) }

  for (key, added) in [
    ("ctrl+z", "abc"), ("ctrl+z", ""), ("ctrl+z", ""), ("ctrl+shift+z", "abc"), ("ctrl+y", "ab"),
    ("ctrl+shift+z", "ab"), ("d", "abd"), ("ctrl+z", "ab"),
  ] {
    tab.press(key)
    expect tab.value(field) == first + added and tab.is_focused(field) and saved(tab) == before
  }
}
