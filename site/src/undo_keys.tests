import test_tabs { BrowserTab, css, open_tab, role }
import ./page { select, sentences }

with test_tabs

// Only Chromium has an undo of its own to go wrong, and asking for the layout moves a test there.
fn open_in_chromium() -> BrowserTab {
  tab = open_tab("/")
  _ = tab.bounding_box(css("html"))
  tab
}

fn delete_all(tab: BrowserTab, field: Str) {
  tab.press_in(field, "ctrl+a")
  tab.press("backspace")
}

fn open_normal_chest(tab: BrowserTab) {
  tab.type("Template", "Chest radiograph")
  tab.click("Normal")
}

test "Ctrl+Z in another template's field takes a sentence back to its own template" {
  tab = open_in_chromium()
  delete_all(tab, "When normal")
  open_normal_chest(tab)
  tab.click("When normal")
  tab.press("ctrl+z")
  expect tab.value("When normal") == "Normal CT of the abdomen and pelvis."
  expect tab.value("Name") == "abdomen and pelvis"

  open_normal_chest(tab)
  expect sentences(tab) == ["Normal chest radiograph."]
  tab.reload()
  expect sentences(tab) == ["Normal chest radiograph."]
}

test "Ctrl+Z in an empty “Parts to add” changes neither template" {
  tab = open_in_chromium()
  delete_all(tab, "When normal")
  open_normal_chest(tab)
  tab.click("Parts to add")
  tab.press("ctrl+z")
  expect sentences(tab) == ["Normal chest radiograph."] and tab.value("Parts to add") == ""
  tab.type("Template", "CT abdomen and pelvis")
  expect tab.value("When normal") == ""
}

test "Ctrl+Z in another case's description takes one back to its own case" {
  tab = open_in_chromium()
  ureter = role(:field, "Right ureter")
  tab.click("Normal")
  tab.click("Right ureter: abnormal")
  tab.type(ureter, "a tumor")
  tab.click("Renal colic")
  delete_all(tab, ureter)
  tab.click("Normal")
  tab.click(ureter)
  tab.press("ctrl+z")
  expect sentences(tab).has("The right ureter contains a 5 mm stone.")
  tab.click("Normal")
  expect tab.value(ureter) == "a tumor"
}

test "Ctrl+Z takes back a suggestion, and not what was typed before it" {
  tab = open_in_chromium()
  select(tab, "Liver")
  tab.press_in("When normal", "ctrl+end")
  tab.paste("When normal", " It is smooth.")
  typed = "The liver enhances normally, with no focal lesion. It is smooth."
  expect tab.value("When normal") == typed
  tab.click("Suggest: When abnormal")
  tab.press("ctrl+z")
  expect tab.value("When abnormal") == "" and tab.value("When normal") == typed
  tab.press("ctrl+shift+z")
  expect tab.value("When abnormal") == `The {name} {shows|show} {finding}.`
  expect tab.value("When normal") == typed
}
