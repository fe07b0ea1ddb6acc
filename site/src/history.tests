import test_tabs { open_tab }
import ./page { is_marked, part_names, select_and_remove, sentences }

with test_tabs

test "undo takes back one change at a time, in the template where it was made" {
  tab = open_tab("/")
  expect tab.is_disabled("Undo")
  tab.click("Abdomen and pelvis: normal")
  tab.click("Abdomen and pelvis: normal")
  tab.click("Colon: not seen")
  tab.type("Template", "Chest radiograph")

  tab.click("Undo")
  expect sentences(tab) == ["Normal CT of the abdomen and pelvis."]
  tab.click("Undo")
  expect sentences(tab).has("The right ureter contains a 5 mm stone.") and tab.is_disabled("Undo")
  tab.click("Redo")
  expect sentences(tab) == ["Normal CT of the abdomen and pelvis."]
}

test "Redo opens the template that Undo left, though its change is in another" {
  tab = open_tab("/")
  select_and_remove(tab, "Colon")
  tab.type("Template", "Chest radiograph")
  tab.click("Undo")
  expect part_names(tab).has("Colon")

  tab.click("Redo")
  expect part_names(tab)[0] == "Chest"
  tab.type("Template", "CT abdomen and pelvis")
  expect not part_names(tab).has("Colon")
}

test "just the last 200 changes can be undone" {
  set_time_limit(5m)
  tab = open_tab("/")
  tab.click("Normal")
  tab.click("Spleen: not seen")
  for _ in 0..100 {
    tab.click("Liver: not seen")
    tab.click("Liver: normal")
  }

  // A click on a button that's disabled would fail the test.
  for _ in 0..200 { tab.click("Undo") }
  expect tab.is_disabled("Undo")
  expect is_marked(tab, "Liver: normal") and is_marked(tab, "Spleen: not seen")
}
