import test_tabs { BrowserTab, css, open_tab }
import ./grammar
import ./page {
  add_to_selected, choose, describe, is_marked, open_blank, part_names, select_and_remove, select,
  sentences,
}

with test_tabs

test "new parts are unreviewed, so they withdraw their region's sentence" {
  tab = open_tab("/")
  select(tab, "Bowel")
  tab.type("Parts to add", " , ")
  expect tab.is_disabled("Add")
  tab.type("Parts to add", "Stomach, ileal loops,")
  tab.press("enter")
  expect part_names(tab)[18..21] == ["Colon", "Stomach", "Ileal loops"]
  expect tab.value("Parts to add") == "" and is_marked(tab, "Stomach: unreviewed")
  expect not sentences(tab).has("The bowel, including the appendix, is normal.")

  tab.click("Ileal loops: not seen")
  expect sentences(tab).has("The ileal loops are not seen.")
}

test "parts go into the selected region, after the part that was selected has been undone" {
  tab = open_blank("liver")
  select(tab, "Liver")
  tab.click("Undo")
  for name in ["spleen", "pancreas"] { add_to_selected(tab, name) }

  tab.click("Spleen: not seen")
  expect sentences(tab) == ["The spleen is not seen."] and is_marked(tab, "Pancreas: unreviewed")
}

type Loss = kept | removed | undone | removed_in_another_tab

test "adding a part never moves the selection, whatever became of the last one selected" {
  set_time_limit(2m)
  tab = open_blank("liver")
  select(tab, "Liver")
  match each(Loss.all) {
    :kept => {}
    :removed => select_and_remove(tab, "Liver")
    :undone => tab.click("Undo")
    :removed_in_another_tab => select_and_remove(open_tab("/"), "Liver")
  }

  name = tab.value("Name")
  add_to_selected(tab, "spleen")
  expect tab.value("Name") == name
}

test "a structure that's given parts becomes a region, and shows them" {
  tab = open_tab("/")
  select(tab, "Peritoneum")
  add_to_selected(tab, "omentum")
  expect is_marked(tab, "Omentum: unreviewed") and is_marked(tab, "Peritoneum: unreviewed")
}

test "removing the exceptions restores the broad sentence, and can be undone" {
  tab = open_tab("/")
  expect tab.is_disabled("Move or remove abdomen and pelvis")
  for name in ["Urinary tract", "Gallbladder"] { select_and_remove(tab, name) }
  expect sentences(tab) == ["Normal CT of the abdomen and pelvis."]
  tab.click("Undo")
  tab.click("Undo")
  expect sentences(tab).has("The right ureter contains a 5 mm stone.")
}

test "a part moves by the menu, but never out of the top one" {
  tab = open_tab("/")
  select(tab, "Lung base")
  tab.click("Move or remove lung base")
  expect tab.is_disabled("Move out of its region") and tab.is_disabled("Move down")
  tab.click("Move up")
  expect sentences(tab)[7..] == ["The lung bases are clear.", "No free fluid or gas."]
}

test "a part that's dragged into a region takes its finding there" {
  tab = open_tab("/")
  tab.drag(css(".part-name", text: "Gallbladder"), css(".part-name", text: "Bowel"))
  expect sentences(tab)[0] == "The upper abdominal organs are normal."
  expect not sentences(tab).has("The bowel, including the appendix, is normal.")
  expect is_marked(tab, "Gallbladder: not seen")
}

test "an abnormal part isn't called normal because a normal one was moved into it" {
  tab = open_tab("/")
  tab.click("Abdomen and pelvis: normal")
  describe(tab, "Pancreas", "a mass")
  select(tab, "Spleen")
  choose(tab, "Move or remove spleen", "Move into the part above")
  expect sentences(tab)[0] == "The liver, biliary tree and adrenal glands are normal."
  expect is_marked(tab, "Pancreas: unreviewed") and is_marked(tab, "Spleen: unreviewed")
}

test "a new part that's made to group others leaves their marks alone" {
  tab = open_tab("/")
  tab.click("Abdomen and pelvis: normal")
  add_to_selected(tab, "thorax")
  select(tab, "Lung base")
  for step in ["Move down", "Move into the part above"] {
    choose(tab, "Move or remove lung base", step)
  }

  expect sentences(tab) == ["Normal CT of the abdomen and pelvis."]
}

test "she's told when an edit clears findings in cases that aren't open" {
  tab = open_tab("/")
  tab.click("Normal")
  select(tab, "Kidney")
  tab.click("Has a right and a left")
  expect tab.is_visible(
    "That cleared findings in “Renal colic” and “Cysts”. Undo brings them back."
  )

  tab.click("Undo")
  tab.click("Cysts")
  expect sentences(tab).has("The renal cortices show simple cysts.")
}

type Edit = add_inside | toggle_sides | move_up | move_out | move_in | reword

fn make(tab: BrowserTab, name: Str, change: Edit) {
  item = match change {
    :add_inside => return add_to_selected(tab, "wall")
    :toggle_sides => {
      if tab.is_enabled("Has a right and a left") { tab.click("Has a right and a left") }
      return
    }
    :reword => return tab.type("When normal", "Unremarkable.")
    :move_up => "Move up"
    :move_out => "Move out of its region"
    :move_in => "Move into the part above"
  }

  tab.click("Move or remove {name}")
  if tab.is_enabled(item) { tab.click(item) } else { tab.press("escape") }
}

test "whatever the edit, she's warned just when an abnormality or an unseen part drops out" {
  set_time_limit(5m)
  name = each("bile ducts", "collecting system", "ureter")
  change = each(Edit.all)
  tab = open_tab("/")
  tab.click("Normal")
  select(tab, grammar.capitalized(name))
  make(tab, name, change)
  is_warned = tab.screen().contains("That cleared findings in “Renal colic”")

  tab.click("Renal colic")
  report = sentences(tab).join(" ")
  is_whole = ["not seen", "moderate dilatation", "a 5 mm stone"].all(it => report.contains(it))
  expect is_warned == not is_whole
}
