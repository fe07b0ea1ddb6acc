import test_tabs { BrowserTab, css, open_tab }
import ./page {
  add_to_selected, choose, is_marked, open_blank, open_gaps, part_names, saved, sentences,
  templates,
}

with test_tabs

test "marks and the open template outlast a reload" {
  tab = open_tab("/")
  tab.type("Template", "Chest radiograph")
  tab.click("Chest: normal")
  tab.reload()
  expect sentences(tab) == ["Normal chest radiograph."]
}

test "two tabs keep each other's changes, and neither can undo the other's" {
  (first, second) = (open_tab("/"), open_tab("/"))
  first.click("Liver: not seen")
  second.click("Colon: not seen")
  for tab in [first, second] {
    expect is_marked(tab, "Liver: not seen") and is_marked(tab, "Colon: not seen")
  }

  expect first.is_disabled("Undo") and second.is_enabled("Undo")
}

// The first tab removes a new template, and the second then looks at another's case.
fn remove_and_look() -> (BrowserTab, BrowserTab) {
  (first, second) = (open_blank("liver, spleen"), open_tab("/"))
  choose(first, "Template menu", "Remove this template")
  second.type("Template", "CT abdomen and pelvis")
  second.click("Cysts")
  (first, second)
}

test "a removed template comes back, though another tab has looked at something else" {
  (first, second) = remove_and_look()
  expect first.is_enabled("Undo")
  first.click("Undo")
  expect part_names(first) == ["Examination", "Liver", "Spleen"]
  for tab in [first, second] {
    expect templates(tab) == ["CT abdomen and pelvis", "Chest radiograph", "New template"]
  }
}

test "a change that another tab makes after looking still ends Undo" {
  (first, second) = remove_and_look()
  second.click("Colon: not seen")
  expect first.is_disabled("Undo")
  for tab in [first, second] { expect is_marked(tab, "Colon: not seen") }
}

// A second tab that failed to save has heard nothing since, so it's holding older templates.
type Looker = same_tab | other_tab | after_a_failed_look | after_a_failed_change

test "no way of looking, in any tab, ends Undo or Redo" {
  set_time_limit(5m)
  looker = each(Looker.all)
  first = open_tab("/")
  open_gaps(first)
  first.click("Try: Peritoneum not seen")
  first.click("Renal colic")
  tab = if looker == :same_tab { first } else { open_tab("/") }
  open_gaps(tab)
  tab.set_storage_full(true)
  if looker == :after_a_failed_look { tab.click("Normal") }
  if looker == :after_a_failed_change { tab.click("Colon: not seen") }
  tab.set_storage_full(false)
  for label in ["Liver: not seen", "Spleen: not seen", "Undo"] { first.click(label) }

  for label in ["Cysts", "Try: Peritoneum not seen"] {
    tab.click(label)
    expect first.is_enabled("Undo") and first.is_enabled("Redo")
  }

  expect is_marked(tab, "Peritoneum: not seen")
  tab.type("Template", "Chest radiograph")
  expect sentences(tab)[0] == "There is consolidation in the left lower zone."
  expect first.is_enabled("Undo") and first.is_enabled("Redo")

  first.click("Redo")
  expect is_marked(first, "Liver: not seen") and is_marked(first, "Spleen: not seen")
  for _ in 0..2 { first.click("Undo") }
  expect is_marked(first, "Liver: normal") and is_marked(first, "Spleen: normal")
}

test "a change that couldn't be saved waits for the next change, and not for a look" {
  (first, second) = (open_tab("/"), open_tab("/"))
  first.click("Liver: not seen")
  second.set_storage_full(true)
  second.click("Colon: not seen")
  second.set_storage_full(false)
  second.click("Cysts")
  expect first.is_enabled("Undo") and second.has_text(css(".alert"), "couldn't save")

  second.click("Renal colic")
  second.click("Spleen: not seen")
  expect first.is_disabled("Undo") and second.count(css(".alert")) == 0
  for part in ["Liver", "Colon", "Spleen"] { expect is_marked(first, "{part}: not seen") }
}

test "every kind of change in another tab ends Undo and Redo" {
  set_time_limit(5m)
  (first, second) = (open_tab("/"), open_tab("/"))
  changes: List<List<Str>> = [
    ["Colon: not seen"],
    ["Name is plural"],
    ["Case menu", "Duplicate this case"],
    ["Case menu", "Remove this case"],
    ["Template menu", "Duplicate this template"],
    ["Template menu", "Remove this template"],
  ]
  for clicks in changes {
    first.type("Template", "CT abdomen and pelvis")
    for label in ["Liver: not seen", "Liver: normal", "Liver: abnormal", "Undo"] {
      first.click(label)
    }

    for label in clicks { second.click(label) }
    expect first.is_disabled("Undo") and first.is_disabled("Redo")
  }
}

test "Undo outlasts a look that the tab hadn't heard of, and never erases such a change" {
  is_change = each(false, true)
  (tab, elsewhere) = (open_tab("/"), open_tab("/", browser: "other"))
  for it in [tab, elsewhere] { it.click("Liver: not seen") }
  elsewhere.click(if is_change { "Colon: not seen" } else { "Cysts" })
  tab.store(:local, "library", elsewhere.stored(:local, "library"), is_heard: false)

  tab.click("Undo")
  tab.reload()
  expect is_marked(tab, "Liver: not seen") == is_change
  expect is_marked(tab, "Colon: not seen") == is_change
}

test "a change that was aimed at an out-of-date screen isn't made" {
  tab = open_tab("/")
  tab.type("Template", "Chest radiograph")
  with_chest_open = tab.stored(:local, "library")
  tab.type("Template", "CT abdomen and pelvis")
  tab.store(:local, "library", with_chest_open, is_heard: false)

  tab.click("Liver: not seen")
  expect tab.is_visible("Another tab changed this first. Try again.")
  expect tab.stored(:local, "library") == with_chest_open
}

test "a save that fails is reported, and the work stays on the page" {
  tab = open_tab("/")
  tab.set_storage_full(true)
  tab.click("Liver: not seen")
  tab.click("Colon: not seen")
  expect tab.has_text(css(".alert"), "couldn't save")
  expect is_marked(tab, "Liver: not seen") and is_marked(tab, "Colon: not seen")
}

test "saved text that can't be read is reported, and kept" {
  tab = open_tab("/")
  tab.store(:local, "library", `{"templates":[]}`)
  tab.reload()
  expect tab.has_text(css(".alert"), "couldn't be read")
  tab.click("Liver: not seen")
  expect tab.stored(:local, "library.unread") == `{"templates":[]}`
}

test "a tab that couldn't save doesn't later erase what another tab saved meanwhile" {
  (first, second) = (open_tab("/"), open_tab("/"))
  first.set_storage_full(true)
  first.click("Liver: not seen")
  first.set_storage_full(false)
  second.click("Colon: not seen")
  first.click("Spleen: not seen")

  second.reload()
  expect is_marked(second, "Liver: not seen") and is_marked(second, "Spleen: not seen")
  expect templates(second)
    == ["CT abdomen and pelvis", "Chest radiograph", "CT abdomen and pelvis 2"]
  second.type("Template", "CT abdomen and pelvis 2")
  expect is_marked(second, "Colon: not seen")
}

type Turn = write | write_while_full | look

test "nothing that two tabs write is lost, whichever of their saves fail" {
  set_time_limit(5m)
  tabs = [open_tab("/"), open_tab("/")]
  var written = List<Text>()
  for number in 0..3 {
    tab = tabs[number % 2]
    turn = if number == 0 { Turn.write_while_full } else { each(Turn.all) }
    tab.set_storage_full(turn == :write_while_full)
    if turn == :look {
      tab.click("Cysts")
    } else {
      written.push("part {number}")
      add_to_selected(tab, "part {number}")
    }

    tab.set_storage_full(false)
  }

  // There's room again, so any change saves what each tab is still holding.
  for index, tab in tabs { tab.click(["Liver: not seen", "Colon: not seen"][index]) }
  expect written.filter(name => not saved(tabs[0]).contains(name)) == []
}

test "a rename doesn't land on what another tab has opened since it was begun" {
  (first, second) = (open_tab("/"), open_tab("/"))
  choose(first, "Template menu", "Rename this template…")
  second.type("Template", "Chest radiograph")
  first.type("New name", "CT KUB")
  first.click("Rename")
  expect templates(first) == ["CT abdomen and pelvis", "Chest radiograph"]
  expect first.is_visible("Another tab changed this first. Try again.")
}

test "a new name goes to what the dialog was opened for or to nothing, whatever another tab does" {
  set_time_limit(5m)
  (menu, item, was) = each(
    ("Template menu", "Rename this template…", "CT abdomen and pelvis"),
    ("Case menu", "Rename this case…", "Renal colic"),
  )
  clicks = each(
    ["Case menu", "Remove this case"],
    ["Case menu", "Duplicate this case"],
    ["Template menu", "Duplicate this template"],
  )
  (first, second) = (open_tab("/"), open_tab("/"))
  choose(first, menu, item)
  for label in clicks { second.click(label) }

  before = saved(first)
  first.type("New name", "Renamed")
  first.click("Rename")
  after = saved(first)
  (start, rest) = before.cut_text("\"{was}\"")
  expect after == before or (rest is some(end) and after == "{start}\"Renamed\"{end}")
}
