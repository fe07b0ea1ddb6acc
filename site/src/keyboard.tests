import test_tabs { css, open_tab, wait }
import ./page { is_marked, open_blank, part_names, select, selected, sentences }

with test_tabs

test "a case is marked from the keyboard" {
  tab = open_tab("/")
  select(tab, "Spleen")
  tab.press("3")
  tab.press("down")
  tab.press("4")
  expect is_marked(tab, "Spleen: not seen") and is_marked(tab, "Pancreas: normal")
  expect is_marked(tab, "Right adrenal gland: unreviewed")
    and is_marked(tab, "Left adrenal gland: unreviewed")

  tab.press("ctrl+z")
  expect is_marked(tab, "Left adrenal gland: normal") and is_marked(tab, "Spleen: not seen")
}

test "a key marks the part whose button was last clicked" {
  tab = open_tab("/")
  select(tab, "Spleen")
  tab.click("Colon: abnormal")
  tab.press("3")
  expect is_marked(tab, "Colon: not seen") and is_marked(tab, "Spleen: normal")
}

test "a key marks the selected part even when its region is closed" {
  tab = open_tab("/")
  select(tab, "Liver")
  tab.click(css(".tree-row:has([aria-label^='Upper abdominal']) .tree-arrow"))
  expect not part_names(tab).has("Liver")
  tab.press("2")
  expect sentences(tab)[0] == "The liver shows an abnormality."
  expect sentences(tab).has("The pancreas, spleen and adrenal glands are normal.")
}

test "a digit that's typed in a field marks nothing" {
  tab = open_tab("/")
  tab.press_in("Right ureter", "1")
  expect is_marked(tab, "Right ureter: abnormal")
}

test "just after loading, “T1” marks nothing, and a digit by itself does" {
  tab = open_tab("/")
  for key in ["T", "1", "2"] { tab.press(key) }
  expect is_marked(tab, "Right ureter: abnormal") and tab.is_disabled("Undo")

  match each("pause", "arrow", "click") {
    "pause" => wait(1100ms)
    "arrow" => tab.press("down")
    else => tab.click(css(".report h2"))
  }

  tab.press("1")
  expect is_marked(tab, "Abdomen and pelvis: normal")
}

const focusable = [
  "[role=tree]",
  ".case-tabs [aria-selected=true]",
  ".paper p:last-child .sentence",
  ".report header button",
  ".names label:last-child [type=checkbox]",
]

test "a digit after a letter marks nothing, wherever the focus is for each" {
  set_time_limit(3m)
  tab = open_tab("/")
  for for_letter in focusable {
    for for_digit in focusable {
      tab.focus(css(for_letter))
      tab.press("T")
      tab.focus(css(for_digit))
      tab.press("3")
      expect tab.is_disabled("Undo")
      wait(1100ms)
    }
  }
}

test "a digit after a letter marks nothing in a menu, or just after a field" {
  tab = open_tab("/")
  tab.click("Case menu")
  for key in ["T", "3", "escape"] { tab.press(key) }
  expect tab.is_disabled("Undo")

  wait(1100ms)
  tab.press_in("Parts to add", "T")
  tab.press_in("Copy", "3")
  expect tab.is_disabled("Undo")
}

test "a letter that's typed elsewhere is no part of the name that the outline jumps to" {
  tab = open_tab("/")
  tab.press("T")
  tab.press_in(css("[role=tree]"), "L")
  expect selected(tab) == "Liver"
}

test "a part that's moved by the keys stays selected" {
  tab = open_tab("/")
  select(tab, "Spleen")
  tab.press("alt+shift+up")
  tab.press("3")
  expect is_marked(tab, "Spleen: not seen") and is_marked(tab, "Pancreas: normal")
  expect part_names(tab)[6..8] == ["Spleen", "Pancreas"]
}

test "Tab goes from the selected row to its own buttons, so that one side can be marked" {
  tab = open_tab("/")
  select(tab, "Lung base")
  tab.press("tab")
  expect tab.is_focused("Right lung base: normal")
  tab.press("tab")
  tab.press("enter")
  expect is_marked(tab, "Right lung base: abnormal") and is_marked(tab, "Left lung base: normal")
}

test "from every row, Tab passes that row's buttons and then leaves the outline" {
  set_time_limit(3m)
  tab = open_blank("uterus, ovary, cervix")
  select(tab, "Ovary")
  tab.click("Has a right and a left")
  select(tab, "Examination")
  (steps_down, halves) =
    each((0, "Examination"), (1, "Uterus"), (2, "Right ovary,Left ovary"), (3, "Cervix"))
  for _ in 0..steps_down { tab.press("down") }
  for half in halves.split(',') {
    for mark in Mark.all {
      tab.press("tab")
      expect tab.is_focused("{half}: {mark.label}")
    }
  }

  tab.press("tab")
  expect tab.is_focused("Parts to add")
}
