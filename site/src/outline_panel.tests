import test_tabs { BrowserTab, css, role, wait }
import ./page { is_marked, open_blank, select, sentences }

with test_tabs

// Presses each character's key, wherever the focus is.
fn type_keys(tab: BrowserTab, text: Str) {
  for letter in text.chars {
    tab.press(if letter == ' ' { "space" } else { "{letter}" })
  }
}

fn selected(tab: BrowserTab) -> Text { tab.texts(css("[aria-selected=true] .part-name"))[0] }

// Opens a new template in which all is normal but one part, with the examination's row clicked.
fn open_spine(parts: Str, abnormal: Str, description: Str) -> BrowserTab {
  tab = open_blank(parts)
  tab.click("Examination: normal")
  tab.click("{abnormal}: abnormal")
  tab.type(role(:field, abnormal), description)
  select(tab, "Examination")
  tab
}

fn open_vertebrae() -> BrowserTab {
  open_spine("T1 vertebra, T2 vertebra, T12 vertebra", "T1 vertebra", "a fracture")
}

test "the digits in a name carry on the jump, until an arrow ends it" {
  tab = open_vertebrae()
  type_keys(tab, "T12")
  expect selected(tab) == "T12 vertebra"
  expect tab.texts(css(".paper p"))
    == ["The T1 vertebra shows a fracture.", "The T2 vertebra and T12 vertebra are normal."]

  tab.press("up")
  tab.press("3")
  expect is_marked(tab, "T2 vertebra: not seen") and is_marked(tab, "T12 vertebra: normal")
}

test "a name marks nothing even if no row has it, until a pause ends it" {
  tab = open_spine("L3-4 level, L4-5 level, L5-S1 level", "L3-4 level", "a disc extrusion")
  report: List<Text> = [
    "The L3-4 level shows a disc extrusion.",
    "The L4-5 level and L5-S1 level are normal.",
  ]
  type_keys(tab, "L4-5")
  expect selected(tab) == "L4-5 level" and sentences(tab) == report

  wait(1100ms)
  type_keys(tab, "X1")
  expect selected(tab) == "L4-5 level" and sentences(tab) == report

  wait(1100ms)
  tab.press("2")
  expect is_marked(tab, "L4-5 level: abnormal")
}
