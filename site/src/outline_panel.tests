import random
import test_tabs { BrowserTab, css, open_tab, wait }
import ./page { describe, is_marked, open_blank, paragraphs, select, selected, sentences }

with test_tabs

fn press_key(tab: BrowserTab, key: Char) {
  tab.press(if key == ' ' { "space" } else { "{key}" })
}

fn type_keys(tab: BrowserTab, text: Str) {
  for key in text.chars { press_key(tab, key) }
}

// Opens a new template in which all is normal but one part, with the examination's row clicked.
fn open_spine(parts: Str, abnormal: Str, description: Str) -> BrowserTab {
  tab = open_blank(parts)
  tab.click("Examination: normal")
  describe(tab, abnormal, description)
  select(tab, "Examination")
  tab
}

fn open_vertebrae() -> BrowserTab {
  open_spine("T1 vertebra, T2 vertebra, T12 vertebra", "T1 vertebra", "a fracture")
}

test "the digits in a name carry on the jump, until an arrow ends it" {
  tab = open_vertebrae()
  type_keys(tab, "T12")
  expect selected(tab) == "T12 vertebra"
  expect paragraphs(tab)
    == ["The T1 vertebra shows a fracture.", "The T2 vertebra and T12 vertebra are normal."]

  tab.press("up")
  tab.press("3")
  expect is_marked(tab, "T2 vertebra: not seen") and is_marked(tab, "T12 vertebra: normal")
}

test "a name marks nothing even if no row has it, until a pause ends it" {
  tab = open_spine("L3-4 level, L4-5 level, L5-S1 level", "L3-4 level", "a disc extrusion")
  report: List<Text> = [
    "The L3-4 level shows a disc extrusion.",
    "The L4-5 level and L5-S1 level are normal.",
  ]
  type_keys(tab, "L4-5")
  expect selected(tab) == "L4-5 level" and sentences(tab) == report

  wait(1100ms)
  type_keys(tab, "X1")
  expect selected(tab) == "L4-5 level" and sentences(tab) == report

  wait(1100ms)
  tab.press("2")
  expect is_marked(tab, "L4-5 level: abnormal")
}

// Each of these begins with a letter, and none is the beginning of another.
const rows = ["C1 arch", "L3-4 disc", "L5/S1 (2nd)", "T1 body", "T12 rib", "Épine 4"]

const slips = ['1', '2', '3', '4', ' ', '?', 'x']

test "typing a name that begins with a letter never changes a case, and goes to its row" {
  set_time_limit(10m)
  (is_from_button, gap) = (each(false, true), each(0ms, 900ms))
  var rng = random.new(1)
  tab = open_spine(rows.join(", "), "T1 body", "a fracture")
  for name in rows {
    for is_right in [true, false] {
      if is_from_button {
        // The focus is left on a button that would change the case if it were pressed again.
        tab.click("C1 arch: not seen")
        tab.press("1")
      } else {
        select(tab, "Examination")
      }

      before = tab.stored(:local, "library")
      for index, key in name.chars.list() {
        wait(gap)
        press_key(tab, if is_right or index == 0 { key } else { slips[rng.below(slips.size)] })
      }

      expect tab.stored(:local, "library") == before
      if is_right { expect selected(tab) == name }
    }
  }
}

type Ending = pause | arrow | click_on_row | click_on_button | click_elsewhere

test "once a name has ended, a digit marks and a letter begins another name" {
  set_time_limit(5m)
  ending = each(Ending.all)
  tab = open_spine(rows.join(", "), "T1 body", "a fracture")
  for keys in ["3L5", "L5"] {
    type_keys(tab, "C1")
    match ending {
      :pause => wait(1100ms)
      :arrow => tab.press("right")
      :click_on_row => select(tab, "C1 arch")
      :click_on_button => tab.click("C1 arch: not seen")
      :click_elsewhere => tab.click(css(".outline h2"))
    }

    if ending == :click_elsewhere { tab.focus(css("[role=tree]")) }
    type_keys(tab, keys)
    expect is_marked(tab, "C1 arch: not seen") and selected(tab) == "L5/S1 (2nd)"
    wait(1100ms)
  }
}

test "a digit that begins a name leaves the keys where they were" {
  tab = open_blank("sternum, clavicle, 2nd rib, 5th rib")
  select(tab, "Sternum")
  type_keys(tab, "2")
  wait(1100ms)
  type_keys(tab, "5")
  tab.press("down")
  expect is_marked(tab, "Sternum: abnormal") and selected(tab) == "Clavicle"
}

test "Enter after a name presses no button, but Tab and then a space does" {
  tab = open_tab("/")
  tab.click("Colon: not seen")
  tab.press("1")
  type_keys(tab, "lung b")
  tab.press("enter")
  expect selected(tab) == "Lung base" and is_marked(tab, "Colon: normal")

  for key in ["tab", "tab", "space"] { tab.press(key) }
  expect is_marked(tab, "Right lung base: abnormal")
}

test "a name goes only to the rows that show, and opens no region" {
  tab = open_tab("/")
  select(tab, "Urinary tract")
  tab.press("left")
  type_keys(tab, "ure")
  expect selected(tab) == "Urinary tract" and not tab.is_visible("Ureter")

  tab.press("down")
  type_keys(tab, "per")
  expect selected(tab) == "Peritoneum"
}
