import test_tabs { css, open_tab }
import ./fixtures { lower_zone, lung_with_otherwise, normal_but }
import ./page { covered, open_with, select, selected }

with test_tabs

test "the withdrawn sentences are shown with their reasons" {
  tab = open_tab("/")
  tab.click("Abdomen and pelvis: normal")
  expect tab.count(css(".withdrawn li")) == 0

  tab.click("Left renal cortex: unreviewed")
  expect tab.texts(css(".withdrawn s")) == [
    "Normal CT of the abdomen and pelvis.",
    "The urinary tract is normal, with no stone or obstruction.",
    "The kidneys enhance normally, with no hydronephrosis.",
  ]
  expect tab.texts(css(".withdrawn small")) == List.filled(3, "Left renal cortex unreviewed")
}

test "the tally counts each side of a pair" {
  tab = open_tab("/")
  expect tab.texts(css(".tally")) == ["20 of 20 reviewed, in 9 statements"]
  tab.click("Abdomen and pelvis: unreviewed")
  tab.click("Left kidney: normal")
  expect tab.texts(css(".tally")) == ["2 of 20 reviewed, in 1 statement"]
}

test "the outline shows what a sentence covers" {
  tab = open_tab("/")
  select(tab, "Urinary tract")
  tab.type("When otherwise normal", "")
  select(tab, "Liver")
  list = css(".sentence", text: "The bladder, left kidney and left ureter are normal.")
  tab.hover(list)
  expect covered(tab) == ["Kidney", "Renal cortex", "Collecting system", "Ureter", "Bladder"]
  expect tab.texts(css(".covered .side")) == ["L", "L", "L", "L"]

  tab.click(list)
  expect selected(tab) == "Urinary tract"
}

test "an “otherwise” sentence shows just what it covers, and opens its field" {
  outline = lung_with_otherwise()
  tab = open_with(outline, normal_but(outline, [(lower_zone, :left, :unseen)]))
  sentence = css(".sentence", text: "The lungs are otherwise clear.")
  tab.hover(sentence)
  expect covered(tab) == ["Lung", "Upper zone", "Mid zone", "Lower zone"]
  expect tab.texts(css(".covered .side")) == ["R", "R", "L", "R", "L", "R"]
  expect tab.texts(css(".part-name:has(.said)")) == ["Lung", "Lower zone", "Heart"]

  tab.click(sentence)
  expect selected(tab) == "Lung"
  expect tab.is_focused("When otherwise normal")
}

test "a click on matching exceptions opens the sentence that they borrow" {
  tab = open_tab("/")
  tab.click("Liver: not seen")
  tab.click(css(".sentence", text: "The liver is not seen."))
  expect selected(tab) == "Liver"

  tab.click("Spleen: not seen")
  tab.click(css(".sentence", text: "The liver and spleen are not seen."))
  expect selected(tab) == "Upper abdominal organs"
  expect tab.is_focused("When not seen")
}

test "the outline shows which parts speak, and which have no wording" {
  tab = open_tab("/")
  tab.click("Abdomen and pelvis: normal")
  tab.click("Peritoneum: not seen")
  expect tab.texts(css(".part-name:has(.said)"))
    == ["Upper abdominal organs", "Urinary tract", "Bowel", "Lung base"]
  expect tab.texts(css(".part-name:has(.lacks)")) == ["Peritoneum"]
}

test "the report is copied with its gaps" {
  tab = open_tab("/")
  tab.click("Abdomen and pelvis: unreviewed")
  expect tab.is_disabled("Copy")
  tab.click("Liver: normal")
  tab.click("Left lung base: normal")
  tab.click("Copy")
  expect tab.copied()
    == "The liver enhances normally, with no focal lesion.\n\n[No wording: left lung base normal]"
  expect tab.is_visible("Copied, with a note in brackets where wording is missing.")
}
