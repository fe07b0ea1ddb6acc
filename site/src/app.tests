import test_tabs { css, open_tab }
import ./page {
  add_to_selected, describe, gap_count, is_marked, keep_own_label, open_blank, paragraphs, select,
  sentences,
}

with test_tabs

test "the page opens on a worked case" {
  tab = open_tab("/")
  expect paragraphs(tab) == [
    "The gallbladder is not seen, and may have been removed. The bile ducts are not dilated. The liver, pancreas, spleen and adrenal glands are normal.",
    "The right collecting system shows moderate dilatation. The right ureter contains a 5 mm stone. The urinary tract is otherwise normal.",
    "The bowel, including the appendix, is normal.",
    "No free fluid or gas.",
    "The lung bases are clear.",
  ]
  expect is_marked(tab, "Right ureter: abnormal") and is_marked(tab, "Left ureter: normal")
  expect is_marked(tab, "Left kidney: normal") and not is_marked(tab, "Right kidney: normal")
}

test "README.md's first report comes out as it's shown there" {
  tab = open_blank("uterus, ovary, cervix")
  select(tab, "Ovary")
  tab.click("Has a right and a left")
  tab.type("When abnormal", `The {name} {contains|contain} {finding}.`)
  tab.click("Examination: normal")
  expect paragraphs(tab) == ["Normal examination."]

  describe(tab, "Left ovary", "a 3 cm cyst")
  expect tab.texts(css(".withdrawn s")) == ["Normal examination."]
  tab.click("Copy")
  expect tab.copied()
    == "The left ovary contains a 3 cm cyst.\n\nThe uterus, cervix and right ovary are normal."
  expect paragraphs(tab).join("\n\n") == tab.copied()
}

test "an unreviewed part withdraws “otherwise”, and what's normal is named again" {
  tab = open_tab("/")
  tab.click("Bladder: unreviewed")
  expect paragraphs(tab)[1]
    == "The right renal cortex enhances normally. The right collecting system shows moderate dilatation. The right ureter contains a 5 mm stone. The left kidney and left ureter are normal."
  expect tab.texts(css(".withdrawn li")).filter(it => it.starts_with("The urinary tract")) == [
    "The urinary tract is normal, with no stone or obstruction. Right collecting system abnormal, right ureter abnormal and bladder unreviewed",
    "The urinary tract is otherwise normal. Bladder unreviewed",
  ]
}

test "the urinary tract is “otherwise normal” though only its left side is left" {
  tab = open_tab("/")
  describe(tab, "Right renal cortex", "scarring")
  describe(tab, "Bladder", "wall thickening")
  expect paragraphs(tab)[1]
    == "The right renal cortex shows scarring. The right collecting system shows moderate dilatation. The right ureter contains a 5 mm stone. The bladder shows wall thickening. The urinary tract is otherwise normal."
}

test "the examination's “otherwise” takes over all but the sentences of parts that stand alone" {
  tab = open_tab("/")
  tab.type("When otherwise normal", "No other abnormality.")
  expect paragraphs(tab) == [
    "The gallbladder is not seen, and may have been removed.",
    "The right collecting system shows moderate dilatation. The right ureter contains a 5 mm stone.",
    "No other abnormality.",
  ]

  for region in ["Urinary tract", "Bowel"] {
    select(tab, region)
    tab.click(keep_own_label)
  }

  expect paragraphs(tab) == [
    "The gallbladder is not seen, and may have been removed.",
    "The right collecting system shows moderate dilatation. The right ureter contains a 5 mm stone. The urinary tract is otherwise normal.",
    "The bowel, including the appendix, is normal.",
    "No other abnormality.",
  ]

  tab.click("Normal")
  expect sentences(tab) == ["Normal CT of the abdomen and pelvis."]
  expect gap_count(tab) == "3"
}

test "a thorax that stands alone keeps its “otherwise” sentence, though only its right side is left" {
  tab = open_blank("thorax, heart")
  select(tab, "Examination")
  tab.type("When otherwise normal", "No other abnormality.")
  select(tab, "Thorax")
  add_to_selected(tab, "lung, pleural space")
  tab.type("When otherwise normal", `The {name} {is|are} otherwise clear.`)
  for part in ["Lung", "Pleural space"] {
    select(tab, part)
    tab.click("Has a right and a left")
  }

  tab.click("Examination: normal")
  describe(tab, "Left lung", "consolidation")
  describe(tab, "Left pleural space", "an effusion")
  exceptions = "The left lung shows consolidation. The left pleural space shows an effusion."
  expect paragraphs(tab) == [exceptions, "No other abnormality."]

  select(tab, "Thorax")
  tab.click(keep_own_label)
  expect paragraphs(tab) == ["{exceptions} The thorax is otherwise clear.", "No other abnormality."]
}

test "any mark but normal withdraws the broadest sentence, and mending it brings that back" {
  set_time_limit(2m)
  mark = each("abnormal", "not seen", "unreviewed")
  tab = open_tab("/")
  tab.click("Abdomen and pelvis: normal")
  expect sentences(tab) == ["Normal CT of the abdomen and pelvis."]

  tab.click("Left adrenal gland: {mark}")
  expect not sentences(tab).has("Normal CT of the abdomen and pelvis.")
  expect sentences(tab)
    .has("The liver, biliary tree, pancreas, spleen and right adrenal gland are normal.")

  tab.click("Left adrenal gland: normal")
  expect sentences(tab) == ["Normal CT of the abdomen and pelvis."]
}

test "the report holds only what has been reviewed" {
  tab = open_tab("/")
  tab.click("Abdomen and pelvis: unreviewed")
  expect tab.is_visible("Nothing has been reviewed yet.")

  tab.click("Left ureter: not seen")
  expect sentences(tab) == ["The left ureter is not seen."]
  tab.click("Right ureter: not seen")
  expect sentences(tab) == ["The ureters are not seen."]
}

test "the page fits a phone, where a part is selected and then marked" {
  tab = open_tab("/")
  tab.resize(390, 800)
  expect not tab.overflows_horizontally(css("html"))
  expect not tab.is_visible("Left adrenal gland: not seen")

  select(tab, "Adrenal gland")
  next_row = tab.bounding_box(css(".part-name", text: "Urinary tract"))
  expect not tab.bounding_box(css("[aria-selected=true] .marks")).overlaps(next_row)
  tab.click("Left adrenal gland: not seen")
  expect sentences(tab).has("The left adrenal gland is not seen.")
}

test "random use never makes the page panic" {
  set_time_limit(3m)
  open_tab("/").run_random_steps(120)
}
