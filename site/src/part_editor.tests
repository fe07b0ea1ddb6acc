import test_tabs { BrowserTab, css, open_tab }
import ./findings { Case }
import ./fixtures { knee, medial_body, write }
import ./part { Part }
import ./page {
  add_to_selected, describe, gap_count, gap_names, is_marked, keep_own_label, open_blank, open_gaps,
  open_with, paragraphs, select, sentences,
}

with test_tabs

fn previews(tab: BrowserTab, slot: Str) -> List<Text> { tab.texts(css("#preview-{slot} p")) }

test "the report follows a sentence as it's typed, and a slip keeps it out" {
  tab = open_tab("/")
  select(tab, "Peritoneum")
  tab.type("When normal", `the {name} {is|are} clear`)
  expect sentences(tab).has("The peritoneum is clear.")

  tab.type("When normal", `The {organ} is clear.`)
  expect previews(tab, "normal") == [`This isn't used, because {organ} isn't a placeholder.`]
  expect sentences(tab).has("[No wording: peritoneum normal]")

  tab.click("Undo")
  expect tab.value("When normal") == "No free fluid or gas."
}

test "a sentence for one side has to say which" {
  tab = open_tab("/")
  tab.click("Left lung base: unreviewed")
  expect previews(tab, "normal_one_side")
    == [`No wording for one side, which needs {name} or {side} in each sentence.`]
  tab.type("When one side is normal", "No consolidation.")
  expect sentences(tab).last() == "[No wording: right lung base normal]"
  tab.type("When one side is normal", `No {side} basal consolidation.`)
  expect sentences(tab).last() == "No right basal consolidation."
}

test "the previews show borrowed sentences, and lead to their region" {
  tab = open_tab("/")
  select(tab, "Adrenal gland")
  expect tab.texts(css("#preview-unseen span"))
    == ["The adrenal glands are not seen.", "The right adrenal gland is not seen."]
  tab.click(css("#preview-normal button", text: "from upper abdominal organs"))
  expect previews(tab, "remaining")
    == ["The biliary tree, pancreas, spleen and adrenal glands are normal."]
}

test "a name's plural is guessed, and can be corrected" {
  tab = open_tab("/")
  select(tab, "Adrenal gland")
  tab.type("Name", "adrenal cortex")
  expect sentences(tab).has("The liver, pancreas, spleen and adrenal cortices are normal.")
  tab.type("Both together", "adrenals")
  expect sentences(tab).has("The liver, pancreas, spleen and adrenals are normal.")
}

test "a part that's given sides is unreviewed on both" {
  tab = open_tab("/")
  select(tab, "Colon")
  tab.click("Has a right and a left")
  expect is_marked(tab, "Right colon: unreviewed") and is_marked(tab, "Left colon: unreviewed")
  expect sentences(tab)[6..8]
    == ["The appendix is not inflamed.", "The small bowel is normal in caliber."]

  select(tab, "Renal cortex")
  expect tab.is_checked("Has a right and a left") and tab.is_disabled("Has a right and a left")
}

test "a suggested sentence can be kept out of its region's list" {
  tab = open_tab("/")
  select(tab, "Pancreas")
  tab.click("Suggest: When normal")
  tab.click(keep_own_label)
  expect sentences(tab)[2..4]
    == ["The pancreas is normal.", "The liver, spleen and adrenal glands are normal."]
}

test "the previews tell shared names apart" {
  var outline = knee()
  write(edit outline, medial_body, :unseen, `The {name} {is|are} obscured.`)
  outline.add(medial_body, Part { name: "free edge" })
  tab = open_with(outline, Case("First"))
  select(tab, "Free edge")
  tab.click(css("#preview-unseen button", text: "from body of the medial meniscus"))
  expect previews(tab, "unseen") == ["The body of the medial meniscus is obscured."]
  select(tab, "Medial meniscus")
  expect previews(tab, "remaining")
    == ["The body and posterior horn of the medial meniscus are intact."]
}

test "the editor says why a sentence that names the pair can't serve one side" {
  tab = open_blank("uterus, ovary")
  select(tab, "Ovary")
  tab.click("Has a right and a left")
  tab.type("When normal", `The ovaries are normal, with no {side} adnexal mass.`)
  tab.click("Right ovary: normal")
  tab.click("Left ovary: abnormal")
  expect sentences(tab) == ["The left ovary shows an abnormality.", "The right ovary is normal."]
  expect previews(tab, "normal") == [
    "The ovaries are normal, with no adnexal mass.",
    "This isn't used for one side, because “ovaries” names both sides.",
  ]
  expect previews(tab, "normal_one_side") == ["The right ovary is normal. from examination"]

  select(tab, "Examination")
  tab.type("To list its remaining normal parts", "")
  expect sentences(tab)[0] == "[No wording: right ovary normal]"
  open_gaps(tab)
  expect gap_names(tab) == ["Uterus normal", "Ovary normal on one side"]
  tab.click("Write: Ovary normal on one side")
  expect previews(tab, "normal_one_side")
    == ["No wording for one side, because “ovaries” names both sides."]

  tab.type("When one side is normal", `The {side} of the ovaries is normal.`)
  expect previews(tab, "normal_one_side")
    == ["This isn't used, because “ovaries” names both sides."]
  expect sentences(tab)[0] == "[No wording: right ovary normal]"
}

test "the editor says why a plural part's sentence can't speak of both in braces" {
  tab = open_blank("ribs, sternum")
  select(tab, "Ribs")
  tab.click("Has a right and a left")
  tab.type("When one side is normal", `{The|Both} {name} {is|are} intact.`)
  expect previews(tab, "normal_one_side") == [
    `This isn't used, because each sentence has to say which side with {name} or {side}, and not speak of both.`,
  ]
}

test "a sentence that names a pair inside the part isn't said of one side, and the editor says why" {
  tab = open_blank("kidney, bladder")
  select(tab, "Kidney")
  tab.click("Has a right and a left")
  add_to_selected(tab, "renal cortex, collecting system")
  tab.type("When normal", `The {name} {is|are} normal, with smooth renal cortices.`)
  tab.click("Left kidney: normal")
  describe(tab, "Right renal cortex", "scarring")
  expect paragraphs(tab) == ["The right renal cortex shows scarring.", "The left kidney is normal."]

  select(tab, "Kidney")
  expect previews(tab, "normal") == [
    "The kidneys are normal, with smooth renal cortices.",
    "This isn't used for one side, because “renal cortices” names both sides.",
  ]

  select(tab, "Examination")
  tab.type("To list its remaining normal parts", "")
  expect paragraphs(tab) == [
    "The right renal cortex shows scarring. [No wording: left renal cortex normal] [No wording: left collecting system normal]",
  ]

  tab.click("Undo")
  tab.click("Right kidney: normal")
  expect sentences(tab) == ["The kidneys are normal, with smooth renal cortices."]
}

test "“-sided” follows only right or left, in the report, the previews and what's withdrawn" {
  tab = open_blank("pleural space, heart")
  select(tab, "Pleural space")
  tab.click("Has a right and a left")
  tab.type("When normal", `No {side}-sided effusion.`)
  tab.type("When abnormal", `There is {side}-sided {finding}.`)
  expect previews(tab, "normal") == ["No effusion."]
  expect previews(tab, "normal_one_side") == ["No right-sided effusion."]
  expect previews(tab, "abnormal")
    == ["There is bilateral a lesion.", "There is right-sided a lesion."]

  for side in ["Right", "Left"] { tab.click("{side} pleural space: normal") }
  expect sentences(tab) == ["No effusion."]

  for side in ["Right", "Left"] { describe(tab, "{side} pleural space", "pleural thickening") }

  expect sentences(tab) == ["There is bilateral pleural thickening."]
  tab.click("Right pleural space: normal")
  expect paragraphs(tab) == ["There is left-sided pleural thickening.", "No right-sided effusion."]

  select(tab, "Examination")
  tab.type("When normal", `No {side}-sided disease.`)
  expect tab.texts(css(".withdrawn s")) == ["No disease."]
}

test "a region has a field for “otherwise”, which says why a sentence can't be used" {
  tab = open_blank("lung, heart")
  expect tab.value("When otherwise normal") == ""
  select(tab, "Lung")
  expect not tab.is_visible("When otherwise normal")
  add_to_selected(tab, "upper zone, mid zone, lower zone")
  tab.click("Suggest: When otherwise normal")
  expect previews(tab, "otherwise") == ["The lung is otherwise normal."]
  tab.click("Has a right and a left")
  expect previews(tab, "otherwise")
    == ["The lungs are otherwise normal.", "The right lung is otherwise normal."]

  tab.type("When otherwise normal", `The {name} {is|are} otherwise clear. No consolidation.`)
  expect previews(tab, "otherwise") == [
    "This isn't used, because each sentence needs one of these words outside braces: otherwise, other, remaining, remainder, rest, elsewhere.",
  ]

  tab.type("When otherwise normal", `The other {parts} {is|are} clear.`)
  expect previews(tab, "otherwise")
    == [`This isn't used, because {parts} doesn't belong in this sentence.`]

  tab.type("When otherwise normal", "The lungs are otherwise clear.")
  expect previews(tab, "otherwise") == [
    "The lungs are otherwise clear.",
    `This isn't used for one side, because each sentence has to say which side with {name} or {side}, and not speak of both.`,
  ]

  tab.type("When otherwise normal", `No other {side} opacity in the lungs.`)
  expect previews(tab, "otherwise") == [
    "No other opacity in the lungs.",
    "This isn't used for one side, because “lungs” names both sides.",
  ]
}

test "the checkbox to stand alone is offered wherever a region round the part has “otherwise” wording" {
  tab = open_tab("/")
  select(tab, "Bile ducts")
  expect not tab.is_visible(keep_own_label)

  select(tab, "Abdomen and pelvis")
  tab.type("When otherwise normal", "No other abnormality.")
  expect not tab.is_visible(keep_own_label)
    and not sentences(tab).has("The bile ducts are not dilated.")
  select(tab, "Bile ducts")
  tab.click(keep_own_label)
  expect sentences(tab)[1] == "The bile ducts are not dilated."
}

test "a pasted second sentence keeps “otherwise” wording out, and the editor says why" {
  tab = open_tab("/")
  tab.type("Template", "Chest radiograph")
  select(tab, "Lung")
  tab.type("When otherwise normal", "")
  tab.paste(
    "When otherwise normal",
    "The \{name} \{is|are} otherwise clear.\u{a0} No consolidation.",
  )
  expect previews(tab, "otherwise") == [
    "This isn't used, because each sentence needs one of these words outside braces: otherwise, other, remaining, remainder, rest, elsewhere.",
  ]
  expect paragraphs(tab)[0]
    == "The right lung is clear. There is consolidation in the left lower zone. The left upper zone and left mid zone are clear. No right pleural effusion or pneumothorax. The left pleural space contains a small effusion."
}

test "the editor says why a sentence with a side after “the” serves only one" {
  why = `This isn't used for both sides or for a part without sides, because {side} follows “the”.`
  tab = open_tab("/")
  tab.type("Template", "Chest radiograph")
  tab.click("Left pleural space: normal")
  tab.type("When normal", `No effusion on the {side}.`)
  tab.type("When abnormal", `There is {finding} on the {side}.`)
  expect sentences(tab)[2..4] == ["No effusion on the right.", "No effusion on the left."]
  expect previews(tab, "normal") == [why] and gap_count(tab) == "0"
  expect previews(tab, "normal_one_side") == ["No effusion on the right."]
  expect previews(tab, "abnormal")
    == ["The pleural spaces show a lesion. from chest", "There is a lesion on the right.", why]

  tab.click("Has a right and a left")
  tab.click("Pleural space: normal")
  expect sentences(tab)[2] == "[No wording: pleural space normal]"
  expect previews(tab, "normal") == ["No wording yet.", why]
  open_gaps(tab)
  expect gap_names(tab) == ["Pleural space normal"]
}

test "the checkbox to stand alone is still shown after the sentence that it was set for has gone" {
  tab = open_tab("/")
  tab.type("Template", "Chest radiograph")
  tab.type("When otherwise normal", "No other abnormality.")
  select(tab, "Lung")
  tab.click(keep_own_label)
  select(tab, "Chest")
  tab.type("When otherwise normal", "")
  select(tab, "Lung")
  expect tab.is_visible(keep_own_label) and sentences(tab)[0] == "The right lung is clear."

  tab.reload()
  select(tab, "Lung")
  expect tab.is_checked(keep_own_label)
  tab.click(keep_own_label)
  expect not tab.is_visible(keep_own_label)
  expect sentences(tab)[..2]
    == ["There is consolidation in the left lower zone.", "The lungs are otherwise clear."]
}

test "a field gives each reason why its sentence isn't used, after the gap that it leaves" {
  not_for_both =
    `This isn't used for both sides or for a part without sides, because {side} follows “the”.`
  tab = open_tab("/")
  select(tab, "Lung base")
  tab.type("When not seen", `Gas on the {side} hides the lung bases.`)
  expect previews(tab, "unseen") == [
    "No wording yet.",
    not_for_both,
    "This isn't used for one side, because “lung bases” names both sides.",
  ]

  tab.type("When not seen", `The {side} base is hidden.`)
  expect previews(tab, "unseen") == ["The right base is hidden.", not_for_both]
}

test "a region's optional fields say what they're for, and a slip in a sentence is named" {
  tab = open_tab("/")
  select(tab, "Biliary tree")
  expect previews(tab, "remaining") == ["With no list, each part says its own sentence."]
  expect previews(tab, "otherwise")
    == ["Optional. It follows the exceptions, in place of naming what's normal."]
  expect tab.attribute("When abnormal", "aria-invalid") == "false"

  tab.type("When abnormal", `The {name} is abnormal.`)
  expect previews(tab, "abnormal") == [`This isn't used, because it needs {finding}.`]
  tab.type("When abnormal", `The {name shows {finding}.`)
  expect previews(tab, "abnormal") == ["This isn't used, because a brace has no partner."]
  expect tab.attribute("When abnormal", "aria-invalid") == "true"
}

test "an empty field that leaves no gap says what's reported instead" {
  tab = open_tab("/")
  select(tab, "Bowel")
  tab.type("When normal", "")
  expect previews(tab, "normal") == ["Its parts are reported separately."]

  select(tab, "Peritoneum")
  add_to_selected(tab, "omentum")
  select(tab, "Omentum")
  expect previews(tab, "normal") == ["Other sentences cover this."]
}

test "a part whose name is cleared is still reported" {
  tab = open_tab("/")
  tab.click("Normal")
  select(tab, "Liver")
  tab.type("Name", "")
  tab.click("Unnamed part: not seen")
  expect paragraphs(tab)[0]
    == "The unnamed part is not seen. The biliary tree, pancreas, spleen and adrenal glands are normal."
  tab.click("Copy")
  expect tab.is_visible("Report copied.")
}
