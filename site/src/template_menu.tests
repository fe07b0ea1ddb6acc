import test_tabs { open_tab }
import ./page {
  Kept, add_to_selected, choose, describe, is_marked, open_earlier, open_file, paragraphs,
  part_names, select, sentences, templates,
}

with test_tabs

test "a template is built from nothing" {
  tab = open_tab("/")
  choose(tab, "Template menu", "New blank template")
  add_to_selected(tab, "uterus, ovary, cervix")
  select(tab, "Ovary")
  tab.click("Has a right and a left")
  tab.click("Examination: normal")
  expect sentences(tab) == ["Normal examination."]

  describe(tab, "Uterus", "a fibroid")
  expect sentences(tab) == ["The uterus shows a fibroid.", "The ovaries and cervix are normal."]
  tab.click("Left ovary: not seen")
  expect sentences(tab)[1..]
    == ["The left ovary is not seen.", "The cervix and right ovary are normal."]
}

test "a template that's made from a sample has none of her changes to the first" {
  tab = open_tab("/")
  untouched = paragraphs(tab)
  tab.click("Liver: not seen")
  choose(tab, "Template menu", "New from a sample")
  tab.click("Abdomen sample")
  expect templates(tab) == ["CT abdomen and pelvis", "Chest radiograph", "CT abdomen and pelvis 2"]
  expect tab.value("Template") == "2"
  expect paragraphs(tab) == untouched and is_marked(tab, "Liver: normal")
}

test "a template is duplicated, renamed, removed and brought back" {
  tab = open_tab("/")
  choose(tab, "Template menu", "Duplicate this template")
  expect templates(tab)[2] == "CT abdomen and pelvis 2"
  choose(tab, "Template menu", "Rename this template…")
  tab.type("New name", "CT KUB")
  tab.press("enter")

  choose(tab, "Template menu", "Remove this template")
  expect templates(tab) == ["CT abdomen and pelvis", "Chest radiograph"]
  expect sentences(tab)[0] == "There is consolidation in the left lower zone."
  tab.click("Undo")
  expect templates(tab)[2] == "CT KUB" and tab.value("Template") == "2"
}

test "a downloaded template opens in another browser, with its cases" {
  here = open_tab("/")
  here.click("Colon: not seen")
  here.click("Download this template")
  file = here.downloads()[0]
  expect file.name == "CT abdomen and pelvis.json"

  there = open_tab("/", browser: "other")
  open_file(there, file.body)
  expect templates(there).size == 3 and sentences(there) == sentences(here)
}

test "a file that isn't a template changes nothing" {
  tab = open_tab("/")
  open_file(tab, `{"name":"notes"}`)
  expect tab.is_visible("That file isn't a template from this page.") and tab.is_disabled("Undo")
}

// This is how the page wrote a blank template with one part, before there was a slot for
// "otherwise".
const earlier_template = `{"name":"Earlier","outline":{"nodes":[{"id":0,"depth":0,"part":{"name":"examination","plural":"","is_plural":false,"is_paired":false,"stands_alone":false,"wording":[["normal","Normal examination."],["remaining","The {parts} {is|are} normal."],["abnormal","The {name} {shows|show} {finding}."],["unseen","The {name} {is|are} not seen."]]}},{"id":1,"depth":1,"part":{"name":"liver","plural":"","is_plural":false,"is_paired":false,"stands_alone":false,"wording":[]}}]},"cases":[{"name":"First case","findings":[]}],"open_case":0}`

test "a template from before “otherwise” still opens, with that field empty" {
  tab = open_earlier(earlier_template, each(Kept.all))
  expect part_names(tab) == ["Examination", "Liver"]
  expect tab.value("When otherwise normal") == ""
  expect tab.value("When abnormal") == `The {name} {shows|show} {finding}.`
}
