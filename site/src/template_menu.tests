import test_tabs { BrowserTab, css, open_tab, role }
import ./page { select, sentences }

with test_tabs

fn templates(tab: BrowserTab) -> List<Text> { tab.texts(css("select option")) }

fn choose(tab: BrowserTab, item: Str) {
  tab.click("Template menu")
  tab.click(item)
}

test "a template is built from nothing" {
  tab = open_tab("/")
  choose(tab, "New blank template")
  tab.type("Parts to add", "uterus, ovary, cervix")
  tab.click("Add")
  select(tab, "Ovary")
  tab.click("Has a right and a left")
  tab.click("Examination: normal")
  expect sentences(tab) == ["Normal examination."]

  tab.click("Uterus: abnormal")
  tab.type(role(:field, "Uterus"), "a fibroid")
  expect sentences(tab) == ["The uterus shows a fibroid.", "The ovaries and cervix are normal."]
  tab.click("Left ovary: not seen")
  expect sentences(tab)[1..]
    == ["The left ovary is not seen.", "The cervix and right ovary are normal."]
}

test "a template is duplicated, renamed, removed and brought back" {
  tab = open_tab("/")
  choose(tab, "Duplicate this template")
  expect templates(tab)[2] == "CT abdomen and pelvis 2"
  choose(tab, "Rename this template…")
  tab.type("New name", "CT KUB")
  tab.press("enter")

  choose(tab, "Remove this template")
  expect templates(tab) == ["CT abdomen and pelvis", "Chest radiograph"]
  expect sentences(tab)[0] == "There is consolidation in the left lower zone."
  tab.click("Undo")
  expect templates(tab)[2] == "CT KUB" and tab.value("Template") == "2"
}

test "a downloaded template opens in another browser, with its cases" {
  here = open_tab("/")
  here.click("Colon: not seen")
  here.click("Download this template")
  file = here.downloads()[0]
  expect file.name == "CT abdomen and pelvis.json"

  there = open_tab("/", browser: "other")
  there.add_file("mine.json", "application/json", file.body)
  there.type("Open a template file", "mine.json")
  expect templates(there).size == 3 and sentences(there) == sentences(here)
}

test "a file that isn't a template changes nothing" {
  tab = open_tab("/")
  tab.add_file("notes.json", "application/json", `{"name":"notes"}`.bytes)
  tab.type("Open a template file", "notes.json")
  expect tab.is_visible("That file isn't a template from this page.") and tab.is_disabled("Undo")
}

// This is how the page wrote a blank template with one part, before there was a slot for
// "otherwise".
const earlier_template = `{"name":"Earlier","outline":{"nodes":[{"id":0,"depth":0,"part":{"name":"examination","plural":"","is_plural":false,"is_paired":false,"stands_alone":false,"wording":[["normal","Normal examination."],["remaining","The {parts} {is|are} normal."],["abnormal","The {name} {shows|show} {finding}."],["unseen","The {name} {is|are} not seen."]]}},{"id":1,"depth":1,"part":{"name":"liver","plural":"","is_plural":false,"is_paired":false,"stands_alone":false,"wording":[]}}]},"cases":[{"name":"First case","findings":[]}],"open_case":0}`

test "a template from before “otherwise” still opens, with that field empty" {
  tab = open_tab("/")
  if each("saved", "downloaded") == "saved" {
    tab.store(:local, "library", `{"templates":[` + earlier_template + `],"open":0}`)
    tab.reload()
  } else {
    tab.add_file("earlier.json", "application/json", earlier_template.bytes)
    tab.type("Open a template file", "earlier.json")
  }

  expect tab.texts(css(".part-name")) == ["Examination", "Liver"]
  expect tab.value("When otherwise normal") == ""
  expect tab.value("When abnormal") == `The {name} {shows|show} {finding}.`
}
