// Pinning a part with "Open the report with it", as she meets it on the page.
import test_tabs { BrowserTab, css, open_tab }
import ./page {
  Kept, add_to_selected, choose, covered, describe, open_blank, open_earlier, open_file, open_gaps,
  paragraphs, part_names, select, selected, sentences,
}

with test_tabs

const label = "Open the report with it"

fn toggle(tab: BrowserTab, part: Str) {
  select(tab, part)
  tab.click(label)
}

fn pinned(tab: BrowserTab) -> List<Text> { tab.texts(css(".part-name:has(.opens)")) }

test "the whole examination can't be pinned, and the samples and new parts start unpinned" {
  tab = open_tab("/")
  expect not tab.is_visible(label) and pinned(tab).is_empty()
  tab.type("Template", "Chest radiograph")
  expect pinned(tab).is_empty()

  toggle(tab, "Bones")
  add_to_selected(tab, "sternum")
  select(tab, "Sternum")
  expect tab.is_visible(label) and not tab.is_checked(label) and pinned(tab) == ["Bones"]
}

test "a pin holds in every case, and Copy gives the report as it's shown" {
  tab = open_tab("/")
  usual = paragraphs(tab)
  toggle(tab, "Appendix")
  expect paragraphs(tab)
    == ["The bowel, including the appendix, is normal.", usual[0], usual[1], usual[3], usual[4]]

  tab.click(css(".case-tabs [role=tab]", text: "Normal"))
  expect paragraphs(tab) == ["Normal CT of the abdomen and pelvis."]

  describe(tab, "Appendix", "wall thickening")
  describe(tab, "Peritoneum", "free fluid")
  toggle(tab, "Peritoneum")
  toggle(tab, "Bowel")
  expect pinned(tab) == ["Bowel", "Appendix", "Peritoneum"]
  expect paragraphs(tab) == [
    "The appendix shows wall thickening. The small bowel and colon are normal in caliber. The peritoneum shows free fluid.",
    "The upper abdominal organs are normal.",
    "The urinary tract is normal, with no stone or obstruction.",
    "The lung bases are clear.",
  ]
  tab.click("Copy")
  expect tab.copied() == paragraphs(tab).join("\n\n")
}

test "a sentence that has moved still shows what it covers, and opens its field" {
  tab = open_tab("/")
  toggle(tab, "Appendix")
  first = css(".paper p:first-child .sentence")
  tab.hover(first)
  expect covered(tab) == ["Bowel", "Small bowel", "Appendix", "Colon"]

  tab.click(first)
  expect selected(tab) == "Bowel"
  expect tab.is_focused("When normal")
}

fn advice(tab: BrowserTab) -> (List<Text>, List<Text>) {
  open_gaps(tab)
  (tab.texts(css(".withdrawn li")), tab.texts(css(".pane")))
}

test "a pin changes neither the withdrawn sentences nor the gaps" {
  tab = open_tab("/")
  before = advice(tab)
  for part in ["Ureter", "Lung base"] { toggle(tab, part) }
  expect advice(tab) == before and not before.0.is_empty()
}

test "a pin stays with a part that's moved or renamed, and goes with one that's removed" {
  tab = open_tab("/")
  toggle(tab, "Colon")
  select(tab, "Colon")
  tab.press("alt+shift+up")
  tab.type("Name", "large bowel")
  expect part_names(tab)[17..19] == ["Large bowel", "Appendix"]
  expect pinned(tab) == ["Large bowel"]
  expect sentences(tab)[0] == "The bowel, including the appendix, is normal."

  choose(tab, "Move or remove large bowel", "Remove large bowel")
  expect pinned(tab).is_empty() and sentences(tab)[0].starts_with("The gallbladder")
}

const unpinned: List<Text> = [
  "The liver shows steatosis.",
  "The pancreas and aorta are not seen.",
  "The spleen is normal.",
]

const aorta_first: List<Text> = [
  "The pancreas and aorta are not seen.",
  "The liver shows steatosis.",
  "The spleen is normal.",
]

fn open_with_aorta_pinned() -> BrowserTab {
  tab = open_blank("liver, pancreas, aorta, spleen")
  describe(tab, "Liver", "steatosis")
  for mark in ["Pancreas: not seen", "Aorta: not seen", "Spleen: normal"] { tab.click(mark) }
  toggle(tab, "Aorta")
  tab
}

test "a pin can be undone, redone and cleared" {
  tab = open_with_aorta_pinned()
  expect paragraphs(tab) == aorta_first
  tab.click("Undo")
  expect paragraphs(tab) == unpinned and not tab.is_checked(label) and pinned(tab).is_empty()
  tab.click("Redo")
  expect paragraphs(tab) == aorta_first and tab.is_checked(label)
  tab.click(label)
  expect paragraphs(tab) == unpinned and pinned(tab).is_empty()
}

test "a pin is still there after a reload, and in a downloaded file" {
  here = open_with_aorta_pinned()
  here.reload()
  here.click("Download this template")
  there = open_tab("/", browser: "other")
  open_file(there, here.downloads()[0].body)
  for tab in [here, there] {
    select(tab, "Aorta")
    expect paragraphs(tab) == aorta_first and tab.is_checked(label) and pinned(tab) == ["Aorta"]
  }
}

// This is how the page wrote that template before a part could be pinned.
const earlier_template = `{"name":"New template","outline":{"nodes":[{"id":0,"depth":0,"part":{"name":"examination","plural":"","is_plural":false,"is_paired":false,"stands_alone":false,"wording":[["normal","Normal examination."],["remaining","The {parts} {is|are} normal."],["abnormal","The {name} {shows|show} {finding}."],["unseen","The {name} {is|are} not seen."]]}},{"id":1,"depth":1,"part":{"name":"liver","plural":"","is_plural":false,"is_paired":false,"stands_alone":false,"wording":[]}},{"id":2,"depth":1,"part":{"name":"pancreas","plural":"","is_plural":false,"is_paired":false,"stands_alone":false,"wording":[]}},{"id":3,"depth":1,"part":{"name":"aorta","plural":"","is_plural":false,"is_paired":false,"stands_alone":false,"wording":[]}},{"id":4,"depth":1,"part":{"name":"spleen","plural":"","is_plural":false,"is_paired":false,"stands_alone":false,"wording":[]}}]},"cases":[{"name":"First case","findings":[[{"structure":1},{"abnormal":"steatosis"}],[{"structure":2},"unseen"],[{"structure":3},"unseen"],[{"structure":4},"normal"]]}],"open_case":0}`

test "an earlier template has nothing pinned, and gives the report that it did" {
  tab = open_earlier(earlier_template, each(Kept.all))
  expect paragraphs(tab) == unpinned and pinned(tab).is_empty()
}
