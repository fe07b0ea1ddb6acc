import test_tabs { css, open_tab, role }
import ./findings { Case }
import ./fixtures { knee, write }
import ./outline { root }
import ./page {
  add_to_selected, cases, choose, describe, gap_count, gap_names, open_blank, open_gaps, open_with,
  part_names, select, sentences,
}

with test_tabs

test "a gap can be tried, and then closed" {
  tab = open_tab("/")
  open_gaps(tab)
  expect gap_names(tab)
    == ["Peritoneum not seen", "Lung base normal on one side", "Lung base not seen"]

  tab.click("Try: Lung base normal on one side")
  tab.click("Try: Lung base normal on one side")
  expect sentences(tab) == ["[No wording: right lung base normal]"]
  expect tab.count(css(".case-tabs [role=tab]")) == 4

  tab.click("Write: Lung base normal on one side")
  expect tab.is_focused("When one side is normal")
  tab.type("When one side is normal", `The {name} is clear.`)
  expect sentences(tab) == ["The right lung base is clear."]
  expect gap_count(tab) == "2"
}

test "trying a gap doesn't write over a case of that name that she has worked on" {
  tab = open_tab("/")
  open_gaps(tab)
  tab.click("Try: Peritoneum not seen")
  describe(tab, "Liver", "a mass")
  for _ in 0..2 { tab.click("Try: Peritoneum not seen") }
  expect cases(tab)[3..] == ["Peritoneum not seen", "Peritoneum not seen 2"]

  tab.click(role(:tab, "Peritoneum not seen"))
  expect sentences(tab)[0] == "The liver shows a mass."
}

test "one sentence on a region closes the gaps of all its parts" {
  tab = open_tab("/")
  tab.click("Suggest: When not seen")
  open_gaps(tab)
  expect gap_names(tab) == ["Lung base normal on one side"]

  select(tab, "Lung base")
  tab.click("Suggest: When one side is normal")
  open_gaps(tab)
  expect tab.is_visible("Every combination of findings has wording.")
}

test "a note in the report leads to the field that's missing" {
  tab = open_tab("/")
  open_gaps(tab)
  tab.click("Peritoneum: not seen")
  select(tab, "Liver")
  tab.click("[No wording: peritoneum not seen]")
  expect tab.value("Name") == "peritoneum" and tab.is_focused("When not seen")
}

test "gaps of parts that share a name are told apart, and each gets a case of its own" {
  var outline = knee(is_paired: true)
  write(edit outline, root, :unseen, "")
  tab = open_with(outline, Case("First"))
  open_gaps(tab)
  expect tab.texts(css(".gap-name strong"))[2..4]
    == ["Posterior horn of the medial meniscus", "Anterior horn of the lateral meniscus"]

  tab.click("Try: Body of the medial meniscus not seen")
  tab.click("Try: Body of the lateral meniscus not seen")
  expect sentences(tab)[0] == "[No wording: bodies of the lateral menisci not seen]"
  expect cases(tab)
    == ["First", "Body of the medial meniscus not seen", "Body of the lateral meniscus not seen"]
}

test "two parts with one name are a gap until one is renamed or removed" {
  tab = open_blank("liver, spleen, liver")
  open_gaps(tab)
  expect tab.texts(css(".badge.warning")) == ["1"]
  expect gap_names(tab) == ["Two parts in the examination are called liver."]
  expect not tab.is_visible("Every combination of findings has wording.")

  tab.click(css(".twins button"))
  expect tab.is_focused("Name")
  tab.type("Name", "pancreas")
  expect part_names(tab)[1..] == ["Liver", "Spleen", "Pancreas"]
  expect gap_count(tab) == "0"

  tab.type("Name", "Spleen ")
  expect gap_count(tab) == "1"
  choose(tab, "Move or remove Spleen", "Remove Spleen")
  expect gap_count(tab) == "0"
}

test "parts with one name are counted and listed along with the missing wording" {
  tab = open_tab("/")
  select(tab, "Bowel")
  add_to_selected(tab, "colon")
  open_gaps(tab)
  expect gap_count(tab) == "4"
  expect gap_names(tab)[..2] == ["Two parts in the bowel are called colon.", "Peritoneum not seen"]
}
