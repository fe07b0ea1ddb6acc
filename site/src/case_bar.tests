import test_tabs { css, open_tab }
import ./page { cases, choose, sentences }

with test_tabs

test "each case keeps its own findings" {
  tab = open_tab("/")
  tab.click("Cysts")
  expect sentences(tab)[1..4] == [
    "The renal cortices show simple cysts.",
    "The urinary tract is otherwise normal.",
    "The bowel, including the appendix, is normal.",
  ]

  choose(tab, "Case menu", "Duplicate this case")
  tab.click("Urinary tract: normal")
  expect cases(tab) == ["Renal colic", "Cysts", "Normal", "Cysts 2"]
  expect sentences(tab) == ["Normal CT of the abdomen and pelvis."]
  tab.click("Cysts")
  expect sentences(tab).has("The renal cortices show simple cysts.")
}

test "a new case is all normal or all unreviewed" {
  tab = open_tab("/")
  choose(tab, "Case menu", "New, with everything normal")
  expect sentences(tab) == ["Normal CT of the abdomen and pelvis."]
  choose(tab, "Case menu", "New, with nothing reviewed")
  expect sentences(tab).is_empty() and cases(tab)[3..] == ["New case", "New case 2"]
}

test "a rename needs a name, and can be abandoned" {
  tab = open_tab("/")
  choose(tab, "Case menu", "Rename this case…")
  tab.type("New name", " ")
  expect tab.is_disabled("Rename")
  tab.press("escape")

  choose(tab, "Case menu", "Rename this case…")
  expect tab.value("New name") == "Renal colic"
  tab.type("New name", " Stone ")
  tab.click("Rename")
  expect cases(tab) == ["Stone", "Cysts", "Normal"]
}

test "every case but the last can be removed" {
  tab = open_tab("/")
  choose(tab, "Case menu", "Remove this case")
  choose(tab, "Case menu", "Remove this case")
  tab.click("Case menu")
  expect cases(tab) == ["Normal"] and tab.is_disabled("Remove this case")
}

test "random cases take turns in one tab, and none is wholly normal" {
  tab = open_tab("/")
  for _ in 0..3 {
    tab.click("Invent a random case")
    expect tab.texts(css(".withdrawn s")).first() == "Normal CT of the abdomen and pelvis."
  }

  expect cases(tab) == ["Renal colic", "Cysts", "Normal", "Random"]
}
