import test_tabs { css, open_tab }
import ./page { sentences }

with test_tabs

test "two abnormal sides are combined only once they're described alike" {
  tab = open_tab("/")
  tab.click("Left ureter: abnormal")
  expect tab.texts(css(".description"))
    == ["Right collecting system", "Right ureter", "Left ureter"]
  expect sentences(tab)[5..7]
    == ["The right ureter contains a 5 mm stone.", "The left ureter contains an abnormality."]

  tab.type("Left ureter", "stents ")
  expect tab.value("Left ureter") == "stents "
  tab.click("Use for the right ureter too")
  expect sentences(tab)[5..7]
    == ["The ureters contain stents.", "The bladder and left kidney are normal."]
}

test "a whole region can be described at once" {
  tab = open_tab("/")
  tab.click("Left kidney: abnormal")
  tab.type("Left kidney, throughout", "atrophy")
  expect sentences(tab).has("The left kidney shows atrophy.")

  tab.type("Left renal cortex", "scarring")
  expect sentences(tab).has("The left renal cortex shows scarring.")
  expect sentences(tab).has("The left collecting system shows atrophy.")
  expect tab.value("Left kidney, throughout") == ""
}

test "a burst of typing is undone as one step" {
  tab = open_tab("/")
  for text in ["a 6", "a 6 mm", "a 6 mm stone"] { tab.type("Right ureter", text) }
  tab.click("Undo")
  expect tab.value("Right ureter") == "a 5 mm stone" and tab.is_disabled("Undo")
}
