import test_tabs { css, open_tab }
import ./fixtures { knee, lateral_anterior, medial_posterior, normal_but }
import ./page { describe, gap_count, open_with, paragraphs, part_names, sentences }

with test_tabs

test "two abnormal sides are combined only once they're described alike" {
  tab = open_tab("/")
  tab.click("Left ureter: abnormal")
  expect tab.texts(css(".description"))
    == ["Right collecting system", "Right ureter", "Left ureter"]
  expect sentences(tab)[4..6]
    == ["The right ureter contains a 5 mm stone.", "The left ureter contains an abnormality."]

  tab.type("Left ureter", "stents ")
  expect tab.value("Left ureter") == "stents "
  tab.click("Use for the right ureter too")
  expect sentences(tab)[4..6]
    == ["The ureters contain stents.", "The urinary tract is otherwise normal."]
}

test "a whole region can be described at once" {
  tab = open_tab("/")
  tab.click("Left kidney: abnormal")
  tab.type("Left kidney, throughout", "atrophy")
  expect sentences(tab).has("The left kidney shows atrophy.")

  tab.type("Left renal cortex", "scarring")
  expect sentences(tab).has("The left renal cortex shows scarring.")
  expect sentences(tab).has("The left collecting system shows atrophy.")
  expect tab.value("Left kidney, throughout") == ""
}

test "a burst of typing is undone as one step" {
  tab = open_tab("/")
  for text in ["a 6", "a 6 mm", "a 6 mm stone"] { tab.type("Right ureter", text) }
  tab.click("Undo")
  expect tab.value("Right ureter") == "a 5 mm stone" and tab.is_disabled("Undo")
}

test "the fields tell shared names apart, while the outline's rows stay short" {
  outline = knee()
  tab = open_with(outline, normal_but(outline, [
    (medial_posterior, :both, :abnormal("")),
    (lateral_anterior, :both, :abnormal("")),
  ]))
  tab.type("Posterior horn of the medial meniscus", "a tear")
  tab.type("Anterior horn of the lateral meniscus", "a tear")
  expect paragraphs(tab) == [
    "The posterior horn of the medial meniscus shows a tear. The anterior horn and body of the medial meniscus are intact.",
    "The anterior horn of the lateral meniscus shows a tear. The body and posterior horn of the lateral meniscus are intact.",
  ]
  expect part_names(tab)[2..5] == ["Anterior horn", "Body", "Posterior horn"]
  expect gap_count(tab) == "0"
}

test "a description is copied to the other side of a part with a shared name" {
  outline = knee(is_paired: true)
  tab = open_with(outline, normal_but(outline, [(medial_posterior, :both, :abnormal(""))]))
  tab.type("Posterior horn of the left medial meniscus", "a tear")
  tab.click("Use for the posterior horn of the right medial meniscus too")
  expect sentences(tab)[0] == "The posterior horns of the medial menisci show a tear."
}

test "a region whose structures have one description is spoken of whole" {
  tab = open_tab("/")
  tab.click("Normal")
  for part in ["Gallbladder", "Bile ducts"] { describe(tab, part, "a 5 mm stone") }
  expect paragraphs(tab)[0]
    == "The biliary tree shows a 5 mm stone. The liver, pancreas, spleen and adrenal glands are normal."
}

test "descriptions that differ by a stop, a capital or a doubled space don't match" {
  tab = open_tab("/")
  tab.click("Normal")
  describe(tab, "Right ureter", "a stone")
  for (typed, said) in [("a stone.", "a stone"), ("A stone", "A stone"), ("a  stone", "a stone")] {
    describe(tab, "Left ureter", typed)
    expect paragraphs(tab)[1]
      == "The right ureter contains a stone. The left ureter contains {said}. The urinary tract is otherwise normal."
  }
}
