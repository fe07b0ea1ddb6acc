import ./findings { Case, Sides }
import ./fixtures {
  blank_with, consolidation, knee, lower_zone, lung, lung_and_heart, medial, mid_zone, position,
  report_but, report_but_named, report_of, upper_zone, write,
}
import ./outline { root }
import ./part { Part, Slot }

fn organs() -> Outline {
  blank_with(["liver", "pancreas", "kidney", "aorta", "spleen"], paired: "kidney")
}

fn with_three_unseen(outline: Outline) -> Text {
  report_but_named(outline, [
    ("pancreas", :both, :unseen),
    ("kidney", :left, :unseen),
    ("aorta", :both, :unseen),
  ])
}

test "parts that borrow one sentence share it, in the place of the earliest" {
  var outline = organs()
  expect with_three_unseen(outline)
    == "The pancreas, aorta and left kidney are not seen. / The liver, spleen and right kidney are normal."

  write(edit outline, position(outline, "pancreas"), :unseen, "Gas hides the pancreas.")
  expect with_three_unseen(outline)
    == "Gas hides the pancreas. / The aorta and left kidney are not seen. / The liver, spleen and right kidney are normal."

  expect report_but_named(outline, [
    ("kidney", :left, :unseen),
    ("aorta", :both, :abnormal("plaque")),
    ("spleen", :both, :unseen),
  ])
    == "The spleen and left kidney are not seen. / The aorta shows plaque. / The liver, pancreas and right kidney are normal."
}

test "a sentence that speaks of sides isn't shared, even if that's in braces" {
  var outline = organs()
  write(edit outline, root, :unseen, `The {name} {is|are both} obscured.`)
  expect with_three_unseen(outline)
    == "The pancreas is obscured. / The left kidney is obscured. / The aorta is obscured. / The liver, spleen and right kidney are normal."

  write(edit outline, root, :unseen, `The {name} {is|are} hidden by {side} gas.`)
  expect with_three_unseen(outline)
    == "The pancreas is hidden by gas. / The left kidney is hidden by left gas. / The aorta is hidden by gas. / The liver, spleen and right kidney are normal."
}

test "notes in brackets aren't shared, and nor are parts' own sentences, though they read alike" {
  var outline = organs()
  write(edit outline, root, :unseen, "")
  expect with_three_unseen(outline)
    == "[No wording: pancreas not seen] / [No wording: left kidney not seen] / [No wording: aorta not seen] / The liver, spleen and right kidney are normal."

  for name in ["examination", "pancreas", "aorta"] {
    write(edit outline, position(outline, name), :unseen, `No {name}.`)
  }

  expect with_three_unseen(outline)
    == "No pancreas. / No left kidney. / No aorta. / The liver, spleen and right kidney are normal."
}

test "sides are combined first, and a region is still spoken of whole" {
  outline = lung_and_heart()
  expect report_but(outline, [(mid_zone, :both, consolidation), (lower_zone, :left, consolidation)])
    == "The mid zones and left lower zone show consolidation. The upper zones and right lower zone are clear. / The heart is normal."
  expect report_but(outline, [(lung, :left, consolidation), (upper_zone, :right, consolidation)])
    == "The left lung shows consolidation. The right upper zone shows consolidation. The right mid zone and right lower zone are clear. / The heart is normal."
}

test "only the same description is shared, and not if it counts something" {
  expect report_but_named(organs(), [
    ("liver", :both, :abnormal("cysts")),
    ("pancreas", :both, :abnormal("a cyst")),
    ("kidney", :right, :abnormal("a cyst")),
    ("kidney", :left, :abnormal("scarring")),
    ("spleen", :both, :abnormal(" cysts ")),
  ])
    == "The liver and spleen show cysts. / The pancreas shows a cyst. / The right kidney shows a cyst. The left kidney shows scarring. / The aorta is normal."
}

test is_counted {
  ""                 => true
  "a cyst"           => true
  "An\u{a0}abscess"  => true
  "A"                => true
  "5 mm stones"      => true
  "2cm cysts"        => true
  "atrophy"          => false
  "anasarca"         => false
  "A1 stenosis"      => false
  "scars and a cyst" => false
}

test "parts that borrow from different regions stay apart" {
  var outline = lung_and_heart()
  write(edit outline, lung, :unseen, `In the lungs, the {name} {is|are} hidden.`)
  expect report_but(outline, [
    (upper_zone, :left, :unseen),
    (mid_zone, :both, :unseen),
    (lower_zone, :right, :unseen),
  ])
    == "The left upper zone and right lower zone are not seen. In the lungs, the mid zones are hidden. The right upper zone and left lower zone are clear. / The heart is normal."
}

test "a lent sentence whose words fit a namesake of any of its parts gets the region" {
  var outline = knee(), case = Case("")
  outline.set_part(medial + 1, Part { name: "root" })
  write(
    edit outline,
    root,
    :unseen,
    `Metal by the medial meniscus and lateral meniscus hides the {name}.`,
  )
  for at in [medial + 1, medial + 2] { case.mark(outline, at, :both, :unseen) }
  expect report_of(outline, case)
    == "Metal by the medial meniscus and lateral meniscus hides the root and body of the medial meniscus."
}

// Four parts without sides, and that sentence in the examination's slot.
fn upper_abdomen(slot: Slot, sentence: Str) -> Outline {
  var outline = blank_with(["liver", "pancreas", "aorta", "spleen"])
  write(edit outline, root, slot, sentence)
  outline
}

// Returns the report in which each of these parts has the finding.
fn report_with_each(outline: Outline, names: [Str], finding: Finding) -> Text {
  report_but_named(outline, names.map(name => (name, Sides.both, finding)))
}

test "a “not seen” sentence whose verb is always singular is said of each part by itself" {
  (sentence, said) = each(
    (`The {name} is not seen.`, "The pancreas is not seen. / The aorta is not seen."),
    (`The {name} {is|are} not seen.`, "The pancreas and aorta are not seen."),
    (`{name} not seen.`, "Pancreas and aorta not seen."),
    (`Gas hides the {name}.`, "Gas hides the pancreas and aorta."),
  )
  expect report_with_each(upper_abdomen(:unseen, sentence), ["pancreas", "aorta"], :unseen)
    == "{said} / The liver and spleen are normal."
}

test "an “abnormal” sentence whose verb is always singular is said of each part by itself" {
  (sentence, said) = each(
    (
      `The {name} shows {finding}.`,
      "The liver shows calcification. / The spleen shows calcification.",
    ),
    (`There is {finding} in the {name}.`, "There is calcification in the liver and spleen."),
  )
  expect report_with_each(
    upper_abdomen(:abnormal, sentence),
    ["liver", "spleen"],
    :abnormal("calcification"),
  ) == "{said} / The pancreas and aorta are normal."
}

test "a sentence whose verb is always singular is still lent to a pair, as it's written" {
  var outline = organs()
  write(edit outline, root, :unseen, `The {name} is not seen.`)
  expect report_but_named(outline, [("kidney", :both, :unseen), ("aorta", :both, :unseen)])
    == "The kidneys is not seen. / The aorta is not seen. / The liver, pancreas and spleen are normal."
}

// Things that she might write. Each says whether several parts can be put in for its name.
table Clause     | written: Str                     | is_shared: Bool {
  is_verb        | `the {name} is hidden`           | false
  has_verb       | `{name} has gas over it`         | false
  capitals       | `THE { Name } WAS HIDDEN`        | false
  last_word      | `the {name} vanishes`            | false
  then_comma     | `the {name} is, sadly, hidden`   | false
  then_dash      | `the {name} is—sadly—hidden`     | false
  then_hyphens   | `the {name} is--sadly--hidden`   | false
  then_braces    | `the {name} is{ all| each} gone` | false
  hyphenated     | `the {name} re-enters the gas`   | false
  accented       | `the {name} débrides`            | false
  not_a_verb     | `the {name} margins blur`        | false
  in_braces      | `the {name} {is|are} hidden`     | true
  ends_in_braces | `the {name} fade{s|} away`       | true
  stem_in_s      | `the {name} pass{es|} unseen`    | true
  later_word     | `the {name} also is hidden`      | true
  after_braces   | `the {name} {has|have} gas`      | true
  after_comma    | `gas hides the {name}, as ever`  | true
  possessive     | `the {name}'s outline blurs`     | true
  suffixed       | `the {name}s blur`               | true
  compound       | `the {name} gas-filled`          | true
  contracted     | `the {name} isn't seen`          | true
  other_ending   | `{name} not seen`                | true
  at_the_end     | `gas hides the {name}`           | true
  no_name        | `it is dark`                     | true
}

table Space | written: Str {
  single    | " "
  several   | "   "
  no_break  | "\u{a0}"
  new_line  | " \n"
}

test "parts share a lent sentence just if no word that ends in “s” directly follows a name" (
  first: Clause,
  others: List<Clause>,
  space: Space,
  is_abnormal: Bool,
) {
  clauses = [first] + others[..min(others.size, 2)]
  start = if is_abnormal { `With {finding} by the {name}: ` } else { `As for the {name}: ` }
  sentence = start + clauses.map(it => it.written).join(". ").replace("} ", "}" + space.written)
  outline = upper_abdomen(if is_abnormal { :abnormal } else { :unseen }, sentence)
  said = report_with_each(
    outline,
    ["pancreas", "aorta"],
    if is_abnormal { consolidation } else { :unseen },
  )
  expect said.contains("the pancreas and aorta:") == clauses.all(it => it.is_shared)
  expect (said.contains("the pancreas:") and said.contains("the aorta:"))
    == clauses.any(it => not it.is_shared)
}
