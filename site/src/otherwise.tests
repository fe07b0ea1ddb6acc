import ./findings { Finding, Sides }
import ./fixtures {
  blank_with, consolidation, heart, knee, lateral_anterior, lower_zone, lung, lung_with_otherwise,
  make_stand_alone, medial, medial_body, medial_posterior, mid_zone, report_but, upper_zone, write,
}
import ./gaps
import ./outline { root }
import ./part { Part }
import ./samples

const pneumonia: (Int, Sides, Finding) = (lower_zone, :left, consolidation)

test "an “otherwise” sentence is said of both sides if it takes over something on each" {
  expect report_but(lung_with_otherwise(), [pneumonia])
    == "The left lower zone shows consolidation. The lungs are otherwise clear. / The heart is normal."
}

test "an “otherwise” sentence that can't be said of both sides is tried for each by itself" {
  expect report_but(lung_with_otherwise(), [pneumonia, (lung, :right, :unreviewed)])
    == "The left lower zone shows consolidation. The left lung is otherwise clear. / The heart is normal."
  expect report_but(lung_with_otherwise(), [pneumonia, (lung, :right, :unseen)])
    == "The right lung is not seen. The left lower zone shows consolidation. The left lung is otherwise clear. / The heart is normal."
  expect report_but(lung_with_otherwise(), [(lung, :right, :unseen)])
    == "The right lung is not seen. / The heart and left lung are normal."
}

test "one side's “otherwise” sentence takes over only what would be named on that side alone" {
  expect report_but(lung_with_otherwise(), [pneumonia, (upper_zone, :right, :unreviewed)])
    == "The left lower zone shows consolidation. The mid zones and right lower zone are clear. The left lung is otherwise clear. / The heart is normal."
  expect report_but(lung_with_otherwise(), [pneumonia, (lower_zone, :right, :unreviewed)])
    == "The left lower zone shows consolidation. The upper zones and mid zones are clear. / The heart is normal."
}

test "“otherwise” wording that could deny the exception, or vouch for the other side, isn't used" {
  expect report_but(lung_with_otherwise(`The {name} {is|are} otherwise clear. No consolidation.`), [
    pneumonia,
  ])
    == "The left lower zone shows consolidation. The left upper zone and left mid zone are clear. / The heart and right lung are normal."

  for sentence in [
    "The lungs are otherwise clear.",
    `No other {side} opacity in the lungs.`,
    `The {name} {is|are} otherwise clear. No other lesion.`,
  ] {
    expect report_but(lung_with_otherwise(sentence), [pneumonia, (lung, :right, :unreviewed)])
      == "The left lower zone shows consolidation. The left upper zone and left mid zone are clear. / The heart is normal."
  }
}

test "an “otherwise” sentence follows matching exceptions, and those that stay separate" {
  expect report_but(lung_with_otherwise(), [pneumonia, (mid_zone, :both, consolidation)])
    == "The mid zones and left lower zone show consolidation. The lungs are otherwise clear. / The heart is normal."

  nodule = Finding.abnormal("a nodule")
  expect report_but(lung_with_otherwise(), [(mid_zone, :left, nodule), (lower_zone, :left, nodule)])
    == "The left mid zone shows a nodule. The left lower zone shows a nodule. The lungs are otherwise clear. / The heart is normal."
}

test "an “otherwise” sentence takes over notes in brackets, though their gaps are still listed" {
  var outline = knee()
  for meniscus in [medial, lateral_anterior - 1] {
    write(edit outline, meniscus, :remaining, "")
    write(edit outline, meniscus, :otherwise, `The {name} {is|are} otherwise normal.`)
  }

  worn = Finding.abnormal("degeneration")
  expect report_but(outline, [(medial_body, :both, worn), (medial_posterior, :both, worn)])
    == "The body and posterior horn of the medial meniscus show degeneration. The medial meniscus is otherwise normal. / The lateral meniscus is normal."
  expect gaps.all(outline).map(gap => gap.at) == [2, 3, 4, 6, 7, 8]
  expect gaps.all(outline).all(gap => gap.mark == :normal)
}

test "an outer region takes over an inner one's “otherwise” sentence, unless that stands alone" {
  var outline = lung_with_otherwise()
  write(edit outline, root, :otherwise, "No other abnormality.")
  expect report_but(outline, [pneumonia])
    == "The left lower zone shows consolidation. / No other abnormality."

  // The heart has no sentence of its own to keep.
  for at in [lung, heart] { make_stand_alone(edit outline, at) }
  expect report_but(outline, [pneumonia])
    == "The left lower zone shows consolidation. The lungs are otherwise clear. / No other abnormality."

  // That leaves the examination nothing to take over.
  write(edit outline, heart, :normal, "No cardiomegaly.")
  expect report_but(outline, [pneumonia])
    == "The left lower zone shows consolidation. The lungs are otherwise clear. / No cardiomegaly."
}

test "a region that stands alone keeps the sentence for its normal side from its own “otherwise” too" {
  var outline = lung_with_otherwise()
  write(edit outline, lung, :normal, `The {name} {is|are} clear.`)
  make_stand_alone(edit outline, lung)
  expect report_but(outline, [pneumonia])
    == "The right lung is clear. The left lower zone shows consolidation. The left lung is otherwise clear. / The heart is normal."
}

test "a region that has lost its parts doesn't use the “otherwise” sentence that it had" {
  var outline = lung_with_otherwise()
  for _ in 0..3 { outline.remove(upper_zone) }
  expect report_but(outline, [(lung, :left, consolidation)])
    == "The left lung shows consolidation. / The heart and right lung are normal."
}

test "in an “otherwise” sentence, a shared name is followed by its region" {
  var outline = knee(is_paired: true)
  edge = outline.add(medial_body, Part { name: "free edge" })
  outline.add(medial_body, Part { name: "rim" })
  write(edit outline, medial_body, :otherwise, `The {name} {is|are} otherwise intact.`)
  expect report_but(outline, [
    (root, :both, :unreviewed),
    (medial_body, :left, :normal),
    (edge, :left, :unseen),
  ]) == "The left free edge is not seen. The body of the left medial meniscus is otherwise intact."
}

const uterus = 1
const ovary = 2
const fibroids: (Int, Sides, Finding) = (uterus, :both, :abnormal("fibroids"))
const right_cyst: (Int, Sides, Finding) = (ovary, :right, :abnormal("a cyst"))

fn pelvic_ultrasound() -> Outline {
  var outline = blank_with(["uterus", "ovary"], paired: "ovary")
  write(edit outline, root, :otherwise, "No other abnormality.")
  outline
}

test "a region without sides says “otherwise” though all that's left is on one side" {
  expect report_but(pelvic_ultrasound(), [fibroids, right_cyst])
    == "The uterus shows fibroids. / The right ovary shows a cyst. / No other abnormality."
  expect report_but(pelvic_ultrasound(), [fibroids, (ovary, :left, :unseen)])
    == "The uterus shows fibroids. / The left ovary is not seen. / No other abnormality."
}

test "a region doesn't say “otherwise” if the side that's left is unreviewed, or if nothing is left" {
  expect report_but(pelvic_ultrasound(), [fibroids, right_cyst, (ovary, :left, :unreviewed)])
    == "The uterus shows fibroids. / The right ovary shows a cyst."
  expect report_but(pelvic_ultrasound(), [fibroids, right_cyst, (ovary, :left, :unseen)])
    == "The uterus shows fibroids. / The right ovary shows a cyst. The left ovary is not seen."
}

test "a region without sides takes over one side's notes in brackets, and is taken over in turn" {
  var outline = copy samples.blank().outline
  thorax = outline.add(root, Part { name: "thorax" })
  lungs = outline.add(thorax, Part { name: "lung", is_paired: true })
  pleural_spaces = outline.add(thorax, Part { name: "pleural space", is_paired: true })
  outline.add(root, Part { name: "heart" })
  on_the_left: List<(Int, Sides, Finding)> = [
    (lungs, :left, consolidation),
    (pleural_spaces, :left, :abnormal("an effusion")),
  ]

  write(edit outline, thorax, :otherwise, `The {name} {is|are} otherwise clear.`)
  expect report_but(outline, on_the_left)
    == "The left lung shows consolidation. The left pleural space shows an effusion. The thorax is otherwise clear. / The heart is normal."

  write(edit outline, root, :otherwise, "No other abnormality.")
  expect report_but(outline, on_the_left)
    == "The left lung shows consolidation. The left pleural space shows an effusion. / No other abnormality."

  make_stand_alone(edit outline, thorax)
  expect report_but(outline, on_the_left)
    == "The left lung shows consolidation. The left pleural space shows an effusion. The thorax is otherwise clear. / No other abnormality."
}
