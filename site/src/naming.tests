// How the report names parts that share a name. namesakes.tests tries drawn outlines.
import ./findings { Case, Finding }
import ./fixtures {
  knee, lateral_anterior, medial, medial_body, medial_posterior, normal_but, report_of, write,
}
import ./outline { root }
import ./part { Part }
import ./samples

const tear = Finding.abnormal("a tear")

test "parts that share a name are told apart by their regions" {
  outline = knee()
  case = normal_but(outline, [(medial_posterior, :both, tear), (lateral_anterior, :both, tear)])
  expect report_of(outline, case) == """
    The posterior horn of the medial meniscus shows a tear. The anterior horn and body of the medial meniscus are intact.

    The anterior horn of the lateral meniscus shows a tear. The body and posterior horn of the lateral meniscus are intact.
    """
}

test "a region isn't added to a sentence that names it already" {
  var outline = knee()
  case = normal_but(outline, [(medial_posterior, :both, tear), (lateral_anterior, :both, tear)])
  write(edit outline, medial, :remaining, `The {parts} of the medial meniscus {is|are} intact.`)
  expect report_of(outline, case) == report_of(knee(), case)
}

test "her words name a region by either of its names, but a description doesn't" {
  var outline = knee(is_paired: true), case = Case("")
  write(edit outline, medial, :unseen, `The {name} of the Medial {Meniscus|Menisci} {is|are} gone.`)
  case.mark(outline, medial_body, :both, :unseen)
  expect report_of(outline, case) == "The bodies of the Medial Menisci are gone."
  case.set(outline, medial_body, :right, :abnormal("a medial meniscus cyst"))
  expect report_of(outline, case)
    == "The body of the right medial meniscus shows a medial meniscus cyst. The left body of the Medial Meniscus is gone."
}

test "a region isn't named by words that are part of another's longer name" {
  var outline = copy samples.blank().outline, case = Case("")
  for name in ["L4", "L4-5 disc"] {
    region = outline.add(root, Part { name })
    margin = outline.add(region, Part { name: "margin" })
    write(edit outline, margin, :normal, `The {name} {is|are} smooth at the L4-5 disc.`)
    case.mark(outline, margin, :both, :normal)
  }

  write(edit outline, root, :normal, "")
  write(edit outline, root, :remaining, "")
  expect report_of(outline, case)
    == "The margin of the L4 is smooth at the L4-5 disc.\n\nThe margin is smooth at the L4-5 disc."

  write(edit outline, 2, :normal, `The {name} of L4 {is|are} smooth at the L4-5 disc.`)
  expect report_of(outline, case).starts_with("The margin of L4 is smooth at the L4-5 disc.")
}

test "a region isn't named by a plural that another region has too" {
  var outline = copy samples.blank().outline, case = Case("")
  outline.add(outline.add(root, Part { name: "lung", is_paired: true }), Part { name: "base" })
  outline.add(outline.add(root, Part { name: "lungs" }), Part { name: "base", is_paired: true })
  write(edit outline, 2, :unseen, `Of the {lungs|lungs}, the {name} {is|are} hidden.`)
  case.mark(outline, 2, :left, :unseen)
  write(edit outline, root, :unseen, "")
  expect report_of(outline, case) == "Of the lungs, the base of the left lung is hidden."
}

test "her words can name a region with its side, which another part may be called too" {
  var outline = copy samples.blank().outline, case = Case("")
  horns = outline.add(root, Part { name: "horns", is_plural: true, is_paired: true })
  outline.add(horns, Part { name: "left horn" })

  // Outside braces, these words would name the pair inside, and so couldn't be said of one side.
  write(edit outline, root, :unseen, `No {name} on this examination, by the {|left horns}.`)
  case.mark(outline, horns, :left, :unseen)
  expect report_of(outline, case)
    == "No left horns of the examination on this examination, by the left horns."
}

test "a lent sentence gets the region anyway if its words fit both parts of that name" {
  var outline = knee(), case = Case("")
  case.mark(outline, medial + 1, :both, :unseen)
  case.mark(outline, lateral_anterior, :both, :unseen)
  write(edit outline, root, :unseen, `Metal by the medial meniscus hides the {name}.`)
  expect report_of(outline, case) == """
    Metal by the medial meniscus hides the anterior horn.

    Metal by the medial meniscus hides the anterior horn of the lateral meniscus.
    """

  write(
    edit outline,
    root,
    :unseen,
    `Metal by the medial meniscus and lateral meniscus hides the {name}.`,
  )
  expect report_of(outline, case) == """
    Metal by the medial meniscus and lateral meniscus hides the anterior horn of the medial meniscus.

    Metal by the medial meniscus and lateral meniscus hides the anterior horn of the lateral meniscus.
    """
}

test "a region's own sentence needs no region added, though it mentions the other" {
  var outline = knee(), case = Case("")
  case.mark(outline, medial_body, :both, :unseen)
  write(edit outline, medial, :unseen, `The lateral meniscus hides the medial meniscus {name}.`)
  expect report_of(outline, case) == "The lateral meniscus hides the medial meniscus body."
}

test "a shared name's side goes on the region that's added" {
  outline = knee(is_paired: true)
  expect report_of(outline, normal_but(outline, [(medial_posterior, :left, tear)])) == """
    The posterior horn of the left medial meniscus shows a tear. The anterior horn and body of the left medial meniscus are intact.

    The lateral menisci and right medial meniscus are normal.
    """
}

test "a region is plural for both sides, and in a list that mixes them" {
  outline = knee(is_paired: true)
  case = normal_but(outline, [(medial_posterior, :both, tear), (medial_body, :left, :unseen)])
  expect report_of(outline, case) == """
    The body of the left medial meniscus is not seen. The posterior horns of the medial menisci show a tear. The anterior horns and right body of the medial menisci are intact.

    The lateral menisci are normal.
    """
}

const upper_level = 1
const upper_annulus = 3
const lower_foramen = 10

fn spine(is_paired: Bool = false) -> Outline {
  var outline = copy samples.blank().outline
  for name in ["L4-5 level", "L5-S1 level"] {
    level = outline.add(root, Part { name, is_paired })
    disc = outline.add(level, Part { name: "disc" })
    outline.add(disc, Part { name: "annulus" })
    outline.add(disc, Part { name: "nucleus" })
    outline.add(level, Part { name: "foramen", is_paired: true })
  }

  outline
}

test "regions follow until one has a name of its own, and the side stays if none has sides" {
  outline = spine()
  var case = Case("")
  case.set(outline, upper_annulus, :both, :abnormal("a fissure"))
  case.set(outline, lower_foramen, :left, :abnormal("narrowing"))
  expect report_of(outline, case) == """
    The annulus of the disc of the L4-5 level shows a fissure.

    The left foramen of the L5-S1 level shows narrowing.
    """
}

test "of several regions with sides, the outermost takes the side and all are plural for both" {
  outline = spine(is_paired: true)
  var case = Case("")
  case.mark(outline, upper_annulus, :left, :normal)
  expect report_of(outline, case)
    == "[No wording: annulus of the disc of the left L4-5 level normal]"
  case.mark(outline, upper_annulus, :both, :unseen)
  expect report_of(outline, case) == "The annuli of the discs of the L4-5 levels are not seen."
}

test "all the regions are added unless her words name them all" {
  var outline = spine(), case = Case("")
  case.mark(outline, upper_annulus, :both, :unseen)
  write(edit outline, upper_level, :unseen, `No {name} at the L4-5 level.`)
  expect report_of(outline, case) == "No annulus of the disc of the L4-5 level at the L4-5 level."
  write(edit outline, upper_level, :unseen, `No {name} in the disc at the L4-5 level.`)
  expect report_of(outline, case) == "No annulus in the disc at the L4-5 level."
}

test "a name with its side is shared only where another part has those words" {
  var outline = copy samples.blank().outline, case = Case("")
  for (region, inner, is_paired) in [("thyroid", "lobe", true), ("liver", "Left lobe", false)] {
    at = outline.add(root, Part { name: region })
    outline.add(at, Part { name: inner, is_paired })
    outline.add(at, Part { name: "{region} capsule" })
    case.mark(outline, at + 1, :both, :unseen)
  }

  case.set(outline, 2, :right, :abnormal("a cyst"))
  expect report_of(outline, case) == """
    The right lobe shows a cyst. The left lobe of the thyroid is not seen.

    The Left lobe of the liver is not seen.
    """
}

test "the top part gets no region added, though its name is shared" {
  var outline = knee(), case = Case("")
  outline.set_part(root, Part { ..outline.part(root), name: "body" })
  case.mark(outline, root, :both, :unseen)
  expect report_of(outline, case) == "The body is not seen."
}
