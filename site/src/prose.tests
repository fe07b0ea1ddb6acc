import ./fixtures {
  bare_outline, bladder, cortex, kidney, knee, lateral_anterior, lines_of, liver, medial,
  medial_body, medial_posterior, normal_but, pelvis, report_of, set_paired, ureter, urinary_tract,
  worded_outline, write,
}
import ./generators { Marking, Position, marked, telltale }
import ./part { Part, Slot }
import ./samples

test "one exception unfolds the report only as far as it has to" {
  outline = worded_outline()
  expect report_of(outline, normal_but(outline, [])) == "Normal study."
  expect report_of(outline, normal_but(outline, [(cortex, :right, :abnormal("a cyst"))])) == """
    The right renal cortex shows a cyst. The right renal pelvis is normal. The ureters, bladder and left kidney are normal.

    The liver and spleen are normal.
    """
}

test "two sides share a sentence only if their descriptions match" {
  outline = worded_outline()
  var case = Case("")
  case.set(outline, cortex, :right, :abnormal("scarring"))
  case.set(outline, cortex, :left, :abnormal("scarring "))
  expect report_of(outline, case) == "The renal cortices show scarring."

  case.set(outline, cortex, :left, :abnormal(""))
  expect report_of(outline, case)
    == "The right renal cortex shows scarring. The left renal cortex shows an abnormality."
}

test "a description keeps its decimal point, and doesn't double the full stop" {
  outline = worded_outline()
  var case = Case("")
  case.set(outline, liver, :both, :abnormal("a .5 cm cyst."))
  expect report_of(outline, case) == "The liver shows a .5 cm cyst."
}

test "the only normal part that remains says its own sentence" {
  outline = worded_outline()
  var case = Case("")
  case.mark(outline, kidney, :left, :normal)
  expect report_of(outline, case) == "The left kidney enhances normally."
}

test "a plural name takes a plural verb" {
  var outline = worded_outline(), case = Case("")
  outline.set_part(liver, Part { name: "bile ducts", is_plural: true })
  outline.set_part(ureter, Part { name: "ribs", is_plural: true, is_paired: true })
  case.mark(outline, liver, :both, :unseen)
  case.mark(outline, ureter, :left, :unseen)
  expect report_of(outline, case) == "The bile ducts are not seen.\n\nThe left ribs are not seen."
}

test "only an abnormality is called bilateral" {
  var outline = bare_outline(), case = Case("")
  write(edit outline, ureter, :normal, `No {side} hydroureter.`)
  write(edit outline, ureter, :abnormal, `{side} {finding}`)
  case.mark(outline, ureter, :both, :normal)
  expect report_of(outline, case) == "No hydroureter."
  case.set(outline, ureter, :left, :abnormal("stenting"))
  expect report_of(outline, case) == "No right hydroureter. Left stenting."
  case.set(outline, ureter, :right, :abnormal("stenting"))
  expect report_of(outline, case) == "Bilateral stenting."
}

test "a finding with no wording leaves a note" {
  outline = bare_outline()
  var case = Case("")
  case.set(outline, ureter, :left, :abnormal("a stone"))
  case.mark(outline, bladder, :both, :unseen)
  expect report_of(outline, case)
    == "[No wording: left ureter abnormal, a stone] [No wording: bladder not seen]"
}

const tear = Finding.abnormal("a tear")

test "parts that share a name are told apart by their regions" {
  outline = knee()
  case = normal_but(outline, [(medial_posterior, :both, tear), (lateral_anterior, :both, tear)])
  expect report_of(outline, case) == """
    The posterior horn of the medial meniscus shows a tear. The anterior horn and body of the medial meniscus are intact.

    The anterior horn of the lateral meniscus shows a tear. The body and posterior horn of the lateral meniscus are intact.
    """
}

test "a region isn't added to a sentence that names it already" {
  var outline = knee()
  case = normal_but(outline, [(medial_posterior, :both, tear), (lateral_anterior, :both, tear)])
  write(edit outline, medial, :remaining, `The {parts} of the medial meniscus {is|are} intact.`)
  expect report_of(outline, case) == report_of(knee(), case)
}

test "her words name a region by either of its names, but a description doesn't" {
  var outline = knee(is_paired: true), case = Case("")
  write(edit outline, medial, :unseen, `The {name} of the Medial {Meniscus|Menisci} {is|are} gone.`)
  case.mark(outline, medial_body, :both, :unseen)
  expect report_of(outline, case) == "The bodies of the Medial Menisci are gone."
  case.set(outline, medial_body, :right, :abnormal("a medial meniscus cyst"))
  expect report_of(outline, case)
    == "The body of the right medial meniscus shows a medial meniscus cyst. The left body of the Medial Meniscus is gone."
}

test "a region isn't named by words that are part of another's longer name" {
  var outline = copy samples.blank().outline, case = Case("")
  for name in ["L4", "L4-5 disc"] {
    region = outline.add(root, Part { name })
    margin = outline.add(region, Part { name: "margin" })
    write(edit outline, margin, :normal, `The {name} {is|are} smooth at the L4-5 disc.`)
    case.mark(outline, margin, :both, :normal)
  }

  write(edit outline, root, :normal, "")
  write(edit outline, root, :remaining, "")
  expect report_of(outline, case)
    == "The margin of the L4 is smooth at the L4-5 disc.\n\nThe margin is smooth at the L4-5 disc."

  write(edit outline, 2, :normal, `The {name} of L4 {is|are} smooth at the L4-5 disc.`)
  expect report_of(outline, case).starts_with("The margin of L4 is smooth at the L4-5 disc.")
}

test "a region isn't named by a plural that another region has too" {
  var outline = copy samples.blank().outline, case = Case("")
  outline.add(outline.add(root, Part { name: "lung", is_paired: true }), Part { name: "base" })
  outline.add(outline.add(root, Part { name: "lungs" }), Part { name: "base", is_paired: true })
  write(edit outline, 2, :unseen, `Of the {lungs|lungs}, the {name} {is|are} hidden.`)
  case.mark(outline, 2, :left, :unseen)
  write(edit outline, root, :unseen, "")
  expect report_of(outline, case) == "Of the lungs, the base of the left lung is hidden."
}

test "her words can name a region with its side, which another part may be called too" {
  var outline = copy samples.blank().outline, case = Case("")
  horns = outline.add(root, Part { name: "horns", is_plural: true, is_paired: true })
  outline.add(horns, Part { name: "left horn" })

  // Outside braces, these words would name the pair inside, and so couldn't be said of one side.
  write(edit outline, root, :unseen, `No {name} on this examination, by the {|left horns}.`)
  case.mark(outline, horns, :left, :unseen)
  expect report_of(outline, case)
    == "No left horns of the examination on this examination, by the left horns."
}

test "a lent sentence gets the region anyway if its words fit both parts of that name" {
  var outline = knee(), case = Case("")
  case.mark(outline, medial + 1, :both, :unseen)
  case.mark(outline, lateral_anterior, :both, :unseen)
  write(edit outline, root, :unseen, `Metal by the medial meniscus hides the {name}.`)
  expect report_of(outline, case) == """
    Metal by the medial meniscus hides the anterior horn.

    Metal by the medial meniscus hides the anterior horn of the lateral meniscus.
    """

  write(
    edit outline,
    root,
    :unseen,
    `Metal by the medial meniscus and lateral meniscus hides the {name}.`,
  )
  expect report_of(outline, case) == """
    Metal by the medial meniscus and lateral meniscus hides the anterior horn of the medial meniscus.

    Metal by the medial meniscus and lateral meniscus hides the anterior horn of the lateral meniscus.
    """
}

test "a region's own sentence needs no region added, though it mentions the other" {
  var outline = knee(), case = Case("")
  case.mark(outline, medial_body, :both, :unseen)
  write(edit outline, medial, :unseen, `The lateral meniscus hides the medial meniscus {name}.`)
  expect report_of(outline, case) == "The lateral meniscus hides the medial meniscus body."
}

test "the side goes on the region" {
  outline = knee(is_paired: true)
  expect report_of(outline, normal_but(outline, [(medial_posterior, :left, tear)])) == """
    The posterior horn of the left medial meniscus shows a tear. The anterior horn and body of the left medial meniscus are intact.

    The lateral menisci and right medial meniscus are normal.
    """
}

test "a region is plural for both sides, and in a list that mixes them" {
  outline = knee(is_paired: true)
  case = normal_but(outline, [(medial_posterior, :both, tear), (medial_body, :left, :unseen)])
  expect report_of(outline, case) == """
    The body of the left medial meniscus is not seen. The posterior horns of the medial menisci show a tear. The anterior horns and right body of the medial menisci are intact.

    The lateral menisci are normal.
    """
}

const upper_level = 1
const upper_annulus = 3
const lower_foramen = 10

fn spine(is_paired: Bool = false) -> Outline {
  var outline = copy samples.blank().outline
  for name in ["L4-5 level", "L5-S1 level"] {
    level = outline.add(root, Part { name, is_paired })
    disc = outline.add(level, Part { name: "disc" })
    outline.add(disc, Part { name: "annulus" })
    outline.add(disc, Part { name: "nucleus" })
    outline.add(level, Part { name: "foramen", is_paired: true })
  }

  outline
}

test "regions follow until one has a name of its own, and the side stays if none has sides" {
  outline = spine()
  var case = Case("")
  case.set(outline, upper_annulus, :both, :abnormal("a fissure"))
  case.set(outline, lower_foramen, :left, :abnormal("narrowing"))
  expect report_of(outline, case) == """
    The annulus of the disc of the L4-5 level shows a fissure.

    The left foramen of the L5-S1 level shows narrowing.
    """
}

test "of several regions with sides, the outermost takes the side and all are plural for both" {
  outline = spine(is_paired: true)
  var case = Case("")
  case.mark(outline, upper_annulus, :left, :normal)
  expect report_of(outline, case)
    == "[No wording: annulus of the disc of the left L4-5 level normal]"
  case.mark(outline, upper_annulus, :both, :unseen)
  expect report_of(outline, case) == "The annuli of the discs of the L4-5 levels are not seen."
}

test "all the regions are added unless her words name them all" {
  var outline = spine(), case = Case("")
  case.mark(outline, upper_annulus, :both, :unseen)
  write(edit outline, upper_level, :unseen, `No {name} at the L4-5 level.`)
  expect report_of(outline, case) == "No annulus of the disc of the L4-5 level at the L4-5 level."
  write(edit outline, upper_level, :unseen, `No {name} in the disc at the L4-5 level.`)
  expect report_of(outline, case) == "No annulus in the disc at the L4-5 level."
}

test "a name with its side is shared only where another part has those words" {
  var outline = copy samples.blank().outline, case = Case("")
  for (region, inner, is_paired) in [("thyroid", "lobe", true), ("liver", "Left lobe", false)] {
    at = outline.add(root, Part { name: region })
    outline.add(at, Part { name: inner, is_paired })
    outline.add(at, Part { name: "{region} capsule" })
    case.mark(outline, at + 1, :both, :unseen)
  }

  case.set(outline, 2, :right, :abnormal("a cyst"))
  expect report_of(outline, case) == """
    The right lobe shows a cyst. The left lobe of the thyroid is not seen.

    The Left lobe of the liver is not seen.
    """
}

test "the top part has no region to add" {
  var outline = knee(), case = Case("")
  outline.set_part(root, Part { ..outline.part(root), name: "body" })
  case.mark(outline, root, :both, :unseen)
  expect report_of(outline, case) == "The body is not seen."
}

test "a sentence that names the pair isn't said of one side" {
  var outline = copy samples.blank().outline, case = Case("")
  outline.add(root, Part { name: "uterus" })
  ovary = outline.add(root, Part { name: "ovary", is_paired: true })
  write(edit outline, ovary, :normal, `The ovaries are normal, with no {side} adnexal mass.`)
  case.mark(outline, ovary, :right, :normal)
  case.mark(outline, ovary, :left, :abnormal)
  expect report_of(outline, case)
    == "The left ovary shows an abnormality.\n\nThe right ovary is normal."

  write(edit outline, root, :remaining, "")
  expect report_of(outline, case)
    == "[No wording: right ovary normal] The left ovary shows an abnormality."

  case.mark(outline, ovary, :both, :normal)
  expect report_of(outline, case) == "The ovaries are normal, with no adnexal mass."
}

test "a name that's the same for one side and for both can be said of one" {
  var outline = copy samples.blank().outline, case = Case("")
  for added in part.from_names("ribs, sternum") { outline.add(root, added) }
  set_paired(edit outline, 1, true)
  write(edit outline, 1, :normal, `The {side} ribs are intact.`)
  case.mark(outline, 1, :right, :normal)
  expect report_of(outline, case) == "The right ribs are intact."
}

test "a list isn't said of one side if its plural speaks of both" {
  var outline = worded_outline()
  outline.add(kidney, Part { name: "renal artery" })
  write(edit outline, kidney, :remaining, `The {parts} {is normal|are normal bilaterally}.`)
  var case = Case("")
  case.mark(outline, kidney, :left, :normal)
  case.mark(outline, cortex, :left, :unreviewed)
  case.mark(outline, pelvis, :right, :unseen)
  expect report_of(outline, case)
    == "The right renal pelvis is not seen. [No wording: left renal pelvis normal] [No wording: left renal artery normal]"
}

test "a word for both that's in braces only counts where it would be read" {
  var outline = bare_outline(), case = Case("")
  write(edit outline, ureter, :normal, `{The|Both} {name} {is|are} normal.`)
  case.mark(outline, ureter, :left, :normal)
  expect report_of(outline, case) == "The left ureter is normal."

  outline.set_part(ureter, Part { ..outline.part(ureter), name: "ribs", is_plural: true })
  expect report_of(outline, case) == "[No wording: left ribs normal]"
  case.mark(outline, ureter, :both, :normal)
  expect report_of(outline, case) == "Both ribs are normal."
}

test "normal wording isn't said of one side if a second sentence in it speaks for both" {
  var outline = worded_outline(), case = Case("")
  write(edit outline, kidney, :normal, `The {name} {is|are} normal in size. No hydronephrosis.`)
  case.mark(outline, kidney, :both, :normal)
  expect report_of(outline, case) == "The kidneys are normal in size. No hydronephrosis."

  case.set(outline, kidney, :right, :abnormal("hydronephrosis"))
  expect report_of(outline, case)
    == "The right kidney shows hydronephrosis. The left kidney is normal."
}

const pairs: List<(Int, Str)> = [
  (kidney, "KIDNEYS"),
  (cortex, "Renal Cortices"),
  (pelvis, "renal pelves"),
  (ureter, "ureters"),
]

type Pair = Int where 0 <= it <= 3

// If the urinary tract has sides, the renal cortex is two deep in a part that can be on one.
test "no line names a pair while it speaks for just one side of it, or of any of it" (
  written: List<(Position, Slot, Pair?)>,
  markings: List<Marking>,
  is_tract_paired: Bool,
) {
  var outline = worded_outline()
  set_paired(edit outline, urinary_tract, is_tract_paired)
  for (at, slot, pair) in written {
    aside = if pair is some(index) { " (see {pairs[index].1})" } else { "" }
    write(edit outline, at, slot, "{telltale(slot)}{aside}")
  }

  for line in lines_of(outline, marked(outline, markings)) {
    for (pair, name) in pairs {
      if not line.text.contains("(see {name})") { continue }

      for subject in line.statement.named().filter(it => it.sides != :both) {
        expect not outline.structures(subject.at).any(it => outline.contains(pair, it))
      }
    }
  }
}

// The ways in which one sentence of some normal wording might, or might not, say which side.
type Clause = named | by_side | unplaced | unplaced_if_one | unplaced_if_many
type Clauses = List<Clause> where 1 <= it.size <= 3
type NormalSlot = Slot where it is :normal | :normal_one_side | :remaining

table clause_text(clause: Clause, is_list: Bool) -> Str {
  :named or :by_side | true => `Of {parts} normal.`
  :named             | _    => `Of {name} normal.`
  :by_side           | _    => `No {side} lesion.`
  :unplaced          | _    => `No lesion.`
  :unplaced_if_one   | _    => `{No lesion.|}`
  :unplaced_if_many  | _    => `{|No lesion.}`
}

test "every sentence that calls one side normal says which side" (
  written: List<(Position, NormalSlot, Clauses)>,
  markings: List<Marking>,
) {
  var outline = worded_outline()
  for (at, slot, clauses) in written {
    write(edit outline, at, slot, clauses.map(it => clause_text(it, slot == :remaining)).join(" "))
  }

  for line in lines_of(outline, marked(outline, markings)) {
    if line.statement.finding != :normal { continue }

    for subject in line.statement.subjects.filter(it => it.sides != :both) {
      for sentence in line.text.split('.') {
        expect sentence.is_blank() or sentence.contains(subject.sides.name)
      }
    }
  }
}
