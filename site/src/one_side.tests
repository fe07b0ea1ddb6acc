// Wording that would speak for both sides is never said of one.
import ./findings { Case }
import ./fixtures {
  bare_outline, blank_with, cortex, kidney, lines_of, pelvis, position, report_of, set_paired,
  ureter, urinary_tract, worded_outline, write,
}
import ./generators { Marking, Position, marked, telltale }
import ./outline { root }
import ./part { Part, Slot }
import ./samples

test "a sentence that names the pair isn't said of one side" {
  var outline = blank_with(["uterus", "ovary"], paired: "ovary"), case = Case("")
  ovary = position(outline, "ovary")
  write(edit outline, ovary, :normal, `The ovaries are normal, with no {side} adnexal mass.`)
  case.mark(outline, ovary, :right, :normal)
  case.mark(outline, ovary, :left, :abnormal)
  expect report_of(outline, case)
    == "The left ovary shows an abnormality.\n\nThe right ovary is normal."

  write(edit outline, root, :remaining, "")
  expect report_of(outline, case)
    == "[No wording: right ovary normal] The left ovary shows an abnormality."

  case.mark(outline, ovary, :both, :normal)
  expect report_of(outline, case) == "The ovaries are normal, with no adnexal mass."
}

test "a name that's the same for one side and for both can be said of one" {
  var outline = copy samples.blank().outline, case = Case("")
  for added in part.from_names("ribs, sternum") { outline.add(root, added) }
  set_paired(edit outline, 1, true)
  write(edit outline, 1, :normal, `The {side} ribs are intact.`)
  case.mark(outline, 1, :right, :normal)
  expect report_of(outline, case) == "The right ribs are intact."
}

test "a list isn't said of one side if its plural speaks of both" {
  var outline = worded_outline()
  outline.add(kidney, Part { name: "renal artery" })
  write(edit outline, kidney, :remaining, `The {parts} {is normal|are normal bilaterally}.`)
  var case = Case("")
  case.mark(outline, kidney, :left, :normal)
  case.mark(outline, cortex, :left, :unreviewed)
  case.mark(outline, pelvis, :right, :unseen)
  expect report_of(outline, case)
    == "The right renal pelvis is not seen. [No wording: left renal pelvis normal] [No wording: left renal artery normal]"
}

test "a word for both that's in braces only counts where it would be read" {
  var outline = bare_outline(), case = Case("")
  write(edit outline, ureter, :normal, `{The|Both} {name} {is|are} normal.`)
  case.mark(outline, ureter, :left, :normal)
  expect report_of(outline, case) == "The left ureter is normal."

  outline.set_part(ureter, Part { ..outline.part(ureter), name: "ribs", is_plural: true })
  expect report_of(outline, case) == "[No wording: left ribs normal]"
  case.mark(outline, ureter, :both, :normal)
  expect report_of(outline, case) == "Both ribs are normal."
}

test "normal wording isn't said of one side if a second sentence in it speaks for both" {
  var outline = worded_outline(), case = Case("")
  write(edit outline, kidney, :normal, `The {name} {is|are} normal in size. No hydronephrosis.`)
  case.mark(outline, kidney, :both, :normal)
  expect report_of(outline, case) == "The kidneys are normal in size. No hydronephrosis."

  case.set(outline, kidney, :right, :abnormal("hydronephrosis"))
  expect report_of(outline, case)
    == "The right kidney shows hydronephrosis. The left kidney is normal."
}

const pairs: List<(Int, Str)> = [
  (kidney, "KIDNEYS"),
  (cortex, "Renal Cortices"),
  (pelvis, "renal pelves"),
  (ureter, "ureters"),
]

type Pair = Int where 0 <= it <= 3

// If the urinary tract has sides, the renal cortex is two deep in a part that can be on one.
test "no line names a pair while it speaks for just one side of it, or of any of it" (
  written: List<(Position, Slot, Pair?)>,
  markings: List<Marking>,
  is_tract_paired: Bool,
) {
  var outline = worded_outline()
  set_paired(edit outline, urinary_tract, is_tract_paired)
  for (at, slot, pair) in written {
    aside = if pair is some(index) { " (see {pairs[index].1})" } else { "" }
    write(edit outline, at, slot, "{telltale(slot)}{aside}")
  }

  for line in lines_of(outline, marked(outline, markings)) {
    for (pair, name) in pairs {
      if not line.text.contains("(see {name})") { continue }

      for subject in line.statement.named().filter(it => it.sides != :both) {
        expect not outline.structures(subject.at).any(it => outline.contains(pair, it))
      }
    }
  }
}

// The ways in which one sentence of some normal wording might, or might not, say which side.
type Clause = named | by_side | unplaced | unplaced_if_one | unplaced_if_many
type Clauses = List<Clause> where 1 <= it.size <= 3
type NormalSlot = Slot where it is :normal | :normal_one_side | :remaining

table clause_text(clause: Clause, is_list: Bool) -> Str {
  :named or :by_side | true => `Of {parts} normal.`
  :named             | _    => `Of {name} normal.`
  :by_side           | _    => `No {side} lesion.`
  :unplaced          | _    => `No lesion.`
  :unplaced_if_one   | _    => `{No lesion.|}`
  :unplaced_if_many  | _    => `{|No lesion.}`
}

test "every sentence that calls one side normal says which side" (
  written: List<(Position, NormalSlot, Clauses)>,
  markings: List<Marking>,
) {
  var outline = worded_outline()
  for (at, slot, clauses) in written {
    write(edit outline, at, slot, clauses.map(it => clause_text(it, slot == :remaining)).join(" "))
  }

  for line in lines_of(outline, marked(outline, markings)) {
    if line.statement.finding != :normal { continue }

    for subject in line.statement.subjects.filter(it => it.sides != :both) {
      for sentence in line.text.split('.') {
        expect sentence.is_blank() or sentence.contains(subject.sides.name)
      }
    }
  }
}
