import ./fixtures {
  bare_outline, bladder, cortex, kidney, knee, medial, medial_body, normal_but, report_of, spleen,
  ureter, urinary_tract, worded_outline, write,
}
import ./generators { Marking, marked }
import ./outline { root }
import ./part { Part }

fn explained(outline: Outline, case: Case) -> List<Text> {
  all(outline, case).map(it => "{it.sentence} {it.reason}")
}

test "nothing is withdrawn from a normal case, or from one that hasn't been begun" {
  outline = worded_outline()
  expect explained(outline, normal_but(outline, [])).is_empty()
  expect explained(outline, Case("")).is_empty()
}

test "each region round a part that isn't normal loses its sentence, and no other does" {
  outline = worded_outline()
  case = normal_but(outline, [
    (spleen, :both, :unreviewed),
    (cortex, :left, :unseen),
    (ureter, :both, :abnormal("")),
  ])
  expect explained(outline, case) == [
    "Normal study. Spleen unreviewed, left renal cortex not seen and ureters abnormal",
    "No urinary abnormality. Left renal cortex not seen and ureters abnormal",
    "The kidneys enhance normally. Left renal cortex not seen",
  ]
}

test "“otherwise” is withdrawn for just what's unreviewed, if there's an exception and a normal part" {
  var outline = bare_outline()
  write(edit outline, urinary_tract, :otherwise, `The {name} {is|are} otherwise normal.`)
  var case = normal_but(outline, [(bladder, :both, :unreviewed)])
  expect explained(outline, case).is_empty()

  case.mark(outline, ureter, :both, each(Mark.abnormal, :unseen))
  expect explained(outline, case) == ["The urinary tract is otherwise normal. Bladder unreviewed"]
  case.mark(outline, ureter, :left, :unreviewed)
  expect explained(outline, case)
    == ["The urinary tract is otherwise normal. Left ureter unreviewed and bladder unreviewed"]

  case.mark(outline, kidney, :both, :unseen)
  expect explained(outline, case).is_empty()
  expect explained(outline, normal_but(outline, [(bladder, :both, :unseen)])).is_empty()
}

test "a long reason is cut short" {
  outline = worded_outline()
  expect explained(outline, normal_but(outline, [(urinary_tract, :both, :unreviewed)]))
    == ["Normal study. Renal cortices unreviewed, renal pelves unreviewed and 2 more"]
}

test "a withdrawn sentence and its reason tell shared names apart" {
  var outline = knee(is_paired: true)
  write(edit outline, medial_body, :normal, `The {name} {is|are} intact.`)
  edge = outline.add(medial_body, Part { name: "free edge" })
  case = normal_but(outline, [(edge, :both, :unseen), (medial + 1, :left, :unseen)])
  expect explained(outline, case) == [
    "Normal examination. Anterior horn of the left medial meniscus not seen and free edges not seen",
    "The bodies of the medial menisci are intact. Free edges not seen",
  ]
}

test "a region's sentence is withdrawn exactly when it's untrue of a case that's been begun" (
  markings: List<Marking>,
) {
  outline = worded_outline()
  case = marked(outline, markings)
  expected = [root, urinary_tract, kidney].filter(region => {
    found = outline.structures(region)
      .flat_map(at => [case.finding(outline, at, :right), case.finding(outline, at, :left)])
    found.any(it => it != :normal) and found.any(it => it != :unreviewed)
  })

  withdrawals = all(outline, case)
  expect withdrawals.map(it => Int(it.at)) == expected
  report = report_of(outline, case)
  expect withdrawals.all(it => not report.contains(it.sentence) and not it.reason.is_empty())
}
