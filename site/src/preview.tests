import ./fixtures { bare_outline, cortex, kidney, pelvis, report_of, ureter, urinary_tract, write }
import ./generators { Marking, Sprig, Sprigs, grown, marked }
import ./outline { root }

test "a missing sentence is a gap only for a structure that nothing else speaks for" {
  var outline = bare_outline()
  expect of(Names(outline), ureter, :normal) == [:gap]
  expect of(Names(outline), kidney, :normal) == [:unneeded]

  outline.remove(pelvis)
  write(edit outline, kidney, :normal, "No hydronephrosis.")
  expect of(Names(outline), cortex, :normal) == [:unneeded]
  expect of(Names(outline), cortex, :normal_one_side) == [:gap_on_one_side(none)]
}

test "a lent sentence that names a pair is explained where it's written and where it's borrowed" {
  var outline = bare_outline()
  write(edit outline, root, :unseen, `Gas hides the {name} and ureters.`)
  expect of(Names(outline), root, :unseen)[1..] == [:not_for_one_side(:names_pair("ureters"))]
  expect of(Names(outline), ureter, :unseen)[1..]
    == [:gap_on_one_side(Problem.names_pair("ureters"))]
  expect of(Names(outline), kidney, :unseen).all(it => it is :says(_, _))
}

test "a list that names a pair is explained" {
  var outline = bare_outline()
  write(edit outline, urinary_tract, :remaining, `The {parts} drain the kidneys.`)
  expect of(Names(outline), urinary_tract, :remaining)[1..]
    == [:not_for_one_side(:names_pair("kidneys"))]
  expect of(Names(outline), urinary_tract, :normal) == [:unneeded]
  expect of(Names(outline), kidney, :remaining) == [:unneeded]
}

test "a list or a lent sentence is explained if it names a pair inside one of its parts" {
  var outline = bare_outline()
  write(edit outline, urinary_tract, :remaining, `The {parts} spare the renal pelves.`)
  expect of(Names(outline), urinary_tract, :remaining)[1..]
    == [:not_for_one_side(:names_pair("renal pelves"))]

  write(edit outline, root, :unseen, `Gas hides the {name} and renal cortices.`)
  expect of(Names(outline), kidney, :unseen).last()
    == Preview.not_for_one_side(:names_pair("renal cortices"))
}

test "a sentence that only serves one side is explained, along with anything that keeps it from that" {
  var outline = bare_outline()
  write(edit outline, kidney, :otherwise, `The {side} kidney is otherwise normal.`)
  expect of(Names(outline), kidney, :otherwise)
    == [:says("The right kidney is otherwise normal.", none), :not_for_both_sides(:side_after_the)]

  write(edit outline, kidney, :otherwise, `The {side} kidney is otherwise normal. No other cyst.`)
  expect of(Names(outline), kidney, :otherwise)
    == [:not_for_one_side(:side_not_stated), :not_for_both_sides(:side_after_the)]

  write(edit outline, ureter, :normal, `The ureters are normal on the {side}.`)
  expect of(Names(outline), ureter, :normal)
    == [:gap, :not_for_both_sides(:side_after_the), :not_for_one_side(:names_pair("ureters"))]
  expect of(Names(outline), ureter, :normal_one_side)
    == [:gap_on_one_side(Problem.names_pair("ureters"))]

  write(edit outline, root, :unseen, `Gas on the {side} hides the {name} and ureters.`)
  expect of(Names(outline), root, :unseen)
    == [:not_for_both_sides(:side_after_the), :not_for_one_side(:names_pair("ureters"))]
}

// Returns the outline without any setting that its part's editor doesn't show.
fn as_shown(outline: Outline) -> Outline {
  var shown = copy outline
  for at in 0..outline.size() {
    var part = copy outline.part(at)
    part.wording.retain((slot, _) => slots(outline, at).has(slot))
    if not shows_stands_alone(outline, at) { part.stands_alone = false }
    shown.set_part(at, part)
  }

  shown
}

test "nothing that the editor hides changes a report or its gaps" (
  whole: Sprig,
  sprigs: Sprigs,
  markings: List<Marking>,
) {
  outline = grown(whole, sprigs)
  shown = as_shown(outline)
  expect gaps.all(shown) == gaps.all(outline)
  for marking in markings {
    case = marked(outline, [marking])
    expect report_of(shown, case) == report_of(outline, case)
  }
}
