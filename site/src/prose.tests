import ./fixtures {
  bare_outline, bladder, cortex, kidney, liver, normal_but, report_of, ureter, worded_outline,
  write,
}
import ./part { Part }

test "one exception unfolds the report only as far as it has to" {
  outline = worded_outline()
  expect report_of(outline, normal_but(outline, [])) == "Normal study."
  expect report_of(outline, normal_but(outline, [(cortex, :right, :abnormal("a cyst"))])) == """
    The right renal cortex shows a cyst. The right renal pelvis is normal. The ureters, bladder and left kidney are normal.

    The liver and spleen are normal.
    """
}

test "two sides share a sentence only if their descriptions match" {
  outline = worded_outline()
  var case = Case("")
  case.set(outline, cortex, :right, :abnormal("scarring"))
  case.set(outline, cortex, :left, :abnormal("scarring "))
  expect report_of(outline, case) == "The renal cortices show scarring."

  case.set(outline, cortex, :left, :abnormal(""))
  expect report_of(outline, case)
    == "The right renal cortex shows scarring. The left renal cortex shows an abnormality."
}

test "a description keeps its decimal point, and doesn't double the full stop" {
  outline = worded_outline()
  var case = Case("")
  case.set(outline, liver, :both, :abnormal("a .5 cm cyst."))
  expect report_of(outline, case) == "The liver shows a .5 cm cyst."
}

test "the only normal part that remains says its own sentence" {
  outline = worded_outline()
  var case = Case("")
  case.mark(outline, kidney, :left, :normal)
  expect report_of(outline, case) == "The left kidney enhances normally."
}

test "a plural name takes a plural verb" {
  var outline = worded_outline(), case = Case("")
  outline.set_part(liver, Part { name: "bile ducts", is_plural: true })
  outline.set_part(ureter, Part { name: "ribs", is_plural: true, is_paired: true })
  case.mark(outline, liver, :both, :unseen)
  case.mark(outline, ureter, :left, :unseen)
  expect report_of(outline, case) == "The bile ducts are not seen.\n\nThe left ribs are not seen."
}

test "only an abnormality is called bilateral" {
  var outline = bare_outline(), case = Case("")
  write(edit outline, ureter, :normal, `No {side} hydroureter.`)
  write(edit outline, ureter, :abnormal, `{side} {finding}`)
  case.mark(outline, ureter, :both, :normal)
  expect report_of(outline, case) == "No hydroureter."
  case.set(outline, ureter, :left, :abnormal("stenting"))
  expect report_of(outline, case) == "No right hydroureter. Left stenting."
  case.set(outline, ureter, :right, :abnormal("stenting"))
  expect report_of(outline, case) == "Bilateral stenting."
}

test "a finding with no wording leaves a note" {
  outline = bare_outline()
  var case = Case("")
  case.set(outline, ureter, :left, :abnormal("a stone"))
  case.mark(outline, bladder, :both, :unseen)
  expect report_of(outline, case)
    == "[No wording: left ureter abnormal, a stone] [No wording: bladder not seen]"
}
