import ./fixtures { bare_outline, cortex, kidney, pelvis, ureter, write }

test "a missing sentence is a gap only for a structure that nothing else speaks for" {
  var outline = bare_outline()
  expect of(outline, ureter, :normal) == [:gap(:both)]
  expect of(outline, kidney, :normal) == [:unneeded]

  outline.remove(pelvis)
  write(edit outline, kidney, :normal, "No hydronephrosis.")
  expect of(outline, cortex, :normal) == [:unneeded]
  expect of(outline, cortex, :normal_one_side) == [:gap(:right)]
}
