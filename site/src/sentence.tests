test "the verb agrees with its subject" {
  sentence = parse(`the {name} {is|are} normal and enhance{s|} well`)
  expect sentence.fill(Filling { subject: "liver", is_plural: false })
    == "The liver is normal and enhances well."
  expect sentence.fill(Filling { subject: "kidneys", is_plural: true })
    == "The kidneys are normal and enhance well."
}

test "an empty side leaves no hole, and a description is never read as a template" {
  expect parse(`No {side} effusion.`).fill(Filling { subject: "", is_plural: true })
    == "No effusion."
  expect parse(`{Finding}`).fill(Filling { subject: "", is_plural: false, finding: `a {name}` })
    == `A {name}.`
}

test "a slip in the braces is reported" {
  expect parse(`The {name is`) fails :unmatched_brace
  expect parse(`The name} is`) fails :unmatched_brace
  expect parse(`The {name {is|are}`) fails :unmatched_brace
  expect parse(`The {organ}`) fails :unknown_placeholder("organ")
  expect parse(`{a|b|c}`) fails :unknown_placeholder("a|b|c")
}

test "a sentence can speak for one side only if it says which" {
  expect parse(`The {name} {is|are} clear.`).can_be_one_sided()
  expect parse(`No bothersome {side} effusion.`).can_be_one_sided()
  expect not parse(`No effusion.`).can_be_one_sided()
  expect not parse(`Both {name} are clear.`).can_be_one_sided()
  expect not parse(`The {name} {is|are} clear bilaterally.`).can_be_one_sided()
}

test "a word for both sides counts wherever one side could be given it" {
  expect not parse(`The {name} {is clear bilaterally|are clear}.`).can_be_one_sided()
  expect not parse(`The {parts} {is clear|are clear bilaterally}.`).can_be_one_sided()
  expect parse(`{The|Both} {name} {is|are} clear.`).can_be_one_sided()
  expect not parse(`{The|Both} {name} {is|are} clear.`).can_be_one_sided(is_plural: true)
}

test "any text is either read or refused" (text: Text) {
  sentence = parse(text) catch _ { return }
  expect not sentence.fill(Filling { subject: "liver", is_plural: false }).is_empty()
}
