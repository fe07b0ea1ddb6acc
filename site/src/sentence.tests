test "the verb agrees with its subject" {
  sentence = parse(`the {name} {is|are} normal and enhance{s|} well`)
  expect sentence.fill(Filling { subject: "liver", is_plural: false })
    == "The liver is normal and enhances well."
  expect sentence.fill(Filling { subject: "kidneys", is_plural: true })
    == "The kidneys are normal and enhance well."
}

test "an empty side leaves no hole, and a description is never read as a template" {
  expect parse(`No {side} effusion.`).fill(Filling { subject: "", is_plural: true })
    == "No effusion."
  expect parse(`{Finding}`).fill(Filling { subject: "", is_plural: false, finding: `a {name}` })
    == `A {name}.`
}

// Each of these is written as in the first column. It reads as in the second for the left side, and
// as in the third for both, with a * in place of "bilateral" or nothing.
table Phrase | written: Str            | left: Str         | both: Str {
  bare       | `{side}`                | "left"            | "*"
  suffixed   | `{side}-sided`          | "left-sided"      | "*"
  capitals   | `{ Side }-SIDED`        | "left-SIDED"      | "*"
  in_choice  | `{side}{-sided|-sided}` | "left-sided"      | "*"
  then_comma | `{side}-sided,`         | "left-sided,"     | "*,"
  her_own    | `two-sided`             | "two-sided"       | "two-sided"
  later      | `{side} one-sided`      | "left one-sided"  | "* one-sided"
  after_name | `{name}-sided`          | "cyst-sided"      | "cyst-sided"
  longer     | `{side}-sidedness`      | "left-sidedness"  | "*-sidedness"
  described  | `{side}{finding}`       | "left-sided cyst" | "*-sided cyst"
}

test "“-sided” is dropped just where it directly follows a side that isn't right or left" (
  phrases: List<Phrase>,
  is_plural: Bool,
) {
  side = each("right", "left", "bilateral", "")
  sentence = parse(phrases.map(it => it.written).join(" "))
  expected = phrases.map(it => {
    if side is "right" | "left" {
      it.left.replace("left", side)
    } else {
      it.both.replace("*", side)
    }
  })

  expect sentence.fill(Filling { subject: "cyst", is_plural, side, finding: "-sided cyst" })
    == punctuation.finished(punctuation.with_a_stop(expected.join(" ")))
}

test "a slip in the braces is reported" {
  expect parse(`The {name is`) fails :unmatched_brace
  expect parse(`The name} is`) fails :unmatched_brace
  expect parse(`The {name {is|are}`) fails :unmatched_brace
  expect parse(`The {organ}`) fails :unknown_placeholder("organ")
  expect parse(`{a|b|c}`) fails :unknown_placeholder("a|b|c")
}

test "a sentence can speak for one side only if it says which" {
  expect parse(`The {name} {is|are} clear.`).can_be_one_sided()
  expect parse(`No bothersome {side} effusion.`).can_be_one_sided()
  expect not parse(`No effusion.`).can_be_one_sided()
  expect not parse(`Both {name} are clear.`).can_be_one_sided()
  expect not parse(`The {name} {is|are} clear bilaterally.`).can_be_one_sided()
}

test "a word for both sides counts wherever one side could be given it" {
  expect not parse(`The {name} {is clear bilaterally|are clear}.`).can_be_one_sided()
  expect not parse(`The {parts} {is clear|are clear bilaterally}.`).can_be_one_sided()
  expect parse(`{The|Both} {name} {is|are} clear.`).can_be_one_sided()
  expect not parse(`{The|Both} {name} {is|are} clear.`).can_be_one_sided(is_plural: true)
}

test "an abbreviation directly after “-sided” begins no sentence that has to say which side" {
  expect parse(`No {side}-sided{vs.|vs.}Left gas`).says_side_throughout(false)
}

test "any text is either read or refused" (text: Text) {
  sentence = parse(text) catch _ { return }
  expect not sentence.fill(Filling { subject: "liver", is_plural: false }).is_empty()
}

test "each sentence needs a word such as “otherwise”, whole and outside braces" {
  (text, is_allowed) = each(
    (`The {name} {is|are} otherwise clear`, true),
    ("No OTHER lesion. Normal elsewhere! The rest, e.g. the hila, is clear.", true),
    (`Remaining {name} normal. The remainder {is|are} clear.`, true),
    (`The {name} {is|are} otherwise clear. No consolidation.`, false),
    (`The {name} {is|are} otherwise clear. It has no nodule.`, false),
    (`The {name} {is Otherwise|are otherwise} clear.`, false),
    (`The {name} {is|are} otherwise clear{|. No consolidation}.`, false),
    (`The {name} {is|are} otherwise clear{. No consolidation|}.`, false),
    ("No other cyst\n\{Other|Others} absent", false),
    ("Another study shows no others, no arrest and no restriction.", false),
    ("Nada restó.", false),
    (`{|}`, false),
  )
  expect parse(text).allows_for_exceptions() == is_allowed
}

const scraps = [".", "?", " ", "\n", ")", "’", "No", "É", "e.g.", `{name}`, `{|}`, `{a. B|.}`]

test "splitting into sentences loses none of her words" (drawn: List<u8>, is_plural: Bool) {
  sentence = parse(drawn.map(it => scraps[Int(it) % scraps.size]).join(""))
  expect sentence.split(is_plural).map(it => it.own_words(is_plural)).join("")
    == sentence.own_words(is_plural)
}
