// The capitals and full stops that the page supplies.
import ./fixtures { chest_lower_zone, chest_with, first_paragraph_but, pleural_space }
import ./samples
import ./sentence { Filling }

test "a later sentence gets its capital, and no stop is doubled" {
  (written, said) = each(
    (
      `No {side} effusion. {name} {is|are} clear.`,
      "No right effusion. Right pleural space is clear.",
    ),
    (
      `No {side} effusion. (The {name} {is|are} clear.)`,
      "No right effusion. (The right pleural space is clear.)",
    ),
    ("No \{side} effusion.\u{a0}", "No right effusion."),
  )
  outline = chest_with(pleural_space, :normal, written)
  expect first_paragraph_but(outline, [(pleural_space, :left, :abnormal("fluid"))])
    == "The lungs are clear. {said} The left pleural space contains fluid."
}

const right_is_normal = "The lungs are clear. No right pleural effusion or pneumothorax."

test "a description that begins a later sentence gets a capital" {
  outline =
    chest_with(pleural_space, :abnormal, `The {name} {is|are} abnormal. {finding} is present.`)
  expect first_paragraph_but(outline, [(pleural_space, :left, :abnormal("fluid"))])
    == "{right_is_normal} The left pleural space is abnormal. Fluid is present."
}

test "a description that's a question gets no full stop" {
  expect first_paragraph_but(samples.chest().outline, [
    (pleural_space, :left, :abnormal("fluid or thickening?")),
  ]) == "{right_is_normal} The left pleural space contains fluid or thickening?"
}

test "sentences on two lines don't run together" {
  outline = chest_with(pleural_space, :normal, "No \{side} effusion\nNo pneumothorax")
  expect first_paragraph_but(outline, [(chest_lower_zone, :left, :abnormal("consolidation"))])
    == "There is consolidation in the left lower zone. The lungs are otherwise clear. No effusion. No pneumothorax."
}

// How a sentence might begin, and how that reads in a field's first sentence and in a later one.
// It's said of both sides, so {side} gives nothing.
table Opening    | written: Str             | first: Str            | later: Str {
  capital        | "No cyst"                | "No cyst"             | "No cyst"
  small          | "éclat here"             | "Éclat here"          | "éclat here"
  then_name      | `the {name}`             | "The lungs"           | "the lungs"
  name           | `{name} clear`           | "Lungs clear"         | "Lungs clear"
  finding        | `{finding} here`         | "Fluid. no Gas? here" | "Fluid. no Gas? here"
  choice         | `{it is|they are} clear` | "They are clear"      | "They are clear"
  capital_choice | `{It is|They are} clear` | "They are clear"      | "They are clear"
  empty_choice   | `{a|} cyst{|s}`          | "Cysts"               | "Cysts"
  no_side        | `{side}-sided fluid`     | "Fluid"               | "Fluid"
  bracket        | `({name}) clear`         | "(lungs) clear"       | "(lungs) clear"
}

// How it might go on and end. `is_stopped` is true if she ends it with a stop and nothing more.
table Ending             | written: Str   | said: Str         | is_stopped: Bool {
  bare                   | ""             | "."               | false
  full_stop              | "."            | "."               | true
  spaced                 | " ."           | "."               | true
  question               | "?"            | "?"               | true
  stop_after_exclamation | "!."           | "!"               | true
  asked                  | ` {finding}`   | " fluid. no Gas?" | false
  stop_after_asked       | ` {finding}.`  | " fluid. no Gas?" | true
  stop_inside            | " (or not.)"   | " (or not.)"      | false
  stop_in_quotes         | " (“or not?”)" | " (“or not?”)"    | false
  stop_outside           | " (or not?)."  | " (or not?)."     | true
  no_stop_inside         | " (or not)"    | " (or not)."      | false
  decimal_point          | " ?.5 cm"      | " ?.5 cm."        | false
  wrapped                | "\nby \{name}" | " by lungs."      | false
  wrapped_at_name        | " by\n\{name}" | " by lungs."      | false
  abbreviated            | ` vs. {name}`  | " vs. lungs."     | false
}

type Drawn = List<(Opening, Ending, Bool)> where 1 <= it.size <= 4

test "each sentence of a field reads as it should, however it begins and ends" (drawn: Drawn) {
  var written = "", said = List<Text>()
  for index, (opening, ending, is_on_new_line) in drawn {
    if index > 0 {
      // Without a stop before it, only a line break and a capital begin a sentence.
      is_begun =
        drawn[index - 1].1.is_stopped or (is_on_new_line and opening is :capital | :capital_choice)
      if not is_begun { break }

      written.add(if is_on_new_line { " \n" } else { " " })
    }

    written.add(opening.written + ending.written)
    said.push((if index == 0 { opening.first } else { opening.later }) + ending.said)
  }

  filling = Filling { subject: "lungs", is_plural: true, finding: "fluid. no Gas?" }
  expect sentence.parse(written).fill(filling) == said.join(" ")
}

test "a name or a description begins no sentence, though it has a capital" {
  expect sentence.parse("The\n\{name} shows\n\{finding}")
      .fill(Filling { subject: "IVC", is_plural: false, finding: "Clot" })
    == "The IVC shows Clot."
}

test "her own word keeps its small letter after a choice that ends a sentence" {
  expect sentence.parse(`{It is. |They are. }pH is low`)
      .fill(Filling { subject: "", is_plural: true })
    == "They are. pH is low."
}

test "spaces are tidied inside each sentence and between them, and nothing at all is a stop" {
  (written, said) = each(
    ("Clear .No cyst", "Clear.No cyst."),
    ("Clear?  \n\{side}. No cyst", "Clear? No cyst."),
    (` {side} `, "."),
  )
  expect sentence.parse(written).fill(Filling { subject: "", is_plural: true }) == said
}
