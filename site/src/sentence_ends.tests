// Where one of her sentences ends and the next begins, which decides whether wording can be used.
import ./findings { Case }
import ./fixtures {
  chest_lower_zone, chest_lung, chest_with, first_paragraph_but, pleural_space, report_of,
}
import ./gaps { Gap }
import ./outline { Outline }
import ./part { Slot }
import ./samples
import ./template { Template }

fn with_left_pneumothorax(outline: Outline) -> Text {
  first_paragraph_but(outline, [(pleural_space, :left, :abnormal("a pneumothorax"))])
}

test "a second sentence that names no side can't deny the other side's finding" {
  outline = chest_with(
    pleural_space,
    :normal,
    each(
      "No \{side} effusion.\u{a0} No pneumothorax.",
      "No \{side} effusion.\u{a0}No pneumothorax.",
      `No {side} effusion.No pneumothorax.`,
      `No {side} effusion (or thickening.) No pneumothorax.`,
      "No \{side} effusion\nNo pneumothorax",
      `The {name} {is|are} 2 mm max. No pneumothorax.`,
    ),
  )
  expect with_left_pneumothorax(outline)
    == "The lungs are clear. [No wording: right pleural space normal] The left pleural space contains a pneumothorax."
  expect gaps.all(outline) == [Gap { at: pleural_space, mark: :normal, is_one_sided: true }]
}

test "a decimal point, an abbreviation or a wrapped line ends no sentence" {
  (written, said) = each(
    (`No {side} effusion over 1.5 cm (cf. CT).`, "No right effusion over 1.5 cm (cf. CT)."),
    ("No \{side}\neffusion", "No right effusion."),
  )
  expect with_left_pneumothorax(chest_with(pleural_space, :normal, written))
    == "The lungs are clear. {said} The left pleural space contains a pneumothorax."
}

// How some words might finish. `by_space` is true if a space after them is enough to end the
// sentence, and `by_capital` if a capital is.
table Finish  | written: Str   | by_space: Bool | by_capital: Bool {
  no_stop     | ""             | false          | false
  comma       | ","            | false          | false
  full_stop   | "."            | true           | true
  exclamation | "!"            | true           | true
  question    | "?"            | true           | true
  max         | " max."        | false          | true
  approx      | " (Approx."    | false          | true
  eg          | ", e.g."       | false          | false
  eg_capitals | " E.G."        | false          | false
  ie          | " (i.e."       | false          | false
  cf          | " (cf."        | false          | false
  incl        | " Incl."       | false          | false
  vs          | " vs."         | false          | false
  ends_in_vs  | " at the IVs." | true           | true
}

type Kind = space | line_break | closer | other

table Between  | written: Str | kind: Kind {
  space        | " "          | :space
  no_break     | "\u{a0}"     | :space
  tab          | "\t"         | :space
  narrow       | "\u{202f}"   | :space
  em           | "\u{2003}"   | :space
  zero_width   | "\u{200b}"   | :space
  line_feed    | "\n"         | :line_break
  carriage     | "\r"         | :line_break
  vertical_tab | "\u{b}"      | :line_break
  separator    | "\u{2028}"   | :line_break
  bracket      | ")"          | :closer
  square       | "]"          | :closer
  straight     | "\""         | :closer
  curly        | "”"          | :closer
  single       | "’"          | :closer
  opening      | "("          | :other
}

table Start | written: Str         | is_capital: Bool {
  capital   | "No cyst"            | true
  accented  | "État"               | true
  in_braces | `{No cyst|No cysts}` | true
  small     | "no cyst"            | false
  digit     | "5 cysts"            | false
}

// Two runs of words, of which the second has no side and no word such as "otherwise".
data Joint { finish: Finish, between: List<Between> where it.size <= 3, start: Start }

fn Joint.after(self, first: Str) -> Text {
  first + @finish.written + @between.map(it => it.written).join("") + @start.written
}

fn Joint.ends_a_sentence(self) -> Bool {
  kinds = @between.map(it => it.kind)
  if @finish.by_space and kinds.first() is some(:space | :line_break) { return true }

  last_run = kinds[(kinds.find_last_where(it => it == :other) else -1) + 1..]
  @start.is_capital
    and (last_run.has(:line_break) or (@finish.by_capital and last_run.size == kinds.size))
}

fn expect_used_just_if_one_sentence(joint: Joint) {
  normal = chest_with(pleural_space, :normal, joint.after(`No {side} effusion`))
  expect with_left_pneumothorax(normal).contains("No right effusion") != joint.ends_a_sentence()

  otherwise =
    chest_with(chest_lung, :otherwise, joint.after(`The {name} {is|are} otherwise clear here`))
  said = first_paragraph_but(otherwise, [(chest_lower_zone, :left, :abnormal("a cyst"))])
  expect said.contains("otherwise clear") != joint.ends_a_sentence()
}

test "wording is kept from one side, and from “otherwise”, just if a second sentence begins" (
  joint: Joint,
) {
  expect_used_just_if_one_sentence(joint)
}

test "every finish and start, with any one thing between them, ends a sentence just as the rule says" {
  set_time_limit(2m)
  finish = each(Finish.all)
  for start in Start.all {
    expect_used_just_if_one_sentence(Joint { finish, between: [], start })
    for one in Between.all {
      expect_used_just_if_one_sentence(Joint { finish, between: [one], start })
    }
  }
}

// Each space in the template's names, its wording and the open case's descriptions is replaced.
fn respaced(template: Template, space: Str) -> (Outline, Case) {
  var outline = copy template.outline, case = copy template.case()
  for at in 0..outline.size() {
    var part = copy outline.part(at)
    part.name = " {part.name} ".replace(" ", space)
    for slot in Slot.all {
      part.wording[slot] = part.written(slot).replace(`{name}`, `{ name }`).replace(" ", space)
    }

    outline.set_part(at, part)

    // Only one side's is, so that the two have to match across kinds of space.
    if outline.is_structure(at) and case.entered(outline, at, :left) is :abnormal(description) {
      case.set(outline, at, :left, :abnormal(description.replace(" ", space)))
    }
  }

  (outline, case)
}

test "the samples' reports and gaps are the same with any kind of space" {
  space = each(Between.all.filter(it => it.kind == :space))
  for sample in [samples.abdomen(), samples.chest()] {
    for index in 0..sample.cases.size {
      var template = copy sample
      template.show_case(index)
      (outline, case) = respaced(template, space.written)
      expect report_of(outline, case) == report_of(template.outline, template.case())
      expect gaps.all(outline) == gaps.all(template.outline)
    }
  }
}
