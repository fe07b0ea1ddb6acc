// Wording such as "on the {side}", which only reads properly with "right" or "left".
import ./findings { Finding }
import ./fixtures {
  chest_lower_zone, chest_with, consolidation, first_paragraph_but, lines_of, pleural_space,
  worded_outline, write,
}
import ./gaps
import ./generators { Marking, Position, marked }
import ./part { Slot }
import ./sentence

const fluid = Finding.abnormal("fluid")

test "two normal sides each get their own statement, unless the wording can be plural" {
  (written, said) = each(
    (`No effusion on the {side}.`, "No effusion on the right. No effusion on the left."),
    (`The {side} space is clear.`, "The right space is clear. The left space is clear."),
    (`The {side} {space is|spaces are} clear.`, "The spaces are clear."),
  )
  outline = chest_with(pleural_space, :normal, written)
  expect first_paragraph_but(outline, [(chest_lower_zone, :left, consolidation)])
    == "There is consolidation in the left lower zone. The lungs are otherwise clear. {said}"
}

test "a lent sentence takes over when both sides have the same abnormality" {
  outline = chest_with(pleural_space, :abnormal, `There is {finding} on the {side}.`)
  expect first_paragraph_but(outline, [(pleural_space, :left, fluid)])
    == "The lungs are clear. No right pleural effusion or pneumothorax. There is fluid on the left."
  expect first_paragraph_but(outline, [(pleural_space, :both, fluid)])
    == "The lungs are clear. The pleural spaces show fluid."
}

test "a sentence needs a side just if its placeholder follows “the”, with no “-sided” or choice next" {
  (written, is_needed) = each(
    (`No effusion on the {side}.`, true),
    (`THE { Side } ovary`, true),
    ("Clear (the\u{a0}\n\{side})", true),
    (`No {side} gas, and none on the {side}`, true),
    (`The {side} {name}`, true),
    (`The {side} ovar{y|ies}`, true),
    (`The {side}, {it is|they are} clear`, true),
    (`The {side} -sided gas`, true),
    (`The {side}-sidedness`, true),
    (`Gas {in the|in the} {side}`, true),
    (`The {side}-Sided {name}`, false),
    (`The {side}  {ovary|ovaries}`, false),
    (`{The|Both} {side} lung{|s}`, false),
    (`No {side} gas in the {name}`, false),
    (`They bathe {side} lungs`, false),
    (`In the ({side}) lung`, false),
    (`The {name} {side}`, false),
  )
  expect sentence.parse(written).has_side_after_the(true) == is_needed
}

table on_the_side(slot: Slot) -> Str {
  :abnormal => `On the {side}, {finding} in {name}`
  else      => `On the {side}, nothing other in {name}`
}

// Any part may be given such wording, whether or not it has sides, and the rest may be taken away.
test "a side after “the” is only ever the right or the left, and what it leaves unsaid is a gap" (
  written: List<(Position, Slot, Bool)>,
  markings: List<Marking>,
) {
  var outline = worded_outline()
  for (at, slot, is_blank) in written {
    write(edit outline, at, slot, if is_blank { "" } else { on_the_side(slot) })
  }

  for line in lines_of(outline, marked(outline, markings)) {
    subject = line.statement.named()[0]
    if line.text.starts_with("On the") {
      expect subject.sides != :both and outline.is_sided(subject.at)
      expect line.text.starts_with("On the {subject.sides.name},")
    } else if line.is_gap() {
      expect gaps.of(outline, subject.at).any(gap => gap.mark == line.statement.finding.mark())
    }
  }
}
