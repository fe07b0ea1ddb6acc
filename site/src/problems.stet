// Every reason why a sentence that she wrote isn't used: how it's found, and how it's explained.
import ./outline { Outline }
import ./part { Slot }
import ./rules { fits_the_sides, has_its_placeholders, overstates }
import ./sentence { Placeholder, Sentence, Unreadable, otherwise_words }
import ./subject { Subject }
import ./wording { Wording }

pub type Problem =
  // These keep it from being used at all.
  | unreadable(Unreadable)
  | missing(Placeholder)
  | misplaced(Placeholder)
  | no_otherwise_word
  // These keep it from one side.
  | side_not_stated
  | names_pair(Text)
  // This keeps it from both sides together, and from a part that has none.
  | side_after_the

// Returns the words that follow "because" in the editor.
pub fn Problem.explanation(self) -> Text {
  match self {
    :unreadable(:unmatched_brace) => "a brace has no partner"
    :unreadable(:unknown_placeholder(word)) => "\{{word}} isn't a placeholder"
    :missing(placeholder) => "it needs \{{placeholder.name}}"
    :misplaced(placeholder) => "\{{placeholder.name}} doesn't belong in this sentence"
    :no_otherwise_word =>
      "each sentence needs one of these words outside braces: {otherwise_words.join(", ")}"
    :side_not_stated =>
      `each sentence has to say which side with {name} or {side}, and not speak of both`
    :names_pair(name) => "“{name}” names both sides"
    :side_after_the => `{side} follows “the”`
  }
}

// Reads a slot's text, and fails with any problem that it has whatever it's said of.
pub fn read(slot: Slot, text: Str) -> Sentence fails Problem {
  claim if succeeds {
    sentence.parse(text) == result
      and has_its_placeholders(slot, result)
      and if slot == :otherwise { result.allows_for_exceptions() }
  }

  parsed = sentence.parse(text) catch reason { fail Problem.unreadable(reason) }
  for placeholder in Placeholder.all {
    if parsed.has(placeholder) and not allows(slot, placeholder) {
      fail Problem.misplaced(placeholder)
    }
  }

  if needs(slot) is some(needed) and not parsed.has(needed) { fail Problem.missing(needed) }
  if slot == :otherwise and not parsed.allows_for_exceptions() { fail Problem.no_otherwise_word }

  parsed
}

// Returns what keeps a sentence that could be read from being said of the subject's sides.
pub fn for_subject(outline: Outline, found: Wording, subject: Subject) -> Problem? {
  claim (result is none) == fits_the_sides(outline, found, subject)

  if subject.sides == :both {
    is_garbled = found.sentence.has_side_after_the(subject.is_plural(outline))
    return if is_garbled { :side_after_the } else { none }
  }

  if not states_its_side(found, outline.part(subject.at).is_plural) { return :side_not_stated }

  :names_pair(try pair_named(outline, subject.at, found.sentence))
}

// Returns why what's typed in a field is never used, if it isn't.
pub fn in_field(outline: Outline, at: Size, slot: Slot) -> Problem? {
  text = outline.part(at).written(slot)
  if text.is_blank() { return none }

  sentence = read(slot, text) catch problem { return problem }
  if slot != :normal_one_side { return none }

  for_subject(outline, Wording { at, slot, sentence }, Subject { at, sides: :right })
}

table allows(slot: Slot, placeholder: Placeholder) -> Bool {
  :remaining | :parts   => true
  :remaining | _        => false
  :abnormal  | :finding => true
  _          | :name    => true
  _          | :side    => true
  _          | _        => false
}

// Without these, a sentence would leave out the parts that it lists or the abnormality itself.
table needs(slot: Slot) -> Placeholder? {
  :remaining => :parts
  :abnormal  => :finding
  else       => none
}

// A second sentence that calls something normal would vouch for the other side too. One that
// follows an exception, such as "Follow-up is advised.", needn't say which side.
fn states_its_side(found: Wording, is_plural: Bool) -> Bool {
  found.sentence.can_be_one_sided(is_plural: is_plural)
    and (found.slot is :abnormal | :unseen or found.sentence.says_side_throughout(is_plural))
}

// Returns a name such as "ovaries", if the sentence has one for both sides of the part, of a region
// round it or of anything inside it.
fn pair_named(outline: Outline, at: Size, sentence: Sentence) -> Text? {
  claim (result is not none) == overstates(outline, sentence, Subject { at, sides: :right })

  for outer in outline.lineage(at) {
    if pair_name_in(sentence, outline, outer) is some(name) { return name }
  }

  for inner in at + 1..outline.end(at) {
    if pair_name_in(sentence, outline, inner) is some(name) { return name }
  }

  none
}

fn pair_name_in(sentence: Sentence, outline: Outline, pair: Size) -> Text? {
  if not outline.is_sided(pair) { return none }

  name = try outline.part(pair).pair_name()
  if sentence.always_says(name) { name } else { none }
}
