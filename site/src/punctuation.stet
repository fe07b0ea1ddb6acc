// The spaces, full stops and capital that the page supplies.
import unicode
import ./grammar
import ./sentence_ends

// Ends one sentence. A stop that's inside closing brackets or quotation marks will do.
pub fn with_a_stop(sentence: Str) -> Text {
  tidy = with_single_spaces(sentence)
  words = unicode.split_suffix_where(tidy, sentence_ends.is_between_sentences).0
  if words.bytes.last() is some('.' | '!' | '?') { tidy } else { "{tidy}." }
}

// Finishes a field whose sentences have their stops. Their own spaces had to be tidied first, or
// "clear ." would keep its space when the next one follows directly. That leaves those between
// them, and any before a sentence that is nothing but a stop.
pub fn finished(sentences: Str) -> Text {
  if sentences.is_blank() { return "." }

  grammar.capitalized(without_second_stops(with_single_spaces(sentences)))
}

// Leaves one space between words, and none before a stop or a comma that's by itself.
fn with_single_spaces(text: Str) -> Text {
  var joined = ""
  for word in text.words() {
    is_attached = joined.is_empty() or word is "." | ","
    joined.add(if is_attached { word } else { " {word}" })
  }

  joined
}

// Drops each full stop that directly follows "?" or "!". The point in "?.5 cm" isn't one.
fn without_second_stops(text: Str) -> Text {
  var kept = "", is_stopped = false
  for index, part in text.split('.').list() {
    is_decimal = part.size > 0 and part[0].is_digit()
    if index > 0 and (is_decimal or not is_stopped) { kept.push('.') }
    kept.add(part)
    if part.bytes.last() is some(last) { is_stopped = last is '!' | '?' }
  }

  kept
}

test "one sentence gets single spaces, a capital and one stop" {
  (written, said) = each(
    (" no  effusion ", "No effusion."),
    ("été .", "Été."),
    ("a .5 cm cyst", "A .5 cm cyst."),
    ("gas?... or not!. Wait...", "Gas? or not! Wait..."),
  )
  expect finished(with_a_stop(written)) == said
}
