// The spaces, full stops and capital that the page supplies.
import unicode
import ./grammar
import ./sentence_ends

// Tidies the spaces, and adds the capital and the full stop if they were left out.
pub fn as_sentence(text: Str) -> Text { grammar.capitalized(with_a_stop(text)) }

// Tidies the spaces and the stops. One that's inside closing brackets or quotation marks will do.
pub fn with_a_stop(text: Str) -> Text {
  var joined = ""
  for word in text.words() {
    is_attached = joined.is_empty() or word is "." | ","
    joined.add(if is_attached { word } else { " {word}" })
  }

  tidy = without_second_stops(joined)
  words = unicode.split_suffix_where(tidy, sentence_ends.is_between_sentences).0
  if words.bytes.last() is some('.' | '!' | '?') { tidy } else { "{tidy}." }
}

// Drops each full stop that directly follows "?" or "!". The point in "?.5 cm" isn't one.
fn without_second_stops(text: Str) -> Text {
  var kept = "", is_stopped = false
  for index, part in text.split('.').list() {
    is_decimal = part.size > 0 and part[0].is_digit()
    if index > 0 and (is_decimal or not is_stopped) { kept.push('.') }
    kept.add(part)
    if part.bytes.last() is some(last) { is_stopped = last is '!' | '?' }
  }

  kept
}

expect as_sentence(" no  effusion ") == "No effusion." and as_sentence("été .") == "Été."
expect as_sentence("a .5 cm cyst") == "A .5 cm cyst."
expect as_sentence("gas?... or not!. Wait...") == "Gas? or not! Wait..."
