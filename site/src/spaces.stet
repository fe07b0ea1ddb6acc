// Every kind of space counts as an ordinary one, in wording, names and descriptions.
import unicode

// Makes every kind of space an ordinary one, and every kind of line break a line feed.
pub fn with_plain_spaces(text: Str) -> Text {
  claim never panics
  claim terminates
  claim result.size <= text.size

  // Most text is printable ASCII, and going through it by letters is slow.
  if text.bytes.all(byte => byte is ' '..='~') { return text }

  var plain = ""
  for letter in text.chars {
    invariant plain.size + _rest.size <= text.size

    plain.push_char(match letter {
      '\n'..='\r' | '\u{85}' | '\u{2028}' | '\u{2029}' => '\n'
      '\u{200b}' | '\u{feff}' => ' '
      else => if letter.is_space() { ' ' } else { letter }
    })
  }

  plain
}

// Returns a name or a description with plain spaces inside it, and none round it. The proofs about
// findings need to know that it always returns.
pub fn trimmed(text: Str) -> Text {
  claim never panics
  claim terminates
  claim result.size <= text.size

  unicode.trim(with_plain_spaces(text))
}
