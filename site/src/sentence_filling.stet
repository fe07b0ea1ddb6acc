// Fills in a sentence's placeholders, to give the text that the report shows.
part of sentence

// What the placeholders stand for. `subject` fills both {name} and {parts}.
pub data Filling { subject: Text, is_plural: Bool, side: Text = "", finding: Text = "" }

pub fn Sentence.fill(self, filling: Filling) -> Text {
  var text = ""
  for one in @split(filling.is_plural) {
    filled = one.joined(filling)
    (indent, words) = unicode.split_prefix_where(filled, letter => letter.is_space())
    text.add(indent)
    if words.is_empty() { continue }

    // She can type a capital for her own words, but not for a placeholder.
    needs_capital = one.begins_in_braces(filling.is_plural)
    begun: Text = if needs_capital { grammar.capitalized(words) } else { words }
    text.add(punctuation.with_a_stop(begun))
  }

  punctuation.finished(text)
}

fn Sentence.begins_in_braces(self, is_plural: Bool) -> Bool {
  for piece in @pieces {
    words = piece.own_words(is_plural)
    match piece {
      :words(_) => if not words.is_blank() { return false }

      // A choice that ends one sentence can leave its spaces to the next.
      :choice(_, _) => if words.is_empty() or not words.is_blank() { return true }
      :placeholder(_) => return true
    }
  }

  false
}

fn Sentence.joined(self, filling: Filling) -> Text {
  // "Right-sided" is English, but "bilateral-sided" isn't.
  said = if filling.side is "right" | "left" { self } else { @without_sided() }
  var text = ""
  for piece in said.pieces {
    text.add(match piece {
      :words(words) => words
      :choice(one, many) => if filling.is_plural { many } else { one }
      :placeholder(:name | :parts) => filling.subject
      :placeholder(:side) => filling.side
      :placeholder(:finding) => filling.finding
    })
  }

  text
}
