// What she writes in one field, with placeholders in braces:
//
//     The {name} {is|are} normal.
//
// This file reads it into pieces, and splits it where it holds several sentences.
import unicode
import ./grammar
import ./punctuation
import ./sentence_ends
import ./spaces
import ./whole_words

part sentence_checks, sentence_filling

pub type Placeholder = name | side | parts | finding

// `choice` has the words for a singular subject, and then those for a plural one.
type Piece = words(Text) | placeholder(Placeholder) | choice(Text, Text)

pub type Sentence { pieces: List<Piece> }

pub type Unreadable = unmatched_brace | unknown_placeholder(Text)

pub fn parse(text: Str) -> Sentence {
  plain = spaces.with_plain_spaces(text)
  var pieces = List<Piece>(), rest = plain[..]
  loop {
    (words, opened) = rest.cut('{')
    if words.has('}') { fail Unreadable.unmatched_brace }
    pieces.push(:words(words))

    inside = opened else return Sentence { pieces }
    (content, some(after)) = inside.cut('}') else fail Unreadable.unmatched_brace
    pieces.push(parse_braces(content))
    rest = after
  }
}

fn parse_braces(content: Str) -> Piece {
  if content.has('{') { fail Unreadable.unmatched_brace }
  if content.cut('|') is (one, some(many)) and not many.has('|') { return :choice(one, many) }

  word = content.trim().lower_ascii()
  :placeholder(Placeholder.from_name(word) else fail Unreadable.unknown_placeholder(content))
}

pub fn Sentence.has(self, placeholder: Placeholder) -> Bool {
  @pieces.has(:placeholder(placeholder))
}

// This stands in for what's in braces, so that a name isn't found across it.
const hole = `{}`

// Returns her own words, as they read for a singular or a plural subject.
pub fn Sentence.own_words(self, is_plural: Bool) -> Text {
  @joined(Filling { subject: hole, is_plural, side: hole, finding: hole })
}

// Returns each of its sentences, as they read for a singular or a plural subject. Only her own
// words decide where they end, and not a name or a description that's put in.
fn Sentence.split(self, is_plural: Bool) -> List<Sentence> {
  texts = @pieces.map(piece => piece.own_words(is_plural))
  sizes = sentence_ends.sentences(texts.join("")).map(it => it.size)
  if sizes.size == 1 { return [self] }

  var found = List<Sentence>(), pieces = List<Piece>(), room = sizes[0]
  for index, piece in @pieces {
    var rest = texts[index][..]
    while rest.size > room {
      found.push(Sentence { pieces: pieces + [piece.cut_to(rest[..room])] })
      pieces.clear()
      rest = rest[room..]
      room = sizes[found.size]
    }

    pieces.push(piece.cut_to(rest))
    room -= rest.size
  }

  found + [Sentence { pieces }]
}

fn Piece.own_words(self, is_plural: Bool) -> Text {
  match self {
    :words(words) => words
    :choice(one, many) => if is_plural { many } else { one }
    :placeholder(_) => hole
  }
}

// Returns the piece with just some of its words. No sentence ends at a placeholder, so that's
// whole.
fn Piece.cut_to(self, words: Str) -> Piece {
  match self {
    :words(_) => :words(words)
    :choice(_, _) => :choice(words, words)
    :placeholder(_) => self
  }
}

// Drops the "-sided" that directly follows any {side}, since only "right" or "left" can take it.
fn Sentence.without_sided(self) -> Sentence {
  if not @has(:side) { return self }

  var pieces = List<Piece>(), follows_side = false
  for piece in @pieces {
    if piece is :words("") { continue }

    pieces.push(match piece {
      :words(words) if follows_side => :words(strip_sided(words))
      :choice(one, many) if follows_side => :choice(strip_sided(one), strip_sided(many))
      else => piece
    })

    follows_side = piece is :placeholder(:side)
  }

  Sentence { pieces }
}

const sided = "-sided"

// Takes "-sided" off the start, unless it's the start of a longer word.
fn strip_sided(words: Str) -> Str {
  rest = words.lower_ascii().strip_prefix(sided) else return words
  if rest.size > 0 and rest[0] is 'a'..='z' { words } else { words[sided.size..] }
}
