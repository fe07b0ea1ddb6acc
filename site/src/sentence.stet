// A sentence as it's written in a template, with placeholders in braces:
//
//     The {name} {is|are} normal.
import unicode
import ./grammar
import ./punctuation
import ./sentence_ends
import ./spaces
import ./whole_words

pub type Placeholder = name | side | parts | finding

// `choice` has the words for a singular subject, and then those for a plural one.
type Piece = words(Text) | placeholder(Placeholder) | choice(Text, Text)

pub type Sentence { pieces: List<Piece> }

pub type Unreadable = unmatched_brace | unknown_placeholder(Text)

pub fn parse(text: Str) -> Sentence {
  plain = spaces.with_plain_spaces(text)
  var pieces = List<Piece>(), rest = plain[..]
  loop {
    (words, opened) = rest.cut('{')
    if words.has('}') { fail Unreadable.unmatched_brace }
    pieces.push(:words(words))

    inside = opened else return Sentence { pieces }
    (content, some(after)) = inside.cut('}') else fail Unreadable.unmatched_brace
    pieces.push(parse_braces(content))
    rest = after
  }
}

fn parse_braces(content: Str) -> Piece {
  if content.has('{') { fail Unreadable.unmatched_brace }
  if content.cut('|') is (one, some(many)) and not many.has('|') { return :choice(one, many) }

  word = content.trim().lower_ascii()
  :placeholder(Placeholder.from_name(word) else fail Unreadable.unknown_placeholder(content))
}

pub fn Sentence.has(self, placeholder: Placeholder) -> Bool {
  @pieces.has(:placeholder(placeholder))
}

const two_sided_words = ["both", "bilateral", "bilaterally", "either", "neither"]

// "No hydronephrosis" would speak for both kidneys, so a sentence about one has to say which.
// `is_plural` is true of a name such as "ribs", and any part may be one of several in a list.
pub fn Sentence.can_be_one_sided(self, is_plural: Bool = false) -> Bool {
  (@has(:name) or @has(:side) or @has(:parts))
    and not @insists_on_two_sides(is_plural)
    and not (@has(:parts) and @insists_on_two_sides(true))
}

// Whether it has a word such as "both" for a singular subject or for a plural one.
pub fn Sentence.has_word_for_both(self) -> Bool {
  @insists_on_two_sides(false) or @insists_on_two_sides(true)
}

fn Sentence.insists_on_two_sides(self, is_plural: Bool) -> Bool {
  whole_words.has_ascii_word(@own_words(is_plural), two_sided_words)
}

// Whether it only reads properly with "right" or "left" for a {side}, as "on the {side}" does.
// `is_plural` is true if the subject is.
pub fn Sentence.has_side_after_the(self, is_plural: Bool) -> Bool {
  for at, piece in @pieces {
    if piece is not :placeholder(:side) { continue }

    before = @pieces[..at].map(it => it.own_words(is_plural)).join("")
    word = whole_words.last_word(before.trim())
    if word.equals_no_case_ascii("the") and not allows_for_both(@pieces[at + 1..]) { return true }
  }

  false
}

// Whether what follows a {side} begins with "-sided" or a choice, which shows that she has written
// it for both sides too.
fn allows_for_both(pieces: [Piece]) -> Bool {
  [:words(words), ..] = pieces else return false
  without_sided(words) != words or (words.is_blank() and pieces.get(1) is some(:choice(_, _)))
}

// Whether any {name} is followed by a word such as "is" or "shows", which a list can't be given.
// The page can't know her grammar, so that's any word outside braces that ends in "s".
pub fn Sentence.has_singular_verb(self) -> Bool {
  for at, piece in @pieces {
    if piece is :placeholder(:name) and next_word(@pieces[at + 1..]).lower_ascii().ends_with("s") {
      return true
    }
  }

  false
}

// Returns the word that comes after some spaces, or nothing if any of it is in braces, as in
// "pass{es|}".
fn next_word(pieces: [Piece]) -> Text {
  [:words(text), ..] = pieces else return ""
  (spaces, rest) = unicode.split_prefix_where(text, letter => letter.is_space())
  word = whole_words.first_word(rest)
  runs_into_braces = pieces.get(1) is some(:choice(one, many))
    and [one, many].any(ending => whole_words.first_word(rest + ending) != word)
  if spaces.is_empty() or runs_into_braces { "" } else { word }
}

const pronouns = ["it", "its", "they", "their"]

// One field can hold several sentences, as in "The {name} is normal. No hydronephrosis." Each needs
// a placeholder of its own, unless it begins with a word such as "It".
pub fn Sentence.says_side_throughout(self, is_plural: Bool) -> Bool {
  is_placed_throughout(@own_words(is_plural))
    and (not @has(:parts) or is_placed_throughout(@own_words(true)))
}

fn is_placed_throughout(text: Str) -> Bool {
  sentence_ends.sentences(text).all(it => it.contains(hole) or begins_with_pronoun(it))
}

fn begins_with_pronoun(text: Str) -> Bool {
  pronouns.has(whole_words.first_spaced_word(text).lower_ascii())
}

pub const otherwise_words: List<Text> = [
  "otherwise", "other", "remaining", "remainder", "rest", "elsewhere",
]

// Whether each of its sentences has a word such as "otherwise" outside braces. One without, such as
// "No consolidation.", could deny an exception that has just been stated.
pub fn Sentence.allows_for_exceptions(self) -> Bool {
  [false, true].all(is_plural => @split(is_plural).all(it => it.says_otherwise(is_plural)))
}

fn Sentence.says_otherwise(self, is_plural: Bool) -> Bool {
  // A choice can't supply the word, but it can make a longer one of it.
  masked = Sentence {
    pieces: @pieces.map(piece => {
      if piece is :choice(one, many) {
        Piece.choice(without_otherwise(one), without_otherwise(many))
      } else {
        piece
      }
    }),
  }

  key = whole_words.key(masked.own_words(is_plural))
  otherwise_words.any(word => key.contains(" {word} "))
}

fn without_otherwise(text: Str) -> Text {
  var left = text.lower_ascii()
  for word in otherwise_words { left = left.replace(word, hole) }

  left
}

// This stands in for what's in braces, so that a name isn't found across it.
const hole = `{}`

// Whether the name is among the words outside braces.
pub fn Sentence.always_says(self, name: Str) -> Bool {
  whole_words.has_name(
    @pieces.map(piece => if piece is :words(text) { text } else { hole }).join(""),
    name,
  )
}

// Returns her own words, as they read for a singular or a plural subject.
pub fn Sentence.own_words(self, is_plural: Bool) -> Text {
  @joined(Filling { subject: hole, is_plural, side: hole, finding: hole })
}

// Returns each of its sentences, as they read for a singular or a plural subject. Only her own
// words decide where they end, and not a name or a description that's put in.
fn Sentence.split(self, is_plural: Bool) -> List<Sentence> {
  texts = @pieces.map(piece => piece.own_words(is_plural))
  sizes = sentence_ends.sentences(texts.join("")).map(it => it.size)
  var found = List<Sentence>(), pieces = List<Piece>(), room = sizes[0]
  for index, piece in @pieces {
    var rest = texts[index][..]
    while rest.size > room {
      found.push(Sentence { pieces: pieces + [piece.cut_to(rest[..room])] })
      pieces.clear()
      rest = rest[room..]
      room = sizes[found.size]
    }

    pieces.push(piece.cut_to(rest))
    room -= rest.size
  }

  found + [Sentence { pieces }]
}

fn Piece.own_words(self, is_plural: Bool) -> Text {
  match self {
    :words(words) => words
    :choice(one, many) => if is_plural { many } else { one }
    :placeholder(_) => hole
  }
}

// Returns the piece with just some of its words. No sentence ends at a placeholder, so that's
// whole.
fn Piece.cut_to(self, words: Str) -> Piece {
  match self {
    :words(_) => :words(words)
    :choice(_, _) => :choice(words, words)
    :placeholder(_) => self
  }
}

// What the placeholders stand for. `subject` fills both {name} and {parts}.
pub data Filling { subject: Text, is_plural: Bool, side: Text = "", finding: Text = "" }

pub fn Sentence.fill(self, filling: Filling) -> Text {
  var text = ""
  for one in @split(filling.is_plural) {
    filled = one.joined(filling)
    (spaces, words) = unicode.split_prefix_where(filled, letter => letter.is_space())
    text.add(spaces)
    if words.is_empty() { continue }

    // She can type a capital for her own words, but not for a placeholder.
    text.add(
      punctuation.with_a_stop(
        if one.begins_in_braces() { grammar.capitalized(words) } else { words }
      )
    )
  }

  punctuation.as_sentence(text)
}

fn Sentence.begins_in_braces(self) -> Bool {
  for piece in @pieces {
    match piece {
      :words(words) => if not words.is_blank() { return false }

      // A choice that ends one sentence can leave its spaces to the next.
      :choice(words, _) => if words.is_empty() or not words.is_blank() { return true }
      :placeholder(_) => return true
    }
  }

  false
}

fn Sentence.joined(self, filling: Filling) -> Text {
  var text = "", drops_sided = false
  for piece in @pieces {
    if piece is :words("") { continue }

    filled = match piece {
      :words(_) | :choice(_, _) => piece.own_words(filling.is_plural)
      :placeholder(:name) | :placeholder(:parts) => filling.subject
      :placeholder(:side) => filling.side
      :placeholder(:finding) => filling.finding
    }

    text.add(
      if drops_sided and piece is not :placeholder(_) { without_sided(filled) } else { filled }
    )

    // "Right-sided" is English, but "bilateral-sided" isn't.
    drops_sided = piece is :placeholder(:side) and filling.side is not "right" | "left"
  }

  text
}

const sided = "-sided"

// Takes "-sided" off the start, unless it's the start of a longer word.
fn without_sided(words: Str) -> Str {
  rest = words.lower_ascii().strip_prefix(sided) else return words
  if rest.size > 0 and rest[0] is 'a'..='z' { words } else { words[sided.size..] }
}
