// What her own words allow a sentence to be used for. problems.stet and matching.stet act on these.
part of sentence

const two_sided_words = ["both", "bilateral", "bilaterally", "either", "neither"]

// "No hydronephrosis" would speak for both kidneys, so a sentence about one has to say which.
// `is_plural` is true of a name such as "ribs", and any part may be one of several in a list.
pub fn Sentence.can_be_one_sided(self, is_plural: Bool = false) -> Bool {
  (@has(:name) or @has(:side) or @has(:parts))
    and not @insists_on_two_sides(is_plural)
    and not (@has(:parts) and @insists_on_two_sides(true))
}

// Whether it has a word such as "both" for a singular subject or for a plural one.
pub fn Sentence.has_word_for_both(self) -> Bool {
  @insists_on_two_sides(false) or @insists_on_two_sides(true)
}

fn Sentence.insists_on_two_sides(self, is_plural: Bool) -> Bool {
  whole_words.has_ascii_word(@own_words(is_plural), two_sided_words)
}

// Whether it only reads properly with "right" or "left" for a {side}, as "on the {side}" does.
// `is_plural` is true if the subject is.
pub fn Sentence.has_side_after_the(self, is_plural: Bool) -> Bool {
  for at, piece in @pieces {
    if piece is not :placeholder(:side) { continue }

    before = @pieces[..at].map(it => it.own_words(is_plural)).join("")
    word = whole_words.last_word(before.trim())
    if word.equals_no_case_ascii("the") and not allows_for_both(@pieces[at + 1..]) { return true }
  }

  false
}

// Whether what follows a {side} begins with "-sided" or a choice, which shows that she has written
// it for both sides too.
fn allows_for_both(pieces: [Piece]) -> Bool {
  [:words(words), ..] = pieces else return false
  strip_sided(words) != words or (words.is_blank() and pieces.get(1) is some(:choice(_, _)))
}

// Whether any {name} is followed by a word such as "is" or "shows", which a list can't be given.
// The page can't know her grammar, so that's any word outside braces that ends in "s".
pub fn Sentence.has_singular_verb(self) -> Bool {
  for at, piece in @pieces {
    if piece is :placeholder(:name) and next_word(@pieces[at + 1..]).lower_ascii().ends_with("s") {
      return true
    }
  }

  false
}

// Returns the word that comes after some spaces, or nothing if any of it is in braces, as in
// "pass{es|}".
fn next_word(pieces: [Piece]) -> Text {
  [:words(text), ..] = pieces else return ""
  (spaces, rest) = unicode.split_prefix_where(text, letter => letter.is_space())
  word = whole_words.first_word(rest)
  runs_into_braces = pieces.get(1) is some(:choice(one, many))
    and [one, many].any(ending => whole_words.first_word(rest + ending) != word)
  if spaces.is_empty() or runs_into_braces { "" } else { word }
}

const pronouns = ["it", "its", "they", "their"]

// One field can hold several sentences, as in "The {name} is normal. No hydronephrosis." Each needs
// a placeholder of its own, unless it begins with a word such as "It".
pub fn Sentence.says_side_throughout(self, is_plural: Bool) -> Bool {
  // Like `own_words`, this leaves out "-sided", which can hide an abbreviation that's next to it.
  judged = @without_sided()
  judged.each_says_side(is_plural) and (not @has(:parts) or judged.each_says_side(true))
}

fn Sentence.each_says_side(self, is_plural: Bool) -> Bool {
  @split(is_plural).all(one => {
    one.pieces.any(piece => piece is :placeholder(_))
      or pronouns.has(whole_words.first_spaced_word(one.own_words(is_plural)).lower_ascii())
  })
}

pub const otherwise_words: List<Text> = [
  "otherwise", "other", "remaining", "remainder", "rest", "elsewhere",
]

// Whether each of its sentences has a word such as "otherwise" outside braces. One without, such as
// "No consolidation.", could deny an exception that has just been stated.
pub fn Sentence.allows_for_exceptions(self) -> Bool {
  [false, true].all(is_plural => @split(is_plural).all(it => it.says_otherwise(is_plural)))
}

fn Sentence.says_otherwise(self, is_plural: Bool) -> Bool {
  // A choice can't supply the word, but it can make a longer one of it.
  masked = Sentence {
    pieces: @pieces.map(piece => {
      if piece is :choice(one, many) {
        Piece.choice(without_otherwise(one), without_otherwise(many))
      } else {
        piece
      }
    }),
  }

  key = whole_words.key(masked.own_words(is_plural))
  otherwise_words.any(word => key.contains(" {word} "))
}

fn without_otherwise(text: Str) -> Text {
  var left = text.lower_ascii()
  for word in otherwise_words { left = left.replace(word, hole) }

  left
}

// Whether the name is among the words outside braces.
pub fn Sentence.always_says(self, name: Str) -> Bool {
  whole_words.has_name(
    @pieces.map(piece => if piece is :words(text) { text } else { hole }).join(""),
    name,
  )
}
