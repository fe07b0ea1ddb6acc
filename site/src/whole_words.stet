// Finds whole words in her text. The rules disagree on where a word ends, so each of these would
// change which wording is used if another took its place:
//
// - `key` is for names and for words such as "otherwise". It keeps digits and accents, since "T1"
//   isn't in "T12", and it splits at a hyphen.
// - `has_ascii_word` is for words such as "both". It splits at anything but a to z, so it finds
//   "both" in "both2" too, which errs toward keeping wording from one side.
// - `first_word` is for the verb after a name. It runs on through a hyphen or an apostrophe, since
//   "re-enters" ends in "s" and "isn't" doesn't.
// - `last_word` is for "the" before {side}, and for abbreviations. It splits as `key` does, but
//   leaves the letters as they are.
// - `first_spaced_word` is for words such as "It". It ends only at a space, so "It's" isn't one.
import unicode

// Returns the letters and digits that the text ends with, if any.
pub fn last_word(text: Str) -> Str { unicode.split_suffix_where(text, unicode.is_word_char).1 }

// Returns the word that the text begins with, which may be empty. One such as "re-enters" or
// "isn't" is kept whole.
pub fn first_word(text: Str) -> Text {
  var word = "", joint = ""
  for letter in text.chars {
    if unicode.is_word_char(letter) {
      word.add("{joint}{letter}")
      joint = ""
    } else if letter is '-' | '\'' | '’' and joint.is_empty() and not word.is_empty() {
      joint.push_char(letter)
    } else {
      break
    }
  }

  word
}

pub fn first_spaced_word(text: Str) -> Text { text.words().list().first() else "" }

// Whether any of the words, which are in small letters, is in the text with no letter from a to z
// beside it.
pub fn has_ascii_word(text: Str, words: [Str]) -> Bool {
  // Splitting text into words is slow, and little has even the letters of one of these.
  lower = text.lower_ascii()
  words.any(word => lower.contains(word) and ascii_words(lower).has(word))
}

fn ascii_words(text: Str) -> List<Text> {
  var spaced = ""
  for letter in text.chars {
    spaced.push_char(if letter is 'a'..='z' { letter } else { ' ' })
  }

  spaced.words().list().map(word => Text(word))
}

// Returns what's compared to tell whether two texts read alike, whatever their capitals and their
// spacing. It has a space on each side of every word and every punctuation mark.
pub fn key(text: Str) -> Text {
  var spaced = ""
  for letter in unicode.name_key(text).chars {
    if unicode.is_word_char(letter) { spaced.push_char(letter) } else { spaced.add(" {letter} ") }
  }

  " {unicode.words(spaced).join(" ")} "
}

// Whether the name is in the text as whole words.
pub fn has_name(text: Str, name: Str) -> Bool { key(text).contains(key(name)) }

// Whether the name is in the text anywhere but inside one of the longer names. All of them are
// keys.
pub fn has_key_outside(text: Str, name: Str, longer: [Text]) -> Bool {
  hidden = longer.filter(other => text.contains(other)).flat_map(other => spans(text, other))
  spans(text, name)
    .any(((from, to)) => not hidden.any(((start, end)) => start <= from and to <= end))
}

// Returns where the name starts and ends, each time that it's in the text.
fn spans(text: [u8], name: [u8]) -> List<(Int, Int)> {
  var found = List<(Int, Int)>(), from = 0
  while from < text.size and text[from..].find_bytes(name) is some(offset) {
    found.push((from + offset, from + offset + name.size))
    from += offset + 1
  }

  found
}

test "each way of finding a word ends it in its own place" {
  expect has_ascii_word("Both2", ["both"]) and not has_name("Both2", "both")
  expect first_word("re-enters, as") == "re-enters" and has_name("re-enters", "enters")
  expect last_word("over-the") == "the" and first_spaced_word(" It's clear") == "It's"
}

expect key(" Épiploic\u{a0} FAT ") == key("épiploic fat") and key("L4-5") != key("L3-4")

test has_name {
  "In the Medial  Meniscus.", "medial meniscus" => true
  "The ovaries' size", "ovaries"                => true
  "The forearms", "arms"                        => false
  "The armsling", "arms"                        => false
  "At T12", "T1"                                => false
  "At the L3-4 level", "L4-5 level"             => false
  "Not medial. Meniscus", "medial meniscus"     => false
}

test "a name doesn't count inside a longer one" {
  (text, name, longer, is_found) = each(
    ("The small bowel", "bowel", "large bowel", true),
    ("The Small  bowel", "bowel", "small bowel", false),
    ("Small bowel small bowel", "bowel", "small bowel", false),
    ("The small bowel and the bowel", "bowel", "small bowel", true),
    ("À l'L4-5", "L4", "L4-5", false),
  )
  expect has_key_outside(key(text), key(name), [key(longer)]) == is_found
}
