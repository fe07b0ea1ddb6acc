// The English that a report needs: plurals, lists and whole sentences.
import unicode

// The first ending that a word has decides its plural, so the Latin and Greek ones come first.
const plural_endings: List<(Str, Str)> = [
  ("cortex", "cortices"), ("apex", "apices"), ("fornix", "fornices"), ("calyx", "calyces"),
  ("phalanx", "phalanges"), ("thorax", "thoraces"), ("foramen", "foramina"),
  ("ganglion", "ganglia"), ("iris", "irides"), ("foot", "feet"), ("tooth", "teeth"),
  ("calf", "calves"), ("sinus", "sinuses"), ("plexus", "plexuses"), ("meatus", "meatuses"),
  ("adnexa", "adnexa"), ("ss", "sses"), ("is", "es"), ("us", "i"), ("um", "a"), ("a", "ae"),
  ("ay", "ays"), ("ey", "eys"), ("y", "ies"), ("lens", "lenses"), ("ch", "ches"), ("x", "xes"),
]

// Guesses the plural of a name. In one such as "head of the femur", the first noun changes.
pub fn plural_of(name: Str) -> Text {
  if name.cut_text(" of ") is (head, some(rest)) { return "{plural_of(head)} of {rest}" }

  for (singular, plural) in plural_endings {
    if name.strip_suffix(singular) is some(stem) { return "{stem}{plural}" }
  }

  "{name}s"
}

const singular_endings = ["ss", "us", "is", "pancreas", "atlas", "lens", "pons", "ceps", "psoas"]

pub fn looks_plural(name: Str) -> Bool {
  head = name.cut_text(" of ").0
  head.contains(" and ")
    or (head.ends_with("s") and not singular_endings.any(it => head.ends_with(it)))
}

// Drops the capital from "Liver", but not from an abbreviation such as "IVC" or "L5".
pub fn mid_sentence(name: Str) -> Text {
  is_capitalized = name.size > 1 and name[0] is 'A'..='Z' and name[1] is 'a'..='z'
  if is_capitalized { name[..1].lower_ascii() + name[1..] } else { name }
}

// Joins names as in "liver, spleen and pancreas".
pub fn listed(names: [Text]) -> Text {
  last = names.last() else return ""
  if names.size == 1 { last } else { "{names[..names.size - 1].join(", ")} and {last}" }
}

pub fn capitalized(text: Str) -> Text {
  var result = ""
  for letter in text.chars {
    result.push_char(if result.is_empty() { unicode.title_char(letter) } else { letter })
  }

  result
}

// Makes every kind of space an ordinary one, and every kind of line break a line feed.
pub fn with_plain_spaces(text: Str) -> Text {
  claim never panics
  claim terminates
  claim result.size <= text.size

  // Most text is printable ASCII, and going through it by letters is slow.
  if text.bytes.all(byte => byte is ' '..='~') { return text }

  var plain = ""
  for letter in text.chars {
    invariant plain.size + _rest.size <= text.size

    plain.push_char(match letter {
      '\n'..='\r' | '\u{85}' | '\u{2028}' | '\u{2029}' => '\n'
      '\u{200b}' | '\u{feff}' => ' '
      else => if letter.is_space() { ' ' } else { letter }
    })
  }

  plain
}

// Returns a name or a description with plain spaces inside it, and none round it. The proofs about
// findings need to know that it always returns.
pub fn trimmed(text: Str) -> Text {
  claim never panics
  claim terminates
  claim result.size <= text.size

  unicode.trim(with_plain_spaces(text))
}

// Tidies the spaces, and adds the capital and the full stop if they were left out.
pub fn as_sentence(text: Str) -> Text { capitalized(with_a_stop(text)) }

// Tidies the spaces and the stops. One that's inside closing brackets or quotation marks will do.
pub fn with_a_stop(text: Str) -> Text {
  var joined = ""
  for word in text.words() {
    is_attached = joined.is_empty() or word is "." | ","
    joined.add(if is_attached { word } else { " {word}" })
  }

  tidy = without_second_stops(joined)
  words = unicode.split_suffix_where(tidy, is_between_sentences).0
  if words.bytes.last() is some('.' | '!' | '?') { tidy } else { "{tidy}." }
}

// Drops each full stop that directly follows "?" or "!". The point in "?.5 cm" isn't one.
fn without_second_stops(text: Str) -> Text {
  var kept = "", is_stopped = false
  for index, part in text.split('.').list() {
    is_decimal = part.size > 0 and part[0].is_digit()
    if index > 0 and (is_decimal or not is_stopped) { kept.push('.') }
    kept.add(part)
    if part.bytes.last() is some(last) { is_stopped = last is '!' | '?' }
  }

  kept
}

// These lead on to something, which may well have a capital, as in "cf. CT".
const leading_abbreviations = ["e.g.", "i.e.", "cf.", "incl.", "vs."]

// These can be a sentence's last word, so they end it if a capital follows.
const other_abbreviations = ["approx.", "max."]

// Splits text that has plain spaces into sentences, and leaves nothing out. The space between two
// goes with the second.
pub fn sentences(text: Str) -> List<Str> {
  var found = List<Str>(), start = 0, gap_start = 0
  for (at, letter) in unicode.char_indices(text) {
    if is_between_sentences(letter) { continue }

    gap = text[gap_start..at]
    if gap_start > 0 and ends_a_sentence(text, gap_start, gap, letter) {
      end = gap_start + closing_part(gap).size
      found.push(text[start..end])
      start = end
    }

    gap_start = at + letter.utf8_size()
  }

  found.push(text[start..])
  found
}

// A space, a closing bracket or a closing quotation mark.
fn is_between_sentences(letter: Char) -> Bool {
  letter is ' ' | '\n' | '"' | '\''
    or unicode.category(letter) is :close_punctuation | :final_punctuation
}

// Returns what comes before the last spaces. A straight quotation mark after those opens something.
fn closing_part(gap: Str) -> Str {
  spaced = unicode.split_suffix_where(gap, letter => not letter.is_space()).0
  if spaced.is_empty() { gap } else { unicode.split_suffix_where(spaced, it => it.is_space()).0 }
}

// `gap` is the run of such characters that begins at `at`, and `next` is what follows it.
fn ends_a_sentence(text: Str, at: Size, gap: Str, next: Char) -> Bool {
  if gap.has('\n') and unicode.is_upper(next) { return true }
  if text[at - 1] is not '.' | '!' | '?' { return false }
  if unicode.is_upper(next) and not is_in_leading_abbreviation(text, at - 1) { return true }

  word = unicode.split_suffix_where(text[..at], it => not it.is_space()).1
  bare = word.lower_ascii().replace("(", "")
  text[at] is ' ' | '\n'
    and not leading_abbreviations.has(bare)
    and not other_abbreviations.has(bare)
}

// The stop may be its last, or the one in the middle of "E.G."
fn is_in_leading_abbreviation(text: Str, stop: Size) -> Bool {
  for abbreviation in leading_abbreviations {
    for from in max(stop + 1 - abbreviation.size, 0)..stop {
      letters = text.bytes[from..min(from + abbreviation.size, text.size)]
      if letters.equals_no_case_ascii(abbreviation) and last_word(text[..from]).is_empty() {
        return true
      }
    }
  }

  false
}

// Returns the letters and digits that the text ends with, if any.
pub fn last_word(text: Str) -> Str { unicode.split_suffix_where(text, unicode.is_word_char).1 }

// Returns the word that the text begins with, which may be empty. One such as "re-enters" or
// "isn't" is kept whole.
pub fn first_word(text: Str) -> Text {
  var word = "", joint = ""
  for letter in text.chars {
    if unicode.is_word_char(letter) {
      word.add("{joint}{letter}")
      joint = ""
    } else if letter is '-' | '\'' | '’' and joint.is_empty() and not word.is_empty() {
      joint.push_char(letter)
    } else {
      break
    }
  }

  word
}

// Returns what's compared to tell whether two texts read alike, whatever their capitals and their
// spacing. It has a space on each side of every word and every punctuation mark.
pub fn key(text: Str) -> Text {
  var spaced = ""
  for letter in unicode.name_key(text).chars {
    if unicode.is_word_char(letter) { spaced.push_char(letter) } else { spaced.add(" {letter} ") }
  }

  " {unicode.words(spaced).join(" ")} "
}

// Whether the name is in the text as whole words.
pub fn has_name(text: Str, name: Str) -> Bool { key(text).contains(key(name)) }

// Whether the name is in the text anywhere but inside one of the longer names. All of them are
// keys.
pub fn has_key_outside(text: Str, name: Str, longer: [Text]) -> Bool {
  hidden = longer.filter(other => text.contains(other)).flat_map(other => spans(text, other))
  spans(text, name)
    .any(((from, to)) => not hidden.any(((start, end)) => start <= from and to <= end))
}

// Returns where the name starts and ends, each time that it's in the text.
fn spans(text: [u8], name: [u8]) -> List<(Int, Int)> {
  var found = List<(Int, Int)>(), from = 0
  while from < text.size and text[from..].find_bytes(name) is some(offset) {
    found.push((from + offset, from + offset + name.size))
    from += offset + 1
  }

  found
}

test "anatomical plurals" {
  names = "kidney,ovary,hilum,renal pelvis,renal cortex,main bronchus,maxillary sinus,axilla,lens"
  expect names.split(',').list().map(name => plural_of(name)).join(",")
    == "kidneys,ovaries,hila,renal pelves,renal cortices,main bronchi,maxillary sinuses,axillae,lenses"
  expect plural_of("apex of the lung") == "apices of the lung"
}

expect listed([]) == "" and listed(["a"]) == "a" and listed(["a", "b"]) == "a and b"
expect listed(["a", "b", "c"]) == "a, b and c"
expect as_sentence(" no  effusion ") == "No effusion." and as_sentence("été .") == "Été."
expect ["ribs", "lungs and pleura", "heads of the pancreas"].all(name => looks_plural(name))
expect not ["pancreas", "uterus", "pelvis", "circle of Willis"].any(name => looks_plural(name))
expect ["Liver", "IVC", "L5", "É"].map(name => mid_sentence(name)) == ["liver", "IVC", "L5", "É"]
expect as_sentence("a .5 cm cyst") == "A .5 cm cyst."
expect as_sentence("gas?... or not!. Wait...") == "Gas? or not! Wait..."

expect sentences("Intact (e.g. no tear).\nA 1.5 cm climax. Why?")
  == ["Intact (e.g. no tear).", "\nA 1.5 cm climax.", " Why?"]

expect sentences("Clear (or not. ) No cyst.No gas") == ["Clear (or not. )", " No cyst.", "No gas"]

expect key(" Épiploic\u{a0} FAT ") == key("épiploic fat") and key("L4-5") != key("L3-4")

test has_name {
  "In the Medial  Meniscus.", "medial meniscus" => true
  "The ovaries' size", "ovaries"                => true
  "The forearms", "arms"                        => false
  "The armsling", "arms"                        => false
  "At T12", "T1"                                => false
  "At the L3-4 level", "L4-5 level"             => false
  "Not medial. Meniscus", "medial meniscus"     => false
}

test "a name doesn't count inside a longer one" {
  (text, name, longer, is_found) = each(
    ("The small bowel", "bowel", "large bowel", true),
    ("The Small  bowel", "bowel", "small bowel", false),
    ("Small bowel small bowel", "bowel", "small bowel", false),
    ("The small bowel and the bowel", "bowel", "small bowel", true),
    ("À l'L4-5", "L4", "L4-5", false),
  )
  expect has_key_outside(key(text), key(name), [key(longer)]) == is_found
}
