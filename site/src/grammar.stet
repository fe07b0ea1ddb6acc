// The English that a report needs: plurals, lists and whole sentences.
import unicode

// The first ending that a word has decides its plural, so the Latin and Greek ones come first.
const plural_endings: List<(Str, Str)> = [
  ("cortex", "cortices"), ("apex", "apices"), ("fornix", "fornices"), ("calyx", "calyces"),
  ("phalanx", "phalanges"), ("thorax", "thoraces"), ("foramen", "foramina"),
  ("ganglion", "ganglia"), ("iris", "irides"), ("foot", "feet"), ("tooth", "teeth"),
  ("calf", "calves"), ("sinus", "sinuses"), ("plexus", "plexuses"), ("meatus", "meatuses"),
  ("adnexa", "adnexa"), ("ss", "sses"), ("is", "es"), ("us", "i"), ("um", "a"), ("a", "ae"),
  ("ay", "ays"), ("ey", "eys"), ("y", "ies"), ("lens", "lenses"), ("ch", "ches"), ("x", "xes"),
]

// Guesses the plural of a name. In one such as "head of the femur", the first noun changes.
pub fn plural_of(name: Str) -> Text {
  if name.cut_text(" of ") is (head, some(rest)) { return "{plural_of(head)} of {rest}" }

  for (singular, plural) in plural_endings {
    if name.strip_suffix(singular) is some(stem) { return "{stem}{plural}" }
  }

  "{name}s"
}

const singular_endings = ["ss", "us", "is", "pancreas", "atlas", "lens", "pons", "ceps", "psoas"]

pub fn looks_plural(name: Str) -> Bool {
  head = name.cut_text(" of ").0
  head.contains(" and ")
    or (head.ends_with("s") and not singular_endings.any(it => head.ends_with(it)))
}

// Drops the capital from "Liver", but not from an abbreviation such as "IVC" or "L5".
pub fn mid_sentence(name: Str) -> Text {
  is_capitalized = name.size > 1 and name[0] is 'A'..='Z' and name[1] is 'a'..='z'
  if is_capitalized { name[..1].lower_ascii() + name[1..] } else { name }
}

// Joins names as in "liver, spleen and pancreas".
pub fn listed(names: [Text]) -> Text {
  last = names.last() else return ""
  if names.size == 1 { last } else { "{names[..names.size - 1].join(", ")} and {last}" }
}

pub fn capitalized(text: Str) -> Text {
  var result = ""
  for letter in text.chars {
    result.push_char(if result.is_empty() { unicode.title_char(letter) } else { letter })
  }

  result
}

// Tidies the spaces, and adds the capital and the full stop if they were left out.
pub fn as_sentence(text: Str) -> Text {
  var joined = ""
  for word in text.words() {
    is_attached = joined.is_empty() or word is "." | ","
    joined.add(if is_attached { word } else { " {word}" })
  }

  tidy = capitalized(joined)
  if ends_in_a_stop(tidy) { tidy } else { "{tidy}." }
}

fn ends_in_a_stop(text: Str) -> Bool { [".", "!", "?"].any(stop => text.ends_with(stop)) }

const abbreviations = ["e.g.", "i.e.", "approx.", "cf.", "incl.", "max.", "vs."]

// Splits text at its stops, apart from those of common abbreviations.
pub fn sentences(text: Str) -> List<Text> {
  var found = List<Text>(), is_open = false
  for word in text.words() {
    if is_open { found[found.size - 1].add(" {word}") } else { found.push(word) }
    is_open = not ends_in_a_stop(word) or abbreviations.has(word.lower_ascii().replace("(", ""))
  }

  found
}

// Returns the word that the text begins with, which may be empty. One such as "re-enters" or
// "isn't" is kept whole.
pub fn first_word(text: Str) -> Text {
  var word = "", joint = ""
  for letter in text.chars {
    if unicode.is_word_char(letter) {
      word.add("{joint}{letter}")
      joint = ""
    } else if letter is '-' | '\'' | '’' and joint.is_empty() and not word.is_empty() {
      joint.push_char(letter)
    } else {
      break
    }
  }

  word
}

// Returns what's compared to tell whether two texts read alike, whatever their capitals and their
// spacing. It has a space on each side of every word and every punctuation mark.
pub fn key(text: Str) -> Text {
  var spaced = ""
  for letter in unicode.name_key(text).chars {
    if unicode.is_word_char(letter) { spaced.push_char(letter) } else { spaced.add(" {letter} ") }
  }

  " {unicode.words(spaced).join(" ")} "
}

// Whether the name is in the text as whole words.
pub fn has_name(text: Str, name: Str) -> Bool { key(text).contains(key(name)) }

// Whether the name is in the text anywhere but inside one of the longer names. All of them are
// keys.
pub fn has_key_outside(text: Str, name: Str, longer: [Text]) -> Bool {
  hidden = longer.filter(other => text.contains(other)).flat_map(other => spans(text, other))
  spans(text, name)
    .any(((from, to)) => not hidden.any(((start, end)) => start <= from and to <= end))
}

// Returns where the name starts and ends, each time that it's in the text.
fn spans(text: [u8], name: [u8]) -> List<(Int, Int)> {
  var found = List<(Int, Int)>(), from = 0
  while from < text.size and text[from..].find_bytes(name) is some(offset) {
    found.push((from + offset, from + offset + name.size))
    from += offset + 1
  }

  found
}

test "anatomical plurals" {
  names = "kidney,ovary,hilum,renal pelvis,renal cortex,main bronchus,maxillary sinus,axilla,lens"
  expect names.split(',').list().map(name => plural_of(name)).join(",")
    == "kidneys,ovaries,hila,renal pelves,renal cortices,main bronchi,maxillary sinuses,axillae,lenses"
  expect plural_of("apex of the lung") == "apices of the lung"
}

expect listed([]) == "" and listed(["a"]) == "a" and listed(["a", "b"]) == "a and b"
expect listed(["a", "b", "c"]) == "a, b and c"
expect as_sentence(" no  effusion ") == "No effusion." and as_sentence("été .") == "Été."
expect ["ribs", "lungs and pleura", "heads of the pancreas"].all(name => looks_plural(name))
expect not ["pancreas", "uterus", "pelvis", "circle of Willis"].any(name => looks_plural(name))
expect ["Liver", "IVC", "L5", "É"].map(name => mid_sentence(name)) == ["liver", "IVC", "L5", "É"]
expect as_sentence("a .5 cm cyst") == "A .5 cm cyst."

expect sentences("Intact (e.g. no tear).\nA 1.5 cm climax. Why?")
  == ["Intact (e.g. no tear).", "A 1.5 cm climax.", "Why?"]

expect key(" Épiploic\u{a0} FAT ") == key("épiploic fat") and key("L4-5") != key("L3-4")

test has_name {
  "In the Medial  Meniscus.", "medial meniscus" => true
  "The ovaries' size", "ovaries"                => true
  "The forearms", "arms"                        => false
  "The armsling", "arms"                        => false
  "At T12", "T1"                                => false
  "At the L3-4 level", "L4-5 level"             => false
  "Not medial. Meniscus", "medial meniscus"     => false
}

test "a name doesn't count inside a longer one" {
  (text, name, longer, is_found) = each(
    ("The small bowel", "bowel", "large bowel", true),
    ("The Small  bowel", "bowel", "small bowel", false),
    ("Small bowel small bowel", "bowel", "small bowel", false),
    ("The small bowel and the bowel", "bowel", "small bowel", true),
    ("À l'L4-5", "L4", "L4-5", false),
  )
  expect has_key_outside(key(text), key(name), [key(longer)]) == is_found
}
