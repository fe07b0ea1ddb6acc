// The English that names need: plurals, lists and capitals.
import unicode

// The first ending that a word has decides its plural, so the Latin and Greek ones come first.
const plural_endings: List<(Str, Str)> = [
  ("cortex", "cortices"), ("apex", "apices"), ("fornix", "fornices"), ("calyx", "calyces"),
  ("phalanx", "phalanges"), ("thorax", "thoraces"), ("foramen", "foramina"),
  ("ganglion", "ganglia"), ("iris", "irides"), ("foot", "feet"), ("tooth", "teeth"),
  ("calf", "calves"), ("sinus", "sinuses"), ("plexus", "plexuses"), ("meatus", "meatuses"),
  ("adnexa", "adnexa"), ("ss", "sses"), ("is", "es"), ("us", "i"), ("um", "a"), ("a", "ae"),
  ("ay", "ays"), ("ey", "eys"), ("y", "ies"), ("lens", "lenses"), ("ch", "ches"), ("x", "xes"),
]

// Guesses the plural of a name. In one such as "head of the femur", the first noun changes.
pub fn plural_of(name: Str) -> Text {
  if name.cut_text(" of ") is (head, some(rest)) { return "{plural_of(head)} of {rest}" }

  for (singular, plural) in plural_endings {
    if name.strip_suffix(singular) is some(stem) { return "{stem}{plural}" }
  }

  "{name}s"
}

const singular_endings = ["ss", "us", "is", "pancreas", "atlas", "lens", "pons", "ceps", "psoas"]

pub fn looks_plural(name: Str) -> Bool {
  head = name.cut_text(" of ").0
  head.contains(" and ")
    or (head.ends_with("s") and not singular_endings.any(it => head.ends_with(it)))
}

// Drops the capital from "Liver", but not from an abbreviation such as "IVC" or "L5".
pub fn mid_sentence(name: Str) -> Text {
  is_capitalized = name.size > 1 and name[0] is 'A'..='Z' and name[1] is 'a'..='z'
  if is_capitalized { name[..1].lower_ascii() + name[1..] } else { name }
}

// Joins names as in "liver, spleen and pancreas".
pub fn listed(names: [Text]) -> Text {
  last = names.last() else return ""
  if names.size == 1 { last } else { "{names[..names.size - 1].join(", ")} and {last}" }
}

pub fn capitalized(text: Str) -> Text {
  var result = ""
  for letter in text.chars {
    result.push_char(if result.is_empty() { unicode.title_char(letter) } else { letter })
  }

  result
}

test "Latin, Greek and English names get their plurals" {
  names = "kidney,ovary,hilum,renal pelvis,renal cortex,main bronchus,maxillary sinus,axilla,lens"
  expect names.split(',').list().map(name => plural_of(name)).join(",")
    == "kidneys,ovaries,hila,renal pelves,renal cortices,main bronchi,maxillary sinuses,axillae,lenses"
  expect plural_of("apex of the lung") == "apices of the lung"
}

expect listed([]) == "" and listed(["a"]) == "a" and listed(["a", "b"]) == "a and b"
expect listed(["a", "b", "c"]) == "a, b and c"
expect ["ribs", "lungs and pleura", "heads of the pancreas"].all(name => looks_plural(name))
expect not ["pancreas", "uterus", "pelvis", "circle of Willis"].any(name => looks_plural(name))
expect ["Liver", "IVC", "L5", "É"].map(name => mid_sentence(name)) == ["liver", "IVC", "L5", "É"]
