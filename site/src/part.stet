// One region or structure, with the names and the sentences that the radiologist wrote for it.
import json { Json }
import ./grammar
import ./spaces
import ./whole_words

// The sentences that a part can have.
pub type Slot = normal | normal_one_side | remaining | otherwise | abnormal | unseen

pub data Part {
  // The name as it reads in the middle of a sentence, without a side.
  name: Text,
  // The name for both sides together. It's guessed if this is blank.
  plural: Text = "",
  // The name is a plural already, as "bile ducts" is.
  is_plural: Bool = false,
  // There's a right and a left of this part, and so of everything in it.
  is_paired: Bool = false,
  // The part says its own normal or "otherwise" sentence, even where a region's list or "otherwise"
  // sentence could take it over.
  stands_alone: Bool = false,
  // The sentences that cover this part go in the report's opening paragraph.
  opens_report: Bool = false,
  wording: Map<Slot, Text> = Map(),
}

pub Part is Json

// Makes a part for each name in a list such as "Liver, bile ducts".
pub fn from_names(names: Str) -> List<Part> {
  spaces.with_plain_spaces(names)
    .split(',')
    .list()
    .filter(name => not name.is_blank())
    .map(typed => {
      name = grammar.mid_sentence(typed.trim())
      Part { name, is_plural: grammar.looks_plural(name) }
    })
}

// Returns what was written for the slot, which is empty if nothing was.
pub fn Part.written(self, slot: Slot) -> Text { @wording.get(slot) else "" }

pub fn Part.singular_name(self) -> Text {
  if @name.is_blank() { "unnamed part" } else { spaces.trimmed(@name) }
}

pub fn Part.guessed_plural(self) -> Text {
  if @is_plural { @singular_name() } else { grammar.plural_of(@singular_name()) }
}

pub fn Part.plural_name(self) -> Text {
  if @plural.is_blank() { @guessed_plural() } else { spaces.trimmed(@plural) }
}

// Returns the name for both sides together, unless one side is called that too, as with "ribs".
pub fn Part.pair_name(self) -> Text? {
  plural = @plural_name()
  if whole_words.key(plural) == whole_words.key(@singular_name()) { none } else { plural }
}

pub fn Part.title(self) -> Text { grammar.capitalized(@singular_name()) }
