// Names parts for a reader, who can't see the outline. A name that another part also goes by is
// followed by its region, as in "body of the left medial meniscus".
import ./findings { Sides }
import ./grammar
import ./outline { Outline }
import ./subject { Subject, on_any_sides }
import ./whole_words

// Making one of these takes a pass over the outline, so keep it for as many names as you can.
pub type Names {
  pub readonly outline: Outline,
  // The parts that go by each name, under the name's key.
  owners: Map<Text, List<Size>>,
  // The regions that directly hold a part whose name is shared.
  holds_shared: Set<Size>,
}

// A part with sides goes by several names, so "lobe" can be confused with "lobes" or "left lobe".
pub fn short_names(outline: Outline, at: Size) -> List<Text> {
  var names: List<Text> = [outline.part(at).singular_name()]
  for subject in on_any_sides(outline, at) { names.push_unique(subject.name(outline)) }

  names
}

pub fn Names.new(outline: Outline) -> Names {
  claim identical(result.outline, outline)

  var owners = Map<Text, List<Size>>()
  for at in 0..outline.size() {
    for name in short_names(outline, at) {
      owners.get_or_insert(whole_words.key(name), []).push_unique(at)
    }
  }

  var holds_shared = Set<Size>()
  for _, parts in owners {
    if parts.size == 1 { continue }
    for region in parts.filter_map(at => outline.parent(at)) { holds_shared.add(region) }
  }

  Names { outline, owners, holds_shared }
}

fn Names.has_several_owners(self, name: Str) -> Bool {
  @owners.get(whole_words.key(name)) is some(parts) and parts.size > 1
}

// Names one subject, or a list of them from the same region.
pub fn Names.of(self, subjects: [Subject]) -> Text { @in_sentence(subjects, "", none) }

// Names a part without regard to its sides, as in "body of the medial meniscus".
pub fn Names.of_part(self, at: Size) -> Text {
  parts = @outline.lineage(at).map(outer => Text(@outline.part(outer).singular_name()))
  last = parts.find_where(name => not @has_several_owners(name)) else (parts.size - 1)
  parts[..=last].join(" of the ")
}

// `words` are the sentence's own, and `lender` is the region that lent it, if one did.
pub fn Names.in_sentence(self, subjects: [Subject], words: Str, lender: Size?) -> Text {
  sides = if subjects.all(it => it.sides == subjects[0].sides) { subjects[0].sides } else { :both }
  if not subjects.any(it => @is_shared(it)) { return @phrase(subjects, [], sides) }

  var regions = @regions_round(subjects[0].at, sides)
  if not words.is_empty() and @is_said_already(subjects, regions, whole_words.key(words), lender) {
    regions.clear()
  }

  @phrase(subjects, regions, sides)
}

// Returns all that the page might call a part. In a list, another part's shared name can bring in
// the region, which is plural if the list mixes sides.
pub fn Names.every_name(self, at: Size) -> List<Text> {
  var names: List<Text> = [@of_part(at)]
  is_among_shared = @outline.parent(at) is some(region) and @holds_shared.has(region)
  for subject in on_any_sides(@outline, at) {
    names.push_unique(@of([subject]))
    if not is_among_shared { continue }

    for sides in [subject.sides, :both] {
      names.push_unique(@phrase([subject], @regions_round(at, sides), sides))
    }
  }

  names
}

// Here and in its helpers, `words` is the key of the sentence's own words.
fn Names.is_said_already(
  self,
  subjects: [Subject],
  regions: [Size],
  words: Str,
  lender: Size?,
) -> Bool {
  regions.all(region => not @names_given(region, words).is_empty())
    and @is_placed_by(subjects[0].at, words)
    and not (lender is some(region) and subjects.any(it => @places_a_namesake(it, region, words)))
}

// Returns the keys of the region's names that are among the words. "Bowel" isn't, where it's only
// the end of "small bowel" and that's a part too.
fn Names.names_given(self, at: Size, words: Str) -> List<Text> {
  short_names(@outline, at).map(name => whole_words.key(name)).filter(name => {
    words.contains(name) and whole_words.has_key_outside(words, name, @longer_names(name))
  })
}

fn Names.longer_names(self, name: Str) -> List<Text> {
  var longer = List<Text>()
  for other, _ in @owners {
    if other.size > name.size and other.contains(name) { longer.push(other) }
  }

  longer
}

// Whether the words name each region round a part, out to one that they can't be mistaken about.
fn Names.is_placed_by(self, at: Size, words: Str) -> Bool {
  for region in @outline.lineage(at)[1..] {
    given = @names_given(region, words)
    if given.is_empty() { return false }
    if given.any(name => @owners[name].size == 1) { return true }
  }

  true
}

// A lent sentence would come out the same for two parts if its words placed them both. No region
// could tell apart two that are in the same one.
fn Names.places_a_namesake(self, subject: Subject, lender: Size, words: Str) -> Bool {
  namesakes = @owners.get(whole_words.key(subject.name(@outline))) else return false
  namesakes.any(other => {
    @outline.contains(lender, other)
      and @outline.parent(other) != @outline.parent(subject.at)
      and @is_placed_by(other, words)
  })
}

fn Names.is_shared(self, subject: Subject) -> Bool {
  @has_several_owners(@outline.part(subject.at).singular_name())
    or @has_several_owners(subject.name(@outline))
}

// Returns the regions round a part, from the nearest out to the first whose name isn't shared.
fn Names.regions_round(self, at: Size, sides: Sides) -> List<Size> {
  var regions = List<Size>()
  for region in @outline.lineage(at)[1..] {
    regions.push(region)
    spoken = Subject { at: region, sides: if @outline.is_sided(region) { sides } else { :both } }
    if not @is_shared(spoken) { break }
  }

  regions
}

// `sides` is `both` unless all the subjects are on one side. The outermost region that has sides
// then says which, and the names inside it go without.
fn Names.phrase(self, subjects: [Subject], regions: [Size], sides: Sides) -> Text {
  bearer = if sides == :both { none } else { regions.last_where(it => @outline.is_sided(it)) }

  // In "the left kidney and ureters", the side could be read as applying to both. So the names that
  // have a side come last.
  var text = grammar.listed(subjects.sorted_by(it => it.sides != :both).map(it => {
    if bearer is none { it.name(@outline) } else { @outline.part(it.at).singular_name() }
  }))

  for at in regions {
    name: Text = if sides == :both or at == bearer {
      Subject { at, sides }.name(@outline)
    } else {
      @outline.part(at).singular_name()
    }

    text.add(" of the {name}")
  }

  text
}
