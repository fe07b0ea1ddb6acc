// Names parts for a reader, who can't see the outline. A name that another part also goes by is
// followed by its region, as in "body of the left medial meniscus".
import ./findings { Sides }
import ./grammar
import ./outline { Outline }
import ./subject { Subject, on_any_sides }

// Making one of these takes a pass over the outline, so keep it for as many names as you can.
pub type Names {
  pub readonly outline: Outline,
  // The keys of the names that more than one part goes by.
  shared: Set<Text>,
  // The regions that such parts are directly in.
  holds_shared: Set<Size>,
}

// A part with sides goes by several names, so "lobe" can be confused with "lobes" or "left lobe".
pub fn short_names(outline: Outline, at: Size) -> List<Text> {
  var names: List<Text> = [outline.part(at).singular_name()]
  for subject in on_any_sides(outline, at) { names.push_unique(subject.name(outline)) }

  names
}

pub fn Names.new(outline: Outline) -> Names {
  var owners = Map<Text, List<Size>>()
  for at in 0..outline.size() {
    for name in short_names(outline, at) {
      owners.get_or_insert(grammar.key(name), []).push_unique(at)
    }
  }

  owners.retain((_, parts) => parts.size > 1)
  regions = owners.values().flat_map(parts => parts.filter_map(at => outline.parent(at)))
  Names { outline, shared: Set.of(owners.keys()), holds_shared: Set.of(regions) }
}

// Names one subject, or a list of them from the same region.
pub fn Names.of(self, subjects: [Subject]) -> Text { @in_sentence(subjects, _ => false) }

// Names a part without regard to its sides, as in "body of the medial meniscus".
pub fn Names.of_part(self, at: Size) -> Text {
  parts = @outline.lineage(at).map(outer => Text(@outline.part(outer).singular_name()))
  last = parts.find_where(name => not @shared.has(grammar.key(name))) else (parts.size - 1)
  parts[..=last].join(" of the ")
}

// `says` tells whether the sentence's own words include a name.
pub fn Names.in_sentence(self, subjects: [Subject], says: fn(Str) -> Bool) -> Text {
  sides = if subjects.all(it => it.sides == subjects[0].sides) { subjects[0].sides } else { :both }
  if not subjects.any(it => @is_shared(it)) { return @phrase(subjects, [], sides) }

  var regions = @regions_round(subjects[0].at, sides)
  if regions.all(region => @is_named(region, says)) { regions.clear() }
  @phrase(subjects, regions, sides)
}

// Returns all that the page might call a part. In a list, another part's shared name can bring in
// the region, which is plural if the list mixes sides.
pub fn Names.every_name(self, at: Size) -> List<Text> {
  var names: List<Text> = [@of_part(at)]
  is_among_shared = @outline.parent(at) is some(region) and @holds_shared.has(region)
  for subject in on_any_sides(@outline, at) {
    names.push_unique(@of([subject]))
    if not is_among_shared { continue }

    for sides in [subject.sides, :both] {
      names.push_unique(@phrase([subject], @regions_round(at, sides), sides))
    }
  }

  names
}

fn Names.is_named(self, at: Size, says: fn(Str) -> Bool) -> Bool {
  says(@outline.part(at).singular_name()) or says(Subject { at, sides: :both }.name(@outline))
}

fn Names.is_shared(self, subject: Subject) -> Bool {
  @shared.has(grammar.key(@outline.part(subject.at).singular_name()))
    or @shared.has(grammar.key(subject.name(@outline)))
}

// Returns the regions round a part, from the nearest out to the first whose name isn't shared.
fn Names.regions_round(self, at: Size, sides: Sides) -> List<Size> {
  var regions = List<Size>()
  for region in @outline.lineage(at)[1..] {
    regions.push(region)
    spoken = Subject { at: region, sides: if @outline.is_sided(region) { sides } else { :both } }
    if not @is_shared(spoken) { break }
  }

  regions
}

// `sides` is `both` unless all the subjects are on one side. The outermost region that has sides
// then says which, and the names inside it go without.
fn Names.phrase(self, subjects: [Subject], regions: [Size], sides: Sides) -> Text {
  bearer = if sides == :both { none } else { regions.last_where(it => @outline.is_sided(it)) }

  // In "the left kidney and ureters", the side could be read as applying to both. So the names that
  // have a side come last.
  var text = grammar.listed(subjects.sorted_by(it => it.sides != :both).map(it => {
    if bearer is none { it.name(@outline) } else { @outline.part(it.at).singular_name() }
  }))

  for at in regions {
    name: Text = if sides == :both or at == bearer {
      Subject { at, sides }.name(@outline)
    } else {
      @outline.part(at).singular_name()
    }

    text.add(" of the {name}")
  }

  text
}
