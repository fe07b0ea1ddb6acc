// Finds the parts that a reader couldn't tell apart, even with their regions added.
import ./naming { Names, short_names }
import ./whole_words

// `region` is the one that they're all directly in, if that's why.
pub data Twins { parts: List<Size>, name: Text, region: Size? }

pub fn all(names: Names) -> List<Twins> {
  var found = List<Twins>()
  for twins in in_one_region(names) + spelled_alike(names) {
    // Parts with sides can be alike in several of their names.
    is_known = found.any(known => twins.parts.all(at => known.parts.has(at)))
    if not is_known { found.push(twins) }
  }

  found
}

fn in_one_region(names: Names) -> List<Twins> {
  var groups = Groups()
  for at in 0..names.outline.size() {
    region = names.outline.parent(at)
    for name in short_names(names.outline, at) { join(edit groups, at, name, region) }
  }

  groups.values().filter(group => group.parts.size > 1)
}

// One part may be called "body of the pancreas", when that's what the page calls another. Parts
// with one name are left out, since they only read alike if their regions do.
fn spelled_alike(names: Names) -> List<Twins> {
  // Working out every full name is slow, and only a name with "of the" can pass for one.
  typed = names.outline.nodes.map(node => "{node.part.name}, {node.part.plural}")
  if not whole_words.has_name(typed.join(", "), "of the") { return [] }

  var groups = Groups()
  for at in 0..names.outline.size() {
    for name in names.every_name(at) { join(edit groups, at, name, none) }
  }

  groups.values().filter(group => {
    Set.of(group.parts.map(at => whole_words.key(names.outline.part(at).singular_name()))).size > 1
  })
}

type Groups = Map<(Size?, Text), Twins>

fn join(edit groups: Groups, at: Size, name: Str, region: Size?) {
  edit group =
    groups.get_or_insert((region, whole_words.key(name)), Twins { parts: [], name, region })
  group.parts.push_unique(at)
}

pub fn Twins.explanation(self, names: Names) -> Text {
  count = if @parts.size == 2 { "Two" } else { "{@parts.size}" }
  place = if @region is some(region) { " in the {names.of_part(region)}" } else { "" }
  "{count} parts{place} are called {@name}."
}
