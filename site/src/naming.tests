// Reads reports back as a stranger would, in drawn outlines whose names often coincide.
import ./fixtures { Marking, Position, marked, write }
import ./outline { root }
import ./part { Part }
import ./prose
import ./twins

// Besides being the same, one name can be another's plural, or another's with its side.
table Word  | typed: Str {
  horn      | "horn"
  capitals  | " HORN "
  horns     | "horns"
  left_horn | "left  horn"
  body      | "body"
  disc      | "disc"
  long      | "horn of the disc"
}

data Sprig { inside: Position, word: Word, is_paired: Bool, has_list: Bool }
type Sprigs = List<Sprig> where it.size <= 12

// Notes in brackets are read back too, so "not seen" has no wording.
fn grown(sprigs: [Sprig]) -> Outline {
  var outline = Outline(Part { name: "examination" })
  write(edit outline, root, :remaining, `Of {parts} normal`)
  write(edit outline, root, :abnormal, `Of {name} {finding}`)
  for Sprig { inside, word, is_paired, has_list } in sprigs {
    part = Part { name: word.typed, is_plural: word == :horns, is_paired }
    at = outline.add(inside % outline.size(), part)
    if has_list { write(edit outline, at, :remaining, `Of {parts} normal`) }
  }

  outline
}

fn as_read(text: Str) -> Text { text.lower_ascii().words().list().join(" ") }

// Returns each way to speak of a part, with the sides that those words say.
fn ways_to_say(outline: Outline, at: Size) -> List<(Text, Sides)> {
  (one, pair) = (as_read(outline.part(at).name), as_read(outline.part(at).plural_name()))
  if not outline.is_sided(at) { return [(one, :both)] }

  [(one, :both), (pair, :both), ("right {one}", :right), ("left {one}", :left)]
}

fn are_alike(outline: Outline, first: Size, second: Size) -> Bool {
  ways_to_say(outline, first).any(way => ways_to_say(outline, second).any(it => it.0 == way.0))
}

// Nothing could tell apart two parts that are alike in one region, so this removes the later one.
fn without_twins(take outline: Outline) -> Outline {
  for at in reverse 1..outline.size() {
    for other in 1..at {
      if outline.parent(other) == outline.parent(at) and are_alike(outline, other, at) {
        outline.remove(at)
        break
      }
    }
  }

  outline
}

// `names` has a part's name, and then those of the regions round it.
fn meaning_at(outline: Outline, at: Size, names: [Text]) -> Subject? {
  var sides = Sides.both
  for step, name in names {
    outer = try outline.lineage(at).get(step)
    (_, said) = try ways_to_say(outline, outer).first_where(way => way.0 == name)
    if said != :both { sides = said }
  }

  Subject { at, sides }
}

// Returns all that the sentence could be taken to speak of.
fn meanings(outline: Outline, sentence: Str) -> List<Subject> {
  plain = as_read(sentence).replace("[no wording:", "of").replace("not seen", "unseen")
  phrase = plain["of ".size..].cut_last(' ').0
  names = phrase.split_text(" of the ").list().map(name => Text(name))
  var found = List<Subject>()
  for item in names[0].replace(" and ", ",").split(',') {
    for at in 0..outline.size() {
      if meaning_at(outline, at, [Text(item.trim())] + names[1..]) is some(it) { found.push(it) }
    }
  }

  found
}

test "a sentence can be taken to mean only the parts and the sides that it's about" (
  sprigs: Sprigs,
  markings: List<Marking>,
) {
  // This reader takes each "of the" for the start of a region. The next test has names with one.
  outline = without_twins(grown(sprigs.filter(it => it.word != :long)))
  expect twins.all(Names(outline)).is_empty()

  case = marked(outline, markings.map(it => Marking { ..it, at: it.at % outline.size() }))
  for line in prose.paragraphs(outline, case).flat_map(paragraph => paragraph.lines) {
    read = meanings(outline, line.text.replace("abnormal, ", ""))
    expect read.sorted_by(it => it.at) == line.statement.subjects
  }
}

// Whether the Gaps tab points out these two parts, or else two regions that they're in.
fn is_pointed_out(names: Names, first: Size, second: Size) -> Bool {
  twins.all(names).any(alike => alike.parts.any(one => alike.parts.any(other => {
    one != other and names.outline.contains(one, first) and names.outline.contains(other, second)
  })))
}

test "two parts never read as one, unless the Gaps tab points them out" (sprigs: Sprigs) {
  names = Names(grown(sprigs))
  var called = List<(Size, Text)>()
  for at in 0..names.outline.size() {
    called.push((at, as_read(names.of_part(at))))
    for it in on_any_sides(names.outline, at) { called.push((at, as_read(names.of([it])))) }
  }

  for (first, name) in called {
    for (second, other) in called {
      if first < second and name == other { expect is_pointed_out(names, first, second) }
    }
  }
}
