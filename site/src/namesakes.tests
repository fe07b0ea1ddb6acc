// Reads reports back as a stranger would, in drawn outlines whose names often coincide.
import ./findings { Case, Sides }
import ./fixtures { lines_of, normal_but, write }
import ./generators { Marking, Position, marked }
import ./naming { Names }
import ./outline { Outline, root }
import ./part { Part }
import ./prose { Line }
import ./subject { Subject, on_any_sides }
import ./twins

// Besides being the same, one name can be another's plural, or another's with its side.
table Word   | typed: Str {
  horn       | "horn"
  capitals   | " HORN "
  horns      | "horns"
  left_horn  | "left  horn"
  body       | "body"
  disc       | "disc"
  long       | "horn of the disc"
  upper_disc | "upper disc"
}

// A part to add to a drawn outline, under a name that others may well have.
data Namesake { inside: Position, word: Word, is_paired: Bool, has_list: Bool }
type Namesakes = List<Namesake> where it.size <= 12

// Notes in brackets are read back too, so "not seen" has no wording.
fn outline_of(namesakes: [Namesake]) -> Outline {
  var outline = Outline(Part { name: "examination" })
  write(edit outline, root, :remaining, `Of {parts} normal`)
  write(edit outline, root, :abnormal, `Of {name} {finding}`)
  for Namesake { inside, word, is_paired, has_list } in namesakes {
    part = Part { name: word.typed, is_plural: word == :horns, is_paired }
    at = outline.add(inside % outline.size(), part)
    if has_list { write(edit outline, at, :remaining, `Of {parts} normal`) }
  }

  outline
}

fn as_read(text: Str) -> Text { text.lower_ascii().words().list().join(" ") }

// Returns each way to speak of a part, with the sides that those words say.
fn ways_to_say(outline: Outline, at: Size) -> List<(Text, Sides)> {
  (one, pair) = (as_read(outline.part(at).name), as_read(outline.part(at).plural_name()))
  if not outline.is_sided(at) { return [(one, :both)] }

  [(one, :both), (pair, :both), ("right {one}", :right), ("left {one}", :left)]
}

fn are_alike(outline: Outline, first: Size, second: Size) -> Bool {
  ways_to_say(outline, first).any(way => ways_to_say(outline, second).any(it => it.0 == way.0))
}

// Nothing could tell apart two parts that are alike in one region, so this removes the later one.
fn without_twins(take outline: Outline) -> Outline {
  for at in reverse 1..outline.size() {
    for other in 1..at {
      if outline.parent(other) == outline.parent(at) and are_alike(outline, other, at) {
        outline.remove(at)
        break
      }
    }
  }

  outline
}

// `names` has a part's name, and then those of the regions round it.
fn meaning_at(outline: Outline, at: Size, names: [Text]) -> Subject? {
  var sides = Sides.both
  for step, name in names {
    outer = try outline.lineage(at).get(step)
    (_, said) = try ways_to_say(outline, outer).first_where(way => way.0 == name)
    if said != :both { sides = said }
  }

  Subject { at, sides }
}

// Returns all that the sentence could be taken to speak of.
fn meanings(outline: Outline, sentence: Str) -> List<Subject> {
  plain = as_read(sentence).replace("[no wording:", "of").replace("not seen", "unseen")
  phrase = plain["of ".size..].cut_last(' ').0
  names = phrase.split_text(" of the ").list().map(name => Text(name))
  var found = List<Subject>()
  for item in names[0].replace(" and ", ",").split(',') {
    for at in 0..outline.size() {
      if meaning_at(outline, at, [Text(item.trim())] + names[1..]) is some(it) { found.push(it) }
    }
  }

  found
}

test "a sentence can be taken to mean only the parts and the sides that it's about" (
  namesakes: Namesakes,
  markings: List<Marking>,
) {
  // This reader takes each "of the" for the start of a region. The next test has names with one.
  outline = without_twins(outline_of(namesakes.filter(it => it.word != :long)))
  expect twins.all(Names(outline)).is_empty()

  case = marked(outline, markings)
  for line in lines_of(outline, case) {
    read = meanings(outline, line.text.replace("abnormal, ", ""))
    expect read.sorted_by(it => it.at) == line.statement.subjects
  }
}

// Whether the Gaps tab points out these two parts, or else two regions that they're in.
fn is_pointed_out(names: Names, first: Size, second: Size) -> Bool {
  twins.all(names).any(alike => alike.parts.any(one => alike.parts.any(other => {
    one != other and names.outline.contains(one, first) and names.outline.contains(other, second)
  })))
}

test "two parts never read as one, unless the Gaps tab points them out" (namesakes: Namesakes) {
  names = Names(outline_of(namesakes))
  var called = List<(Size, Text)>()
  for at in 0..names.outline.size() {
    called.push((at, as_read(names.of_part(at))))
    for it in on_any_sides(names.outline, at) { called.push((at, as_read(names.of([it])))) }
  }

  for (first, name) in called {
    for (second, other) in called {
      if first < second and name == other { expect is_pointed_out(names, first, second) }
    }
  }
}

type Worded = list | abnormal | unseen

// A sentence whose own words, in parentheses, name some parts. It may name the part that it's
// written in and the regions round that, and any others. A pair's name gets to one side only in
// braces.
data Aside {
  at: Position,
  worded: Worded,
  regions_named: Int where 0 <= it <= 3,
  others: List<Position> where it.size <= 2,
  is_plural: Bool,
}

fn Aside.write_in(self, edit outline: Outline) {
  at = @at % outline.size()
  lineage = outline.lineage(at)
  named = lineage[..min(@regions_named, lineage.size)] + @others.map(it => it % outline.size())
  names = named.map(it => {
    name = Subject { at: it, sides: :both }.name(outline)
    if @is_plural { "\{{name}|{name}}" } else { outline.part(it).name }
  })

  aside = " ({names.join("; ")})"
  match @worded {
    :list => write(edit outline, at, :remaining, `Of {parts} normal` + aside)
    :abnormal => write(edit outline, at, :abnormal, `Of {name} {finding}` + aside)
    :unseen => write(edit outline, at, :unseen, `Of {name} unseen` + aside)
  }
}

fn goes_by(outline: Outline, at: Size, name: Str) -> Bool {
  ways_to_say(outline, at).any(way => way.0 == name)
}

// Whether these names lead a reader to the part. They have to give each region round it, out to one
// that can't be mistaken.
fn is_placed_by(outline: Outline, at: Size, names: [Text]) -> Bool {
  for region in outline.lineage(at)[1..] {
    given = names.filter(name => goes_by(outline, region, name))
    if given.is_empty() { return false }

    positions = List.filled_by(outline.size(), it => it)
    if given.any(name => positions.count(it => goes_by(outline, it, name)) == 1) { break }
  }

  true
}

// Where the page's names leave a reader with several parts to choose from, her words have to place
// the right one. If the sentence was lent, they mustn't place another that it could be lent to.
fn expect_told_apart(outline: Outline, line: Line) {
  (start, aside) = line.text.replace("abnormal, ", "").cut('(')
  subjects = line.statement.subjects
  read = meanings(outline, start.trim())
  expect subjects.all(subject => read.has(subject))

  others = read.filter(it => not subjects.has(it))
  if others.is_empty() { return }

  names = (aside else "").replace(").", "").split(';').list().map(name => as_read(name))
  expect is_placed_by(outline, subjects[0].at, names)
  found = line.wording else panic("a note has no words of hers")
  if found.slot != :remaining and found.at != subjects[0].at {
    expect not others.any(
      it => outline.contains(found.at, it.at) and is_placed_by(outline, it.at, names)
    )
  }
}

test "a region is left out only where her own words tell which part it is" (
  namesakes: Namesakes,
  asides: List<Aside>,
  markings: List<Marking>,
) {
  var outline = without_twins(outline_of(namesakes.filter(it => it.word != :long)))
  for aside in asides { aside.write_in(edit outline) }

  // Besides the drawn case, each part is the one exception in turn, so that every sentence is used.
  var cases: List<Case> = [marked(outline, markings)]
  for at in outline.structures(root) {
    for it in on_any_sides(outline, at) {
      cases.push(normal_but(outline, [(at, it.sides, :unseen)]))
    }
  }

  for case in cases {
    for line in lines_of(outline, case) { expect_told_apart(outline, line) }
  }
}
