// An invented case: what was found in each structure, on each side.
import json { Json }
import unicode
import ./outline { Outline, PartId }

pub type Side = right | left

// What a statement or a mark is about. For a part that has no sides, `both` means all of it.
pub type Sides = both | right | left

pub fn Sides.has(self, side: Side) -> Bool {
  match self {
    :both => true
    :right => side == :right
    :left => side == :left
  }
}

// An abnormality has a description, and two of them match only if their descriptions do.
pub type Finding = normal | abnormal(Text) | unseen | unreviewed

// A finding without its description.
pub table Mark | label: Str {
  normal       | "normal"
  abnormal     | "abnormal"
  unseen       | "not seen"
  unreviewed   | "unreviewed"
}

pub fn Finding.mark(self) -> Mark {
  match self {
    :normal => :normal
    :abnormal(_) => :abnormal
    :unseen => :unseen
    :unreviewed => :unreviewed
  }
}

pub fn Finding.description(self) -> Str {
  if self is :abnormal(text) { text } else { "" }
}

pub fn Mark.finding(self) -> Finding {
  match self {
    :normal => :normal
    :abnormal => :abnormal("")
    :unseen => :unseen
    :unreviewed => :unreviewed
  }
}

// One side of a structure, or all of one that has no sides.
data Site { structure: PartId, side: Side? }

fn site(outline: Outline, at: Size, side: Side) -> Site {
  Site { structure: outline.id(at), side: if outline.is_sided(at) { side } else { none } }
}

// Only structures have findings. A region has none of its own that could disagree with them.
pub type Case { pub name: Text, findings: Map<Site, Finding> = Map() }

pub Case is Json

// In a new case, nothing has been reviewed.
pub fn Case.new(name: Str) -> Case { Case { name } }

// Returns the finding with its description just as it was typed.
pub fn Case.entered(self, outline: Outline, at: Size, side: Side) -> Finding {
  @findings.get(site(outline, at, side)) else :unreviewed
}

// Spaces round a description can't be seen, so they don't make two findings differ.
pub fn Case.finding(self, outline: Outline, at: Size, side: Side) -> Finding {
  entered = @entered(outline, at, side)
  if entered is :abnormal(text) { :abnormal(unicode.trim(text)) } else { entered }
}

// Returns each site in a part, as the position of a structure and a side.
pub fn sites(outline: Outline, at: Size, sides: Sides) -> List<(Size, Side)> {
  chosen = Side.all.filter(side => sides.has(side))
  outline.structures(at).flat_map(structure => chosen.map(side => (structure, side)))
}

// Returns the mark that every structure in the part has on those sides, if they agree.
pub fn Case.shared_mark(self, outline: Outline, at: Size, sides: Sides) -> Mark? {
  marks = sites(outline, at, sides).map(((inner, side)) => @entered(outline, inner, side).mark())
  first = try marks.first()
  if marks.all(mark => mark == first) { first } else { none }
}

// Returns the description that was typed for the part's structures, if they all have the same one.
pub fn Case.shared_description(self, outline: Outline, at: Size, sides: Sides) -> Text {
  entered = sites(outline, at, sides).map(((inner, side)) => @entered(outline, inner, side))
  if entered.all(it => it == entered[0]) { entered[0].description() } else { "" }
}

// Marks every structure in the part. One that has this mark already keeps its description.
pub fn Case.mark(edit self, outline: Outline, at: Size, sides: Sides, mark: Mark) {
  for (inner, side) in sites(outline, at, sides) {
    if @entered(outline, inner, side).mark() != mark {
      @findings[site(outline, inner, side)] = mark.finding()
    }
  }
}

// Gives every structure in the part this finding.
pub fn Case.set(edit self, outline: Outline, at: Size, sides: Sides, finding: Finding) {
  for (inner, side) in sites(outline, at, sides) { @findings[site(outline, inner, side)] = finding }
}

// Forgets the findings of sites that the outline no longer has. Otherwise a part that's added
// later could take over an old id, and be called normal without having been reviewed.
pub fn Case.fit_to(edit self, outline: Outline) {
  current = Set.of(sites(outline, 0, :both).map(((at, side)) => site(outline, at, side)))
  @findings.retain((key, _) => current.has(key))
}
