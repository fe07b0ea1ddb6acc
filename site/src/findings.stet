// An invented case: what was found in each structure, on each side.
import json { Json }
import ./outline { Outline, PartId }
import ./spaces

part proofs/findings

pub type Side = right | left

// What a statement or a mark is about. For a part that has no sides, `both` means all of it.
pub type Sides = both | right | left

pub fn Sides.has(self, side: Side) -> Bool {
  match self {
    :both => true
    :right => side == :right
    :left => side == :left
  }
}

// An abnormality has a description, and two of them match only if their descriptions do.
pub type Finding = normal | abnormal(Text) | unseen | unreviewed

// A finding without its description.
pub table Mark | label: Str {
  normal       | "normal"
  abnormal     | "abnormal"
  unseen       | "not seen"
  unreviewed   | "unreviewed"
}

pub fn Finding.mark(self) -> Mark {
  claim (result == :normal) == (self == :normal) and (result == :unseen) == (self == :unseen)
  claim (result == :unreviewed) == (self == :unreviewed)

  match self {
    :normal => :normal
    :abnormal(_) => :abnormal
    :unseen => :unseen
    :unreviewed => :unreviewed
  }
}

pub fn Finding.description(self) -> Str {
  if self is :abnormal(text) { text } else { "" }
}

pub fn Mark.finding(self) -> Finding {
  claim result.mark() == self and result.description() == ""

  match self {
    :normal => :normal
    :abnormal => :abnormal("")
    :unseen => :unseen
    :unreviewed => :unreviewed
  }
}

// One side of a structure, or all of one that has no sides.
data Site { structure: PartId, side: Side? }

table sides_of(side: Side?) -> Sides {
  some(:right) => :right
  some(:left)  => :left
  none         => :both
}

fn site(outline: Outline, at: Size, side: Side) -> Site {
  Site { structure: outline.id(at), side: if outline.is_sided(at) { side } else { none } }
}

// Only structures have findings. A region has none of its own that could disagree with them.
pub type Case { pub name: Text, findings: Map<Site, Finding> = Map() }

pub Case is Json

// In a new case, nothing has been reviewed.
pub fn Case.new(name: Str) -> Case {
  claim every outline: Outline {
    every at in 0..outline.size() {
      every side: Side { result.entered(outline, at, side) == :unreviewed }
    }
  }

  Case { name }
}

pub fn Case.has_same_findings(self, other: Case) -> Bool { @findings == other.findings }

// Returns the finding with its description just as it was typed.
pub fn Case.entered(self, outline: Outline, at: Size, side: Side) -> Finding {
  @findings.get(site(outline, at, side)) else :unreviewed
}

// She can't see the spaces round a description, or what kind are inside it, so those don't make two
// findings differ.
pub fn Case.finding(self, outline: Outline, at: Size, side: Side) -> Finding {
  claim result.mark() == @entered(outline, at, side).mark()
  claim result.description() == spaces.trimmed(@entered(outline, at, side).description())

  entered = @entered(outline, at, side)
  if entered is :abnormal(text) { :abnormal(spaces.trimmed(text)) } else { entered }
}

// Whether a mark that's aimed at these sides of a part is meant for that side of `inner`. A
// structure without sides is all one, so either side means all of it.
spec fn reaches(outline: Outline, at: Size, sides: Sides, inner: Size, side: Side) -> Bool {
  is_aimed_away = (sides == :right and side == :left) or (sides == :left and side == :right)
  outline.contains(at, inner)
    and outline.is_structure(inner)
    and not (is_aimed_away and outline.is_sided(inner))
}

// Returns each site in a part, as the position of a structure and a side.
pub fn sites(outline: Outline, at: Size, sides: Sides) -> List<(Size, Side)> {
  claim every (inner, side) in result {
    outline.contains(at, inner) and outline.is_structure(inner) and sides.has(side)
  }

  claim every inner in 0..outline.size() {
    every side: Side {
      if outline.contains(at, inner) and outline.is_structure(inner) and sides.has(side) {
        result.has((inner, side))
      }
    }
  }

  chosen = Side.all.filter(side => sides.has(side))
  outline.structures(at).flat_map(structure => chosen.map(side => (structure, side)))
}

// Returns the mark that every structure in the part has on those sides, if they agree.
pub fn Case.shared_mark(self, outline: Outline, at: Size, sides: Sides) -> Mark? {
  require at < outline.size()
  claim every mark: Mark {
    (result == some(mark)) == every inner in 0..outline.size() {
      every side: Side {
        if reaches(outline, at, sides, inner, side) {
          @entered(outline, inner, side).mark() == mark
        }
      }
    }
  }

  // The last part in any region is a structure, so there's always a mark to share.
  prove reaches(
    outline,
    at,
    sides,
    outline.end(at) - 1,
    if sides == :left { :left } else { :right },
  )
  marks = sites(outline, at, sides).map(((inner, side)) => @entered(outline, inner, side).mark())
  first = try marks.first()
  if marks.all(mark => mark == first) { first } else { none }
}

// Returns the description that was typed for the part's structures, if they all have the same one.
pub fn Case.shared_description(self, outline: Outline, at: Size, sides: Sides) -> Text {
  entered = sites(outline, at, sides).map(((inner, side)) => @entered(outline, inner, side))
  if entered.all(it => it == entered[0]) { entered[0].description() } else { "" }
}

// Marks every structure in the part. One that has this mark already keeps its description.
pub fn Case.mark(edit self, outline: Outline, at: Size, sides: Sides, mark: Mark) {
  claim every inner in 0..outline.size() {
    every side: Side {
      was = (old self).entered(outline, inner, side)
      is_changed = reaches(outline, at, sides, inner, side) and was.mark() != mark
      @entered(outline, inner, side) == if is_changed { mark.finding() } else { was }
    }
  }

  chosen = sites(outline, at, sides)
  for done, (inner, side) in chosen {
    invariant @has_marked(old self, outline, chosen[..done], mark)

    if @entered(outline, inner, side).mark() != mark {
      @enter(outline, inner, side, mark.finding())
    }
  }
}

// Gives every structure in the part this finding.
pub fn Case.set(edit self, outline: Outline, at: Size, sides: Sides, finding: Finding) {
  claim every inner in 0..outline.size() {
    every side: Side {
      was = (old self).entered(outline, inner, side)
      is_changed = reaches(outline, at, sides, inner, side)
      @entered(outline, inner, side) == if is_changed { finding } else { was }
    }
  }

  chosen = sites(outline, at, sides)
  for done, (inner, side) in chosen {
    invariant @has_set(old self, outline, chosen[..done], finding)

    @enter(outline, inner, side, finding)
  }
}

fn Case.enter(edit self, outline: Outline, at: Size, side: Side, take finding: Finding) {
  claim every other in 0..outline.size() {
    every other_side: Side {
      is_same = other == at and (other_side == side or not outline.is_sided(at))
      @entered(outline, other, other_side)
        == if is_same { old finding } else { (old self).entered(outline, other, other_side) }
    }
  }

  @findings[site(outline, at, side)] = finding
}

// However the outline is changed from here, a finding can only show on a structure that's in it
// now, and that hasn't gained or lost its sides.
pub spec fn Case.fits(self, outline: Outline) -> Bool {
  every later: Outline {
    every at in 0..later.size() {
      every side: Side {
        @entered(later, at, side) == :unreviewed or any now in 0..outline.size() {
          outline.id(now) == later.id(at)
            and outline.is_structure(now)
            and outline.is_sided(now) == later.is_sided(at)
            and @entered(outline, now, side) == @entered(later, at, side)
        }
      }
    }
  }
}

// A part that was abnormal or not seen, in the earlier case and outline, doesn't read as normal
// now.
pub spec fn Case.hides_no_exception(self, outline: Outline, was: Case, earlier: Outline) -> Bool {
  every before in 0..earlier.size() {
    every at in 0..outline.size() {
      every side: Side {
        sides: Sides = if not earlier.is_sided(before) {
          :both
        } else if side == :right {
          :right
        } else {
          :left
        }

        if earlier.id(before) == outline.id(at)
            and was.entered(earlier, before, side) is :abnormal(_) | :unseen {
          @shared_mark(outline, at, sides) != some(:normal)
        }
      }
    }
  }
}

// Brings the case up to date after an edit to the outline. A structure that has become a region
// loses its own finding, so if that was an exception, the normal parts that moved in need another
// look before it's called normal.
pub fn Case.follow(edit self, outline: Outline) {
  claim @fits(outline)
  claim every earlier: Outline { @hides_no_exception(outline, old self, earlier) }

  exceptions = @exceptions(outline)
  for done, (at, sides) in exceptions {
    invariant @has_no_normal_among(outline, exceptions[..done])

    if @shared_mark(outline, at, sides) == some(:normal) { @mark(outline, at, sides, :unreviewed) }
  }

  @fit_to(outline)
  prove every earlier: Outline { @hides_no_exception(outline, old self, earlier) } by {
    exceptions_still_show(self, outline, old self, earlier, exceptions)
  }
}

// Returns each part and side that was marked abnormal or not seen, unless the part is gone.
fn Case.exceptions(self, outline: Outline) -> List<(Size, Sides)> {
  claim every (at, _) in result { at < outline.size() }
  claim every earlier: Outline { @has_exceptions_among(outline, earlier, result) }

  @findings.keys().filter_map(key => {
    if @findings[key] is :normal | :unreviewed { return none }

    (try outline.find(key.structure), sides_of(key.side))
  })
}

// Whether a part that's abnormal or not seen would lose that finding in the edited outline, though
// the part is still there.
pub fn Case.loses_an_exception(self, edited: Outline) -> Bool {
  @exceptions(edited)
    .any(((at, sides)) => not edited.is_structure(at) or edited.is_sided(at) == (sides == :both))
}

// Forgets the findings of sites that the outline no longer has. Otherwise a part that's added
// later could take over an old id, and be called normal without having been reviewed.
pub fn Case.fit_to(edit self, outline: Outline) {
  claim @fits(outline)
  claim every at in 0..outline.size() {
    every side: Side {
      if outline.is_structure(at) {
        @entered(outline, at, side) == (old self).entered(outline, at, side)
      }
    }
  }

  current = Set.of(sites(outline, 0, :both).map(((at, side)) => site(outline, at, side)))
  @findings.retain((key, _) => current.has(key))
}
