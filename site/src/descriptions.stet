// The fields in which the case's abnormalities are described.
import icons { Icon }
import ./findings { Case, Sides }
import ./grammar
import ./outline { Outline, root }
import ./subject { Subject, halves }
import ./workspace

fn is_abnormal(outline: Outline, case: Case, subject: Subject) -> Bool {
  case.shared_mark(outline, subject.at, subject.sides) == some(:abnormal)
}

// Each abnormal structure has a field. So does the selected region, if all of it is abnormal.
fn to_describe(outline: Outline, case: Case, selected: Size) -> List<Subject> {
  var parts = outline.structures(root)
  if not outline.is_structure(selected) { parts.insert(0, selected) }
  parts.flat_map(at => halves(outline, at)).filter(half => is_abnormal(outline, case, half))
}

pub view Descriptions() {
  live subjects = to_describe(workspace.outline, workspace.case, workspace.selected)

  if not @subjects.is_empty() {
    <section class="aside descriptions">
      <h3>"Describe what's abnormal"</h3>
      for subject in @subjects key (subject.at, subject.sides) { <Description subject={subject}/> }
    </section>
  }
}

table opposite(sides: Sides) -> Sides {
  :right => :left
  :left  => :right
  :both  => :both
}

view Description(subject: Subject) {
  live outline = workspace.outline
  live name = grammar.capitalized(workspace.names.of([subject]))
  live text = workspace.case.shared_description(@outline, subject.at, subject.sides)
  live other = Subject { at: subject.at, sides: opposite(subject.sides) }
  live can_mirror = not @text.is_blank()
    and is_abnormal(@outline, workspace.case, @other)
    and workspace.case.shared_description(@outline, @other.at, @other.sides) != @text

  <div class="description">
    <label>
      <span>
        if @outline.is_structure(subject.at) { {@name} } else { "{@name}, throughout" }
      </span>
      <input
        placeholder="an abnormality"
        value={@text}
        on.input={workspace.describe(subject, value)}
      />
    </label>
    if @can_mirror {
      <button
        class="ghost icon small"
        aria-label="Use for the {workspace.names.of([@other])} too"
        data-tip="Use for the {workspace.names.of([@other])} too"
        on.click={workspace.describe(@other, @text)}
      >
        <Icon name={icons.arrow_left_right}/>
      </button>
    }
  </div>
}
