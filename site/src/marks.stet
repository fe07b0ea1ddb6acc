// The buttons that mark a part in the open case.
import icons { Icon }
import ./findings { Mark }
import ./grammar
import ./pointer
import ./subject { Subject, halves }
import ./workspace

pub view MarkIcon(mark: Mark) {
  match mark {
    :normal => <Icon name={icons.check}/>
    :abnormal => <Icon name={icons.asterisk}/>
    :unseen => <Icon name={icons.eye_off}/>
    :unreviewed => <Icon name={icons.circle_dashed}/>
  }
}

// The patient's right comes first, since that's where it is on an image.
// Tab only stops in the row that the keys are on, since the arrows move between rows.
pub view Marks(at: Size, is_current: Bool) {
  <span class="marks">
    for half in halves(workspace.outline, at) key half.sides {
      <MarkGroup half={half} is_current={is_current}/>
    }
  </span>
}

view MarkGroup(half: Subject, is_current: Bool) {
  live name = grammar.capitalized(half.name(workspace.outline))
  live shared = workspace.case.shared_mark(workspace.outline, half.at, half.sides)

  <span class="mark-group" class.covered={pointer.covers(half)}>
    if half.sides != :both {
      <span class="side" aria-hidden="true">
        if half.sides == :right { "R" } else { "L" }
      </span>
    }
    for mark in Mark.all {
      <button
        class="plain mark"
        tabindex={if is_current { 0 } else { -1 }}
        data-mark={mark.name}
        aria-label="{@name}: {mark.label}"
        aria-pressed={@shared == mark}
        on.click={workspace.mark(half.at, half.sides, mark)}
      >
        <MarkIcon mark={mark}/>
      </button>
    }
  </span>
}

pub view Legend() {
  <ul class="legend">
    for mark in Mark.all {
      <li data-mark={mark.name}><MarkIcon mark={mark}/>{mark.label}</li>
    }
  </ul>
}
