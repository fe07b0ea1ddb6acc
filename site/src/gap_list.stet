// The parts that can't be told apart and the combinations that have no wording, each with a way to
// mend it.
import icons { Icon }
import ./editing
import ./gaps { Gap }
import ./grammar
import ./twins { Twins }
import ./workspace

pub view GapList(gaps: [Gap], twins: [Twins]) {
  if not twins.is_empty() {
    <p class="about">"A reader couldn't tell these apart. Rename or remove one."</p>
    <ul class="gaps twins">
      for index, alike in twins key index { <TwinsRow twins={alike}/> }
    </ul>
    if gaps.is_empty() { return }
  }

  if gaps.is_empty() {
    <div class="no-gaps">
      <Icon name={icons.circle_check_big}/>
      <p>"Every combination of findings has wording."</p>
    </div>
    return
  }

  <p class="about">
    `Some case would leave each of these without a sentence. A region's sentence for “abnormal” or “not seen” covers all its parts if it has {name}.`
  </p>
  <ul class="gaps">
    for gap in gaps key (gap.at, gap.mark) { <GapRow gap={gap}/> }
  </ul>
}

view TwinsRow(twins: Twins) {
  <li>
    <div class="gap-name">{twins.explanation(workspace.names)}</div>
    <button
      class="small"
      aria-label="Rename: {twins.explanation(workspace.names)}"
      on.click={editing.open_name(twins.parts[twins.parts.size - 1])}
    >
      "Rename"
    </button>
  </li>
}

view GapRow(gap: Gap) {
  live title = grammar.capitalized(workspace.names.of_part(gap.at))

  <li>
    <div class="gap-name" data-mark={gap.mark.name}>
      <strong>{@title}</strong> " " <span>{gap.condition()}</span>
    </div>
    <button
      class="ghost small"
      aria-label="Try: {@title} {gap.condition()}"
      on.click={workspace.try_case(gap.example(workspace.outline))}
    >
      "Try"
    </button>
    <button
      class="small"
      aria-label="Write: {@title} {gap.condition()}"
      on.click={editing.open_sentence(gap.at, gap.slot())}
    >
      "Write"
    </button>
  </li>
}
