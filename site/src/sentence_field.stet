// The field for one of a part's sentences, with what it would say or why it can't be used.
import ./part { Slot }
import ./preview { Preview }
import ./workspace

table label(slot: Slot) -> Str {
  :normal          => "When normal"
  :normal_one_side => "When one side is normal"
  :remaining       => "To list its remaining normal parts"
  :otherwise       => "When otherwise normal"
  :abnormal        => "When abnormal"
  :unseen          => "When not seen"
}

table suggestion(slot: Slot) -> Str {
  :normal or :normal_one_side => `The {name} {is|are} normal.`
  :remaining                  => `The {parts} {is|are} normal.`
  :otherwise                  => `The {name} {is|are} otherwise normal.`
  :abnormal                   => `The {name} {shows|show} {finding}.`
  :unseen                     => `The {name} {is|are} not seen.`
}

pub view SentenceField(at: Size, slot: Slot) {
  live text = workspace.outline.part(at).written(slot)
  live previews = preview.of(workspace.names, at, slot)

  fn suggest() {
    workspace.write(at, slot, suggestion(slot))
    Window.focus("sentence-{slot.name}")
  }

  <div class="sentence-field" data-slot={slot.name}>
    <label for="sentence-{slot.name}">{label(slot)}</label>
    if @text.is_blank() {
      <button class="link" aria-label="Suggest: {label(slot)}" on.click={suggest()}>
        "Suggest"
      </button>
    }
    <textarea
      id="sentence-{slot.name}"
      rows="1"
      aria-invalid={@previews is [:never_used(_)]}
      aria-describedby="preview-{slot.name}"
      value={@text}
      on.input={workspace.write(at, slot, value)}
    ></textarea>
    <div id="preview-{slot.name}" class="previews">
      for index, line in @previews key index { <PreviewLine line={line} at={at} slot={slot}/> }
    </div>
  </div>
}

view PreviewLine(line: Preview, at: Size, slot: Slot) {
  match line {
    :says(text, lender) => <p class="example">
      <span>{text}</span>
      if lender is some(region) {
        " "
        <button class="link" on.click={workspace.select(region)}>
          "from {workspace.names.of_part(region)}"
        </button>
      }
    </p>
    :unneeded => <p>{fallback(workspace.outline.is_structure(at), slot)}</p>
    :gap => <p class="missing">"No wording yet."</p>
    :gap_on_one_side(none) => <p class="missing">
      `No wording for one side, which needs {name} or {side} in each sentence.`
    </p>
    :gap_on_one_side(some(problem)) => <p class="missing">
      "No wording for one side, because {problem.explanation()}."
    </p>
    :never_used(problem) => <p class="problem">
      "This isn't used, because {problem.explanation()}."
    </p>
    :not_for_one_side(problem) => <p>
      "This isn't used for one side, because {problem.explanation()}."
    </p>
    :not_for_both_sides(problem) => <p>
      "This isn't used for both sides or for a part without sides, because {problem.explanation()}."
    </p>
  }
}

table fallback(is_structure: Bool, slot: Slot) -> Str {
  _     | :remaining => "With no list, each part says its own sentence."
  _     | :otherwise => "Optional. It follows the exceptions, in place of naming what's normal."
  false | _          => "Its parts are reported separately."
  true  | _          => "Other sentences cover this."
}
