// The field for one of a part's sentences, with what it would say or why it can't be used.
import ./outline { Outline }
import ./part { Slot }
import ./preview { Preview }
import ./sentence { otherwise_words }
import ./wording { Problem }
import ./workspace

table label(slot: Slot) -> Str {
  :normal          => "When normal"
  :normal_one_side => "When one side is normal"
  :remaining       => "To list its remaining normal parts"
  :otherwise       => "When otherwise normal"
  :abnormal        => "When abnormal"
  :unseen          => "When not seen"
}

table suggestion(slot: Slot) -> Str {
  :normal or :normal_one_side => `The {name} {is|are} normal.`
  :remaining                  => `The {parts} {is|are} normal.`
  :otherwise                  => `The {name} {is|are} otherwise normal.`
  :abnormal                   => `The {name} {shows|show} {finding}.`
  :unseen                     => `The {name} {is|are} not seen.`
}

fn explain(problem: Problem) -> Text {
  match problem {
    :unreadable(:unmatched_brace) => "a brace has no partner"
    :unreadable(:unknown_placeholder(word)) => "\{{word}} isn't a placeholder"
    :missing(placeholder) => "it needs \{{placeholder.name}}"
    :misplaced(placeholder) => "\{{placeholder.name}} doesn't belong in this sentence"
    :no_side => `each sentence has to say which side with {name} or {side}, and not speak of both`
    :no_otherwise =>
      "each sentence needs one of these words outside braces: {otherwise_words.join(", ")}"
  }
}

fn names_both(name: Str) -> Text { "“{name}” names both sides" }

// Returns why the sentence is never used, if it isn't.
fn problem_with(outline: Outline, at: Size, slot: Slot) -> Text? {
  text = outline.part(at).written(slot)
  if text.is_blank() { return none }

  is_plural = outline.part(at).is_plural
  sentence = wording.read(slot, text, is_plural: is_plural) catch problem {
    return explain(problem)
  }

  if slot != :normal_one_side { return none }

  wording.pair_named(outline, at, sentence).map(name => names_both(name))
}

pub view SentenceField(at: Size, slot: Slot) {
  live text = workspace.outline.part(at).written(slot)
  live problem = problem_with(workspace.outline, at, slot)

  fn suggest() {
    workspace.write(at, slot, suggestion(slot))
    Window.focus("sentence-{slot.name}")
  }

  <div class="sentence-field" data-slot={slot.name}>
    <label for="sentence-{slot.name}">{label(slot)}</label>
    if @text.is_blank() {
      <button class="link" aria-label="Suggest: {label(slot)}" on.click={suggest()}>
        "Suggest"
      </button>
    }
    <textarea
      id="sentence-{slot.name}"
      rows="1"
      aria-invalid={@problem is not none}
      aria-describedby="preview-{slot.name}"
      value={@text}
      on.input={workspace.write(at, slot, value)}
    ></textarea>
    <div id="preview-{slot.name}" class="previews">
      if @problem is some(problem) {
        <p class="problem">"This isn't used, because {problem}."</p>
      } else {
        for index, example in preview.of(workspace.names, at, slot) key index {
          <Example example={example} at={at} slot={slot}/>
        }
      }
    </div>
  </div>
}

view Example(example: Preview, at: Size, slot: Slot) {
  match example {
    :says(text, lender) => <p class="example">
      <span>{text}</span>
      if lender is some(region) {
        " "
        <button class="link" on.click={workspace.select(region)}>
          "from {workspace.names.of_part(region)}"
        </button>
      }
    </p>
    :gap(:both) => <p class="missing">"No wording yet."</p>
    :gap(_) => <p class="missing">
      `No wording for one side, which needs {name} or {side} in each sentence.`
    </p>
    :names_pair(name, true) => <p class="missing">
      "No wording for one side, because {names_both(name)}."
    </p>
    :names_pair(name, false) => <p>"This isn't used for one side, because {names_both(name)}."</p>
    :names_no_side => <p>"This isn't used for one side, because {explain(:no_side)}."</p>
    :needs_a_side => <p>
      `This isn't used for both sides or for a part without sides, because {side} follows “the”.`
    </p>
    :unneeded => <p>{fallback(workspace.outline.is_structure(at), slot)}</p>
  }
}

table fallback(is_structure: Bool, slot: Slot) -> Str {
  _     | :remaining => "With no list, each part says its own sentence."
  _     | :otherwise => "Optional. It follows the exceptions, in place of naming what's normal."
  false | _          => "Its parts are reported separately."
  true  | _          => "Other sentences cover this."
}
