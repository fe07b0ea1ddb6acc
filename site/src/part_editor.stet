// The editor for the selected part: its names, and then its sentences.
import ./outline { Outline, root }
import ./preview
import ./sentence_field { SentenceField }
import ./workspace

pub view PartEditor(at: Size) {
  <div class="part-editor">
    <NameFields at={at}/>
    <div class="aside sentences">
      for slot in preview.slots(workspace.outline, at) key slot {
        <SentenceField at={at} slot={slot}/>
      }
      <StandsAlone at={at}/>
    </div>
    <Placeholders/>
  </div>
}

fn is_in_paired_region(outline: Outline, at: Size) -> Bool {
  outline.parent(at) is some(parent) and outline.is_sided(parent)
}

view NameFields(at: Size) {
  live part = workspace.outline.part(at)
  live is_sided = workspace.outline.is_sided(at)

  <div class="names">
    <div class="name-fields">
      <label>
        "Name"
        <input
          id="part-name"
          placeholder="as it reads in a sentence"
          autocomplete="off"
          autocapitalize="none"
          value={@part.name}
          on.input={workspace.change_part(at, it => it.name = copy value, field: "name")}
        />
      </label>
      if @is_sided {
        <label>
          "Both together"
          <input
            placeholder={@part.guessed_plural()}
            autocapitalize="none"
            value={@part.plural}
            on.input={workspace.change_part(at, it => it.plural = copy value, field: "plural")}
          />
        </label>
      }
    </div>
    <div class="row">
      <label>
        <input
          type="checkbox"
          checked={@is_sided}
          disabled={is_in_paired_region(workspace.outline, at)}
          on.change={workspace.change_part(at, it => it.is_paired = checked)}
        />
        "Has a right and a left"
      </label>
      <label>
        <input
          type="checkbox"
          checked={@part.is_plural}
          on.change={workspace.change_part(at, it => it.is_plural = checked)}
        />
        "Name is plural"
      </label>
      if at != root {
        <label>
          <input
            type="checkbox"
            checked={@part.opens_report}
            on.change={workspace.change_part(at, it => it.opens_report = checked)}
          />
          "Open the report with it"
        </label>
      }
    </div>
  </div>
}

view StandsAlone(at: Size) {
  if not preview.shows_stands_alone(workspace.outline, at) { return }

  <label>
    <input
      type="checkbox"
      checked={workspace.outline.part(at).stands_alone}
      on.change={workspace.change_part(at, it => it.stands_alone = checked)}
    />
    "Keep its own sentence out of lists and “otherwise” sentences"
  </label>
}

view Placeholders() {
  <section class="aside">
    <h3>"Placeholders"</h3>
    <dl class="placeholders">
      <dt>`{name}`</dt> <dd>"spleen, left kidney, kidneys"</dd>
      <dt>`{is|are}`</dt> <dd>"any singular, then its plural"</dd>
      <dt>`{side}`</dt> <dd>"right, left, or bilateral if abnormal"</dd>
      <dt>`{parts}`</dt> <dd>"liver, spleen and left kidney"</dd>
      <dt>`{finding}`</dt> <dd>"the case's description"</dd>
    </dl>
  </section>
}
