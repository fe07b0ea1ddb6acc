// The prose that the open case gives, and the reasons why it's no shorter.
import icons { Icon }
import widgets/toasts
import ./descriptions { Descriptions }
import ./editing
import ./pointer
import ./prose { Line }
import ./subject { halves }
import ./withdrawn
import ./workspace

action copy_report() {
  skip if running

  if not await Clipboard.write(prose.plain_text(workspace.paragraphs)) {
    toasts.show("This browser wouldn't copy the report.", kind: :error)
  } else if workspace.lines.any(line => line.is_gap()) {
    toasts.show("Copied, with a note in brackets where wording is missing.", kind: :warning)
  } else {
    toasts.show("Report copied.", kind: :success)
  }
}

pub view ReportPanel() {
  <section class="panel report" aria-label="Report">
    <header>
      <h2>"Report"</h2>
      <Tally/>
      <button class="ghost small" disabled={workspace.lines.is_empty()} on.click={copy_report()}>
        <Icon name={icons.clipboard_copy}/>
        "Copy"
      </button>
    </header>
    <div class="scrolls">
      <article class="paper">
        if workspace.paragraphs.is_empty() {
          <p class="nothing">"Nothing has been reviewed yet."</p>
        }
        for index, paragraph in workspace.paragraphs key index {
          <p>
            for place, line in paragraph.lines key place { <ReportLine line={line}/> " " }
          </p>
        }
      </article>
      <p class="hint">"Mark parts to change the report. Click a sentence to reword it."</p>
      <Descriptions/>
      <Withdrawn/>
    </div>
  </section>
}

// A structure with two sides counts as two.
view Tally() {
  live outline = workspace.outline
  live sites = @outline.structures(0).flat_map(at => halves(@outline, at))
  live reviewed =
    @sites.count(it => workspace.case.shared_mark(@outline, it.at, it.sides) != some(:unreviewed))

  <span class="tally">
    "{@reviewed} of {@sites.size} reviewed, in {workspace.lines.size.with_noun("statement", "statements")}"
  </span>
}

view ReportLine(line: Line) {
  live is_selected =
    line.statement.subjects.any(it => workspace.outline.contains(it.at, workspace.selected))

  fn open() {
    (at, slot) = line.source()
    editing.open_sentence(at, slot)
  }

  <span
    class="sentence"
    class.gap={line.is_gap()}
    class.selected={@is_selected}
    data-mark={line.statement.finding.mark().name}
    role="button"
    tabindex="0"
    on.click={open()}
    on.keydown.enter.prevent={open()}
    on.keydown.space.prevent={open()}
    on.pointerenter={pointer.point_at(line.statement)}
    on.pointerleave={pointer.point_at(none)}
    on.focus={pointer.point_at(line.statement)}
    on.blur={pointer.point_at(none)}
  >
    {line.text}
  </span>
}

view Withdrawn() {
  live withdrawals = withdrawn.all(workspace.outline, workspace.case)

  if not @withdrawals.is_empty() {
    <section class="aside">
      <h3>"Withdrawn, since they'd claim too much"</h3>
      <ul class="withdrawn">
        for withdrawal in @withdrawals key (withdrawal.at, withdrawal.slot) {
          <li><s>{withdrawal.sentence}</s> " " <small>{withdrawal.reason}</small></li>
        }
      </ul>
    </section>
  }
}
