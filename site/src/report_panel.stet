// The prose that the open case gives.
import ./descriptions { Descriptions }
import ./prose { Line }
import ./workspace

pub view ReportPanel() {
  <section class="panel report" aria-label="Report">
    <header><h2>"Report"</h2></header>
    <article class="paper">
      if workspace.paragraphs.is_empty() {
        <p class="nothing">"Nothing has been reviewed yet. Mark a part to begin the report."</p>
      }
      for index, paragraph in workspace.paragraphs key index {
        <p>
          for place, line in paragraph.lines key place { <Sentence line={line}/> " " }
        </p>
      }
    </article>
    <Descriptions/>
  </section>
}

view Sentence(line: Line) {
  <span class="sentence" class.gap={line.is_gap()} data-mark={line.statement.finding.mark().name}>
    {line.text}
  </span>
}
