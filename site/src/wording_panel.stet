// The third panel, which has the selected part's wording or else the template's gaps.
import widgets/tabs
import ./editing { Pane }
import ./gap_list { GapList }
import ./gaps
import ./part_editor { PartEditor }
import ./twins
import ./workspace

pub view WordingPanel() {
  live all_gaps = gaps.all(workspace.outline)
  live all_twins = twins.all(workspace.names)
  live count = @all_gaps.size + @all_twins.size

  <section class="panel" aria-label="Wording">
    <tabs.Tabs
      id="pane"
      class="pane-tabs"
      aria-label="Wording"
      items={Pane.all}
      selected={editing.pane}
      on.select={editing.show(value)}
    >
      view label(pane) {
        match pane {
          :wording => "Wording"
          :gaps => {
            "Gaps "
            <span class="badge" class.warning={@count > 0}>"{@count}"</span>
          }
        }
      }
    </tabs.Tabs>
    <tabs.Panel id="pane" class="scrolls pane">
      match editing.pane {
        :wording => <PartEditor
          key={workspace.outline.id(workspace.selected)}
          at={workspace.selected}
        />
        :gaps => <GapList gaps={@all_gaps} twins={@all_twins}/>
      }
    </tabs.Panel>
  </section>
}
