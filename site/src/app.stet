// Report Templates by Anatomy: an outline that builds a radiologist's template wording.
import widgets/tabs
import widgets/toasts
import widgets/tooltips
import ./outline_panel { OutlinePanel }
import ./part_editor { PartEditor }
import ./report_panel { ReportPanel }
import ./top_bar { TopBar }
import ./workspace

view Page() {
  <div class="app" on.focusout={workspace.end_typing()}>
    <TopBar/>
    <main>
      <tabs.Panel id="cases" class="desk">
        <OutlinePanel key={workspace.library.open}/>
        <ReportPanel/>
        <section class="panel" aria-label="Wording">
          <header><h2>"Wording"</h2></header>
          <div class="scrolls">
            <PartEditor key={workspace.outline.id(workspace.selected)} at={workspace.selected}/>
          </div>
        </section>
      </tabs.Panel>
    </main>
    <toasts.ToastList/>
    <tooltips.Tooltips/>
  </div>
}
