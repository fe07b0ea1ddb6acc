// Report Templates by Anatomy: an outline that builds a radiologist's template wording.
import widgets/tooltips
import ./outline_panel { OutlinePanel }
import ./report_panel { ReportPanel }
import ./top_bar { TopBar }

view Page() {
  <div class="app">
    <TopBar/>
    <main class="desk">
      <OutlinePanel/>
      <ReportPanel/>
    </main>
    <tooltips.Tooltips/>
  </div>
}
