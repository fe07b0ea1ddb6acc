// Report Templates by Anatomy: an outline that builds a radiologist's template wording.
import widgets/tooltips
import ./outline_panel { OutlinePanel }
import ./report_panel { ReportPanel }

view Page() {
  <div class="app">
    <main class="desk">
      <OutlinePanel/>
      <ReportPanel/>
    </main>
    <tooltips.Tooltips/>
  </div>
}
