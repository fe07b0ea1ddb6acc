// Report Templates by Anatomy: an outline that builds a radiologist's template wording.
import widgets/toasts
import widgets/tooltips
import ./outline_panel { OutlinePanel }
import ./report_panel { ReportPanel }
import ./top_bar { TopBar }
import ./workspace

view Page() {
  <div class="app" on.focusout={workspace.end_typing()}>
    <TopBar/>
    <main class="desk">
      <OutlinePanel/>
      <ReportPanel/>
    </main>
    <toasts.ToastList/>
    <tooltips.Tooltips/>
  </div>
}
