// Report Templates by Anatomy: an outline that builds a radiologist's template wording.
import widgets/tabs
import widgets/toasts
import widgets/tooltips
import ./help
import ./history
import ./keyboard
import ./outline_panel { OutlinePanel }
import ./report_panel { ReportPanel }
import ./saving
import ./top_bar { TopBar }
import ./undo_keys
import ./wording_panel { WordingPanel }

view Page() {
  <div
    class="app"
    on.keydown={keyboard.press(event)}
    on.beforeinput={undo_keys.refuse_browser_step(event)}
    on.pointerup={keyboard.end_typed_name()}
    on.focusout={history.end_typing()}
  >
    <TopBar/>
    <main>
      <tabs.Panel id="cases" class="desk">
        <OutlinePanel key={saving.library.open}/>
        <ReportPanel/>
        <WordingPanel/>
      </tabs.Panel>
    </main>
    <help.Help/>
    <toasts.ToastList/>
    <tooltips.Tooltips/>
  </div>
}
