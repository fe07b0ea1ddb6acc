// The sheet that explains the page.
import widgets/dialog
import widgets/shortcuts
import ./keyboard

var is_open = false

pub fn open() { @is_open = true }

pub view Help() {
  if not @is_open { return }

  <dialog.Dialog class="help" aria-label="How it works" on.close={@is_open = false}>
    // If Close had the focus, a short window would open on the end of the help.
    <h2 tabindex="-1" autofocus>"How it works"</h2>
    <ol>
      <li>
        <strong>"Nest the anatomy."</strong>
        " Add parts below the outline, and drag them into place."
      </li>
      <li>
        <strong>"Write the wording."</strong>
        " Give each level a normal sentence, or give a region one that lists its remaining parts."
      </li>
      <li>
        <strong>"Try cases."</strong>
        " The report uses the broadest sentence that's still true. Left and right are combined only if their findings match."
      </li>
      <li>
        <strong>"Report by exception."</strong>
        " A region's “When otherwise normal” sentence follows its exceptions and replaces its normal ones, once all of it is reviewed. A part can be ticked to keep its own sentence out of it."
      </li>
      <li>
        <strong>"Say matching exceptions once."</strong>
        " A region's parts share a sentence that they borrow, if they're all not seen or have the same description. They stay apart if the sentence speaks of sides, or if the description is empty or begins with a digit, “a” or “an”."
        ` They stay apart too if the word after {name} ends in “s”, as “is” and “shows” do, so write {is|are} to let them share.`
      </li>
      <li>
        <strong>"Answer the question first."</strong>
        " Tick “Open the report with it” in a part's editor, and the outline shows a pin beside it. Each sentence that covers a pinned part moves to an opening paragraph. An “otherwise” sentence brings its exceptions with it."
      </li>
      <li>
        <strong>"Close the gaps."</strong>
        " The Gaps tab lists whatever some case would leave without wording, and any parts that can't be told apart."
      </li>
    </ol>
    <p class="muted">
      "Templates are saved only in this browser. The samples are illustrations, and not clinical advice."
    </p>
    <shortcuts.Sheet commands={keyboard.commands}/>
    <footer><button class="primary" on.click={@is_open = false}>"Close"</button></footer>
  </dialog.Dialog>
}
