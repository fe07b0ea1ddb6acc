// The bar along the top, which chooses the template.
import icons { Icon }
import ./case_bar { CaseBar }
import ./help
import ./history
import ./saving
import ./template_menu { FileButtons, TemplateMenu }
import ./workspace

pub view TopBar() {
  <header class="top-bar">
    <h1><Icon name={icons.list_tree}/><span>"Report Templates by Anatomy"</span></h1>
    <select
      aria-label="Template"
      value={saving.library.open}
      on.change={workspace.show_template(value)}
    >
      for index, template in saving.library.templates key index {
        <option value={index}>{template.name}</option>
      }
    </select>
    <TemplateMenu/>
    <CaseBar/>
    <div class="tools">
      <FileButtons/>
      <button
        class="ghost icon"
        aria-label="Undo"
        data-tip="Undo"
        disabled={not history.can_undo}
        on.click={workspace.undo()}
      >
        <Icon name={icons.undo_2}/>
      </button>
      <button
        class="ghost icon"
        aria-label="Redo"
        data-tip="Redo"
        disabled={not history.can_redo}
        on.click={workspace.redo()}
      >
        <Icon name={icons.redo_2}/>
      </button>
      <button
        class="ghost icon"
        aria-label="How it works"
        data-tip="How it works"
        on.click={help.open()}
      >
        <Icon name={icons.circle_question_mark}/>
      </button>
    </div>
  </header>
  if saving.has_failed {
    <p class="alert danger" role="alert">
      "This browser couldn't save your changes. Download the template to keep them."
    </p>
  } else if saving.is_unreadable {
    <p class="alert warning" role="alert">
      "The templates saved in this browser couldn't be read, so these are the samples."
    </p>
  }
}
