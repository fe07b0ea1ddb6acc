// Keeps the templates in the browser's storage, which every tab of the page shares.
import json
import storage
import widgets/toasts
import ./history
import ./library { Library }

const storage_key = "library"

live store =
  storage.slot(storage_key, Library.of_samples(), shows_notice: false, on.outside_change: take_in())

// What this tab last knew to be in the browser's storage.
var last_stored = Library.of_samples()

// This is what the slot holds, apart from a look that `save` has held back.
pub var library = @store.value

pub live has_failed = @store.has_failed
pub live is_unreadable = @store.is_unreadable

// Takes in anything that another tab has saved and this one hasn't heard of yet.
pub fn catch_up() { @store.read_again() }

// Undoing past another tab's change would erase it, so the history starts again there.
fn take_in() {
  if not @store.value.has_same_work(@library) { history.forget() }
  @library = @store.value
  history.end_typing()
}

// Once a save has failed, the slot stops taking in other tabs' saves, so it would write over them.
pub fn save(take saved: Library) {
  if not @store.has_failed {
    @last_stored = @library
  } else if read_stored() is some(stored) {
    // Changing the stored templates ends every other tab's Undo, which a look mustn't do.
    if saved.has_same_work(@library) and not saved.has_same_work(stored) {
      @library = saved
      return
    }

    keep_other_tabs_work(edit saved, stored)
  }

  @library = saved
  @store.set(saved)
}

fn read_stored() -> Library? {
  json.try_decode<Library>(try Storage.get(:local, storage_key))
}

fn keep_other_tabs_work(edit saved: Library, stored: Library) {
  if saved.keep_changes(@last_stored, stored) {
    history.forget()
    toasts.show("Another tab saved while this one couldn't. Its templates are kept too.")
  }

  @last_stored = stored
}
