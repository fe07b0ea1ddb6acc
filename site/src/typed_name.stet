// A name that she's typing, which in the outline goes to its row. The tree keeps one too, but an
// arrow doesn't end that one, a digit can begin it, and it lapses in less than a second.
import unicode
import widgets/list_keys { Typeahead }

const pause_ms = 1000.0

pub type TypedName { letters: List<Char> = [], last_key_at: F64 = 0.0 }

pub fn TypedName.new() -> TypedName { TypedName {} }

pub fn TypedName.end(edit self) { @letters.clear() }

// Returns whether the key is part of a name, in which case it must do nothing else.
pub fn TypedName.press(edit self, key: KeyEvent) -> Bool {
  if key.time_stamp - @last_key_at >= pause_ms or key.key.starts_with("Arrow") { @end() }
  @last_key_at = key.time_stamp

  typed = character(key) else return false
  if @letters.is_empty() and not unicode.is_letter(typed) { return false }

  // Typing takes the focus to the tree, so if it's on a button, she has gone there to press it.
  if typed == ' ' and not key.target_is_self { return false }

  @letters.push(typed)
  true
}

// Returns what the key types, unless it's a command.
pub fn character(key: KeyEvent) -> Char? {
  [typed] = key.key.chars.list() else return none

  // Ctrl with Alt is AltGr, and on a Mac, Alt by itself types letters such as "ø".
  is_command = key.meta or if key.ctrl { not key.alt } else { key.alt and typed <= '~' }
  if is_command { none } else { typed }
}

// Returns the row that the name leads to from the current one, just as the tree would choose it.
pub fn TypedName.row(self, current: Size, labels: [Text]) -> Size? {
  var search = Typeahead()
  for letter in @letters { _ = search.add("{letter}", 0.0) }
  search.item_named(current, labels.size, row => labels[row])
}
