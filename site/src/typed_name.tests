// Returns whether each of the keys was part of a name, if they're pressed this far apart.
fn taken(keys: [Str], gap_ms: F64) -> List<Bool> {
  var typed = TypedName(), answers = List<Bool>()
  for index, key in keys {
    answers.push(typed.press(KeyEvent { key, time_stamp: F64(index) * gap_ms }))
  }

  answers
}

test "a name lasts until a whole second passes with no key" {
  expect taken(["1", "T", "1", "2"], 999.0) == [false, true, true, true]
  expect taken(["1", "T", "1", "2"], 1000.0) == [false, true, false, false]
}

test "an arrow ends a name, but the keys that are pressed on the way through one don't" {
  expect taken(["L", "ArrowLeft", "4"], 600.0) == [true, false, false]
  for key in ["Shift", "CapsLock", "Dead", "Backspace"] {
    expect taken(["L", key, "4"], 600.0) == [true, false, true]
  }
}

test character {
  KeyEvent { key: "Я", shift: true }           => 'Я'
  KeyEvent { key: "ł", ctrl: true, alt: true } => 'ł'
  KeyEvent { key: "ø", alt: true }             => 'ø'
  KeyEvent { key: "d", alt: true }             => none
  KeyEvent { key: "z", ctrl: true }            => none
  KeyEvent { key: "z", meta: true }            => none
}
