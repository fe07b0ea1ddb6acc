// Finds where one of her sentences ends and the next begins.
import unicode
import ./whole_words

// These lead on to something, which may well have a capital, as in "cf. CT".
const leading_abbreviations = ["e.g.", "i.e.", "cf.", "incl.", "vs."]

// These can be a sentence's last word, so they end it if a capital follows.
const other_abbreviations = ["approx.", "max."]

// Splits text that has plain spaces into sentences, and leaves nothing out. The space between two
// goes with the second.
pub fn sentences(text: Str) -> List<Str> {
  var found = List<Str>(), start = 0, gap_start = 0
  for (at, letter) in unicode.char_indices(text) {
    // Most of the text is small letters inside words, which can't begin a sentence.
    if at == gap_start and letter is 'a'..='z' {
      gap_start += 1
      continue
    }

    if is_between_sentences(letter) { continue }

    gap = text[gap_start..at]
    if gap_start > 0 and ends_a_sentence(text, gap_start, gap, letter) {
      end = gap_start + closing_part(gap).size
      found.push(text[start..end])
      start = end
    }

    gap_start = at + letter.utf8_size()
  }

  found.push(text[start..])
  found
}

// A space, a closing bracket or a closing quotation mark.
pub fn is_between_sentences(letter: Char) -> Bool {
  letter is ' ' | '\n' | '"' | '\''
    or unicode.category(letter) is :close_punctuation | :final_punctuation
}

// Returns what comes before the last spaces. A straight quotation mark after those opens something.
fn closing_part(gap: Str) -> Str {
  spaced = unicode.split_suffix_where(gap, letter => not letter.is_space()).0
  if spaced.is_empty() { gap } else { unicode.split_suffix_where(spaced, it => it.is_space()).0 }
}

// `gap` is the run of such characters that begins at `at`, and `next` is what follows it.
fn ends_a_sentence(text: Str, at: Size, gap: Str, next: Char) -> Bool {
  if gap.has('\n') and unicode.is_upper(next) { return true }
  if text[at - 1] is not '.' | '!' | '?' { return false }

  // A stop is followed by a capital or by a space, and each has its own test for an abbreviation.
  // Only the first finds one in "[cf.", so a single test would move the end in "[cf. CT]".
  (unicode.is_upper(next) and not is_in_leading_abbreviation(text, at - 1))
    or (text[at] is ' ' | '\n' and not ends_in_abbreviation(text[..at]))
}

// Before a space the abbreviation is complete, so it has to be all that's there since the last
// space, apart from round brackets.
fn ends_in_abbreviation(text: Str) -> Bool {
  word = unicode.split_suffix_where(text, it => not it.is_space()).1
  bare = word.lower_ascii().replace("(", "")
  leading_abbreviations.has(bare) or other_abbreviations.has(bare)
}

// Before a capital the stop may be in the middle of one, as in "E.G.", so this looks on both sides
// of it. Anything but a letter or a digit can come before the abbreviation.
fn is_in_leading_abbreviation(text: Str, stop: Size) -> Bool {
  for abbreviation in leading_abbreviations {
    for from in max(stop + 1 - abbreviation.size, 0)..stop {
      letters = text.bytes[from..min(from + abbreviation.size, text.size)]
      if letters.equals_no_case_ascii(abbreviation)
          and whole_words.last_word(text[..from]).is_empty() {
        return true
      }
    }
  }

  false
}

expect sentences("Intact (e.g. no tear).\nA 1.5 cm climax. Why?")
  == ["Intact (e.g. no tear).", "\nA 1.5 cm climax.", " Why?"]

expect sentences("Clear (or not. ) No cyst.No gas") == ["Clear (or not. )", " No cyst.", "No gas"]

expect sentences("(cf. CT) [cf.CT] E.G. No") == ["(cf. CT) [cf.CT] E.G. No"]
expect sentences("[cf. CT] 2 max. by 3 max. No") == ["[cf.", " CT] 2 max. by 3 max.", " No"]
