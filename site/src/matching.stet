// Decides which exceptions can share a sentence, as in "The liver and spleen are not seen."
import unicode
import ./findings { Finding }
import ./outline { Outline }
import ./rules { suits }
import ./subject { Subject }
import ./whole_words
import ./wording { Wording }

// Returns the sentence that the subject borrows for this finding, if other parts could join it
// there.
pub fn shareable(outline: Outline, subject: Subject, finding: Finding) -> Wording? {
  claim if result is some(found) {
    found == wording.find(outline, subject, finding.mark())
      and found.slot is :abnormal | :unseen
      and found.at != subject.at
      and not found.sentence.has(:side)
      and not found.sentence.has_word_for_both()
      and not found.sentence.has_singular_verb()
      and suits_several(finding)
  }

  if not suits_several(finding) { return none }

  found = try wording.find(outline, subject, finding.mark())
  speaks_of_sides = found.sentence.has(:side) or found.sentence.has_word_for_both()
  if found.at == subject.at or speaks_of_sides or found.sentence.has_singular_verb() { return none }

  found
}

// Parts that borrow from one region for one finding have the same sentence, so it suits them all.
pub proof fn is_lent_alike(outline: Outline, first: Subject, other: Subject, finding: Finding) {
  require first.at < outline.size() and other.at < outline.size()
  claim if shareable(outline, first, finding) is some(found)
      and shareable(outline, other, finding)?.at == found.at {
    suits(outline, found, other, finding.mark())
  }
}

fn suits_several(finding: Finding) -> Bool {
  match finding {
    :abnormal(description) => not is_counted(description)
    :unseen => true
    :normal | :unreviewed => false
  }
}

// "The liver and spleen show a cyst" would read as one cyst. An empty description is read out as
// "an abnormality".
fn is_counted(description: Str) -> Bool {
  key = whole_words.key(description)
  word = key.trim().cut(' ').0
  first = word.chars.list().first() else return true
  word is "a" | "an" or unicode.is_digit(first)
}
