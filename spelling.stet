// Reads what a word's spelling says: which word it is, and what punctuation it already has.
// Samples and streams are both read this way, so that their words match.
import unicode
import ./spelling/abbreviations { abbreviation_ending, is_abbreviation }
import ./spelling/characters { is_around_word, is_blank, is_closing, is_opening }
import ./spelling/endings { Ending, MarkEnding, ending_of }
import ./spelling/footnotes { without_footnotes }
import ./spelling/keys { key_of, leading_signs }

// What a word is, taken by itself. All but the first have only punctuation and blanks.
pub type Form =
  | word(Ending)
  | lone_mark(MarkEnding)
  | opener          // An opening quote or bracket.
  | closer          // A closing quote or bracket.
  | straight_quote  // A `"`, which the words before it will show to be an opener or a closer.
  | filler          // A blank, or anything else that isn't paired, such as `'`. It takes no mark.

// The key is the word without its case or the punctuation around it. It's empty if there's no word.
pub data Spelling { key: Text, form: Form }

// `abbreviations` holds the keys of words such as "Dr.".
pub fn spelling_of(written: Str, abbreviations: Set<Text>) -> Spelling {
  shortened = without_footnotes(written)
  word: Str = if shortened is some(text) { text } else { written }
  (head, tail) = unicode.split_suffix_where(word, is_around_word)
  (_, core) = unicode.split_prefix_where(head, is_around_word)
  key = key_of(if core.is_empty() { leading_signs(word) } else { core })
  if key.is_empty() { return Spelling { key, form: form_alone(tail) } }

  ending = ending_of(tail, is_alone: false)
  is_shortened = ending == :given(:period) and is_abbreviation(core, key, abbreviations)
  Spelling { key, form: :word(if is_shortened { abbreviation_ending(tail) } else { ending }) }
}

// Reads punctuation that has no word with it. No two of the arms overlap.
fn form_alone(marks: Str) -> Form {
  ending = ending_of(marks, is_alone: true)
  match (ending, marks.chars.any(is_opening), marks.chars.any(is_closing)) {
    (:given(_) | :dots | :exclamation, _, _) => :lone_mark(ending)
    (:bare, _, true) => :closer
    (:bare, true, false) | (:unfinished, true, _) => :opener
    (:bare, false, false) => if is_straight_quote(marks) { :straight_quote } else { :filler }
    (:unfinished, false, _) => :filler
  }
}

fn is_straight_quote(word: Str) -> Bool { word.char_list().filter(c => not is_blank(c)) == ['"'] }
