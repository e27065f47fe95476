// Finds the footnotes after a word's punctuation, as in "left.[2]" or "left?¹²".
import ./characters { is_around_word, is_opening, is_punctuation, is_superscript_digit }

// Removes the footnotes that are among or after the punctuation at a word's end. Most words can't
// have one, and for those it returns none, to save copying them.
pub fn without_footnotes(word: Str) -> Text? {
  if not word.chars.any(c => c == '[' or is_superscript_digit(c)) { return none }

  // The word so far is its first `head_size` characters, and then the punctuation in `tail`.
  chars = word.char_list()
  var head_size = 0, tail = List<Char>(), at = 0
  while at < chars.size {
    c = chars[at]
    if footnote_size(chars[at..]) is some(size) {
      at += size
    } else {
      is_in_tail = if tail.is_empty() { can_have_footnote(c) } else { is_around_word(c) }
      if is_in_tail { tail.push(c) } else { tail.clear() }
      at += 1
    }

    if tail.is_empty() { head_size = at }
  }

  var text = ""
  for c in chars[..head_size] + tail { text.push_char(c) }
  text
}

// The size of the "[12]" or the one superscript digit that these characters begin with.
fn footnote_size(chars: [Char]) -> Size? {
  claim if result is some(size) { 0 < size <= chars.size }

  first = try chars.first()
  if is_superscript_digit(first) { return 1 }
  if first != '[' { return none }
  digits = try chars[1..].find_where(c => c is not '0'..='9')
  if digits > 0 and chars[digits + 1] == ']' { digits + 2 } else { none }
}

// What follows an opening quote or bracket, as in "([1])", is the word itself.
fn can_have_footnote(c: Char) -> Bool { is_punctuation(c) and not is_opening(c) }
