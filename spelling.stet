// Reads what a word's spelling says: which word it is, and what punctuation it already has.
// Samples and streams are both read this way, so that their words match.
import unicode
import ./marks { Mark }

pub type GivenMark = Mark where it != :nothing

// The punctuation at the end of a word.
pub type Ending =
  | bare              // There is none, so a mark may be added.
  | given(GivenMark)  // It counts as this mark.
  | dots              // An abbreviation's period or an ellipsis, which may end a sentence or not.
  | exclamation       // It ends the sentence, which may be a statement or a question.
  | unfinished        // A hyphen, an opening bracket or a ¿ shows that no mark belongs here.

pub type MarkEnding = Ending where it is :given(_) | :dots | :exclamation

// What a word is, taken by itself. All but the first have only punctuation and blanks.
pub type Form =
  | word(Ending)
  | lone_mark(MarkEnding)
  | opener          // An opening quote or bracket.
  | closer          // A closing quote or bracket.
  | straight_quote  // A `"`, which the words before it will show to be an opener or a closer.
  | filler          // A blank, or anything else that isn't paired, such as `'`. It takes no mark.

// The key is the word without its case or the punctuation around it. It's empty if there's no word.
pub data Spelling { key: Text, form: Form }

// `abbreviations` holds the keys of words such as "Dr.".
pub fn spelling_of(written: Str, abbreviations: Set<Text>) -> Spelling {
  shortened = without_footnotes(written)
  word: Str = if shortened is some(text) { text } else { written }
  (head, tail) = unicode.split_suffix_where(word, is_around_word)
  (_, core) = unicode.split_prefix_where(head, is_around_word)
  key = key_of(if core.is_empty() { leading_signs(word) } else { core })
  if key.is_empty() { return Spelling { key, form: form_alone(tail) } }

  ending = ending_of(tail, is_alone: false)
  is_shortened = ending == :given(:period) and is_abbreviation(core, key, abbreviations)
  Spelling { key, form: :word(if is_shortened { abbreviation_ending(tail) } else { ending }) }
}

// Reads punctuation that has no word with it. No two of the arms overlap.
fn form_alone(marks: Str) -> Form {
  ending = ending_of(marks, is_alone: true)
  match (ending, marks.chars.any(is_opening), marks.chars.any(is_closing)) {
    (:given(_) | :dots | :exclamation, _, _) => :lone_mark(ending)
    (:bare, _, true) => :closer
    (:bare, true, false) | (:unfinished, true, _) => :opener
    (:bare, false, false) => if is_straight_quote(marks) { :straight_quote } else { :filler }
    (:unfinished, false, _) => :filler
  }
}

// Turkish pairs i with İ and ı with I, so all four are one letter. `name_key` turns İ into an i and
// a combining dot.
fn key_of(core: Str) -> Text {
  if core.is_ascii() { return core.lower_ascii() }
  key = unicode.name_key(core.replace("’", "'"))
  if not key.chars.any(c => c is 'ı' | '\u{307}') { return key }
  unicode.nfc(key.replace("ı", "i").replace("i\u{307}", "i"))
}

// Removes the footnotes that are among or after the punctuation at a word's end. Most words can't
// have one, and for those it returns none, to save copying them.
fn without_footnotes(word: Str) -> Text? {
  if not word.chars.any(c => c == '[' or is_superscript_digit(c)) { return none }

  // The word so far is its first `head_size` characters, and then the punctuation in `tail`.
  chars = word.char_list()
  var head_size = 0, tail = List<Char>(), at = 0
  while at < chars.size {
    c = chars[at]
    if footnote_size(chars[at..]) is some(size) {
      at += size
    } else {
      is_in_tail = if tail.is_empty() { can_have_footnote(c) } else { is_around_word(c) }
      if is_in_tail { tail.push(c) } else { tail.clear() }
      at += 1
    }

    if tail.is_empty() { head_size = at }
  }

  var text = ""
  for c in chars[..head_size] + tail { text.push_char(c) }
  text
}

// The size of the "[12]" or the one superscript digit that these characters begin with.
fn footnote_size(chars: [Char]) -> Size? {
  claim if result is some(size) { 0 < size <= chars.size }

  first = try chars.first()
  if is_superscript_digit(first) { return 1 }
  if first != '[' { return none }
  digits = try chars[1..].find_where(c => c is not '0'..='9')
  if digits > 0 and chars[digits + 1] == ']' { digits + 2 } else { none }
}

fn is_superscript_digit(c: Char) -> Bool { c is '⁰' | '¹' | '²' | '³' | '⁴'..='⁹' }

// What follows an opening quote or bracket, as in "([1])", is the word itself.
fn can_have_footnote(c: Char) -> Bool { is_punctuation(c) and not is_opening(c) }

fn is_around_word(c: Char) -> Bool { is_blank(c) or is_punctuation(c) or is_emoji(c) }

fn is_punctuation(c: Char) -> Bool { unicode.category(c).label.starts_with("P") }

// Unicode lists the digits too, since they begin keycaps.
fn is_emoji(c: Char) -> Bool { c > '\u{7f}' and emoji_chars.has(Int(c)) }

// A sign such as "%", "&" or an emoji is no part of a word beside it, but on its own it is a word.
fn leading_signs(word: Str) -> Str {
  (_, rest) = unicode.split_prefix_where(word, c => is_blank(c) or is_quote_or_bracket(c))
  (signs, _) = unicode.split_prefix_where(rest, is_sign)
  signs
}

fn is_sign(c: Char) -> Bool {
  not is_blank(c) and not is_quote_or_bracket(c) and ending_of("{c}", is_alone: true) == :bare
}

fn is_quote_or_bracket(c: Char) -> Bool {
  c is '"' | '\'' | '\u{ff02}' | '＇' or is_opening(c) or is_closing(c)
}

fn is_straight_quote(word: Str) -> Bool { word.char_list().filter(c => not is_blank(c)) == ['"'] }

fn is_opening(c: Char) -> Bool { unicode.category(c).label is "Ps" | "Pi" }

fn is_closing(c: Char) -> Bool { unicode.category(c).label is "Pe" | "Pf" }

// Text from right-to-left scripts, and emoji, often have an invisible character after the mark.
fn is_blank(c: Char) -> Bool {
  c.is_space() or (c > '\u{7f}' and unicode.is_default_ignorable(c))
}

// The last mark counts, even if a quote or a bracket follows it. `is_alone` says that the tail is
// the whole word.
fn ending_of(tail: Str, is_alone: Bool) -> Ending {
  var ending = Ending.bare, previous = ' '
  for c in tail.chars {
    ending = match c {
      '.' if previous == '.' => :dots
      '…' | '‥' | '︙' | '᠁' => :dots
      '!' | '！' if ending == :given(:question) => ending
      '!' | '！' | '‼' | '﹗' | '︕' | '\u{7f9}' | '᥄' | '⹓' => :exclamation
      '.' => :given(:period)
      '?' | '？' | '﹖' | '︖' | '؟' | '⸮' | '‽' | '⁇' | '⁈' | '⁉' | '\u{37e}' => :given(:question)
      '፧' | '᥅' | '꘏' | '꛷' | '⹔' | '𑅃' => :given(:question)
      ',' | '՝' | '၊' | '–' | '—' | '―' | '‒' | '⸺' | '⸻' => :given(:comma)
      '-' if is_alone or previous == '-' => :given(:comma)
      '¿' | '¡' if ending == :bare => :unfinished
      else => ending_after_other(ending, c)
    }

    previous = c
  }

  ending
}

// Every other character goes by what Unicode says of it.
fn ending_after_other(before: Ending, c: Char) -> Ending {
  if sentence_marks.has(Int(c)) { return :given(:period) }
  if clause_marks.has(Int(c)) { return :given(:comma) }
  match unicode.category(c) {
    :dash_punctuation | :open_punctuation if before == :bare => :unfinished
    :close_punctuation if before == :unfinished => :bare
    else => before
  }
}

const sentence_marks = chars_with("Sentence_Terminal")
const clause_marks = chars_with("Terminal_Punctuation")
const emoji_chars = chars_with("Emoji")

fn chars_with(property: Str) -> Set<Int> {
  var codes = Set<Int>()
  ranges = unicode.property_ranges(property) else panic("Unicode has no such property")
  for at in 1..ranges.size by 2 {
    for code in ranges[at - 1]..=ranges[at] { codes.add(code) }
  }

  codes
}

// Reads a tail whose last mark is a period. It's the abbreviation's own only if it comes first.
fn abbreviation_ending(tail: Str) -> Ending {
  rest = tail.strip_prefix(".") else return :given(:period)
  match ending_of(rest, is_alone: false) {
    :bare => :dots
    :unfinished if rest.chars.any(is_dash) => :unfinished
    else => :given(:period)
  }
}

fn is_abbreviation(core: Str, key: Str, abbreviations: Set<Text>) -> Bool {
  abbreviations.has(key)
    or is_initials(core)
    or ends_in_listed(key, abbreviations)
    or ends_in_initials(core)
}

// Whether this looks like "him—mr". A listed word may have hyphens of its own, and looking up what
// follows each one would take quadratic time in a long word.
fn ends_in_listed(key: Str, abbreviations: Set<Text>) -> Bool {
  key.chars.any(is_joiner)
    and abbreviations.any(listed => key.strip_suffix(listed) is some(front) and ends_in_join(front))
}

// Whether this looks like "non-U.S" or "10:30a.m". One letter isn't enough, as in "USB-C".
fn ends_in_initials(core: Str) -> Bool {
  (front, last) = core.cut_last('.')
  last_part = last else return false
  (before, parts) =
    unicode.split_suffix_where(front, c => c == '.' or unicode.is_letter(c) or is_accent(c))
  (_, digits) = unicode.split_suffix_where(before, unicode.is_digit)
  (ends_in_join(before) or not digits.is_empty()) and is_initials("{parts}.{last_part}")
}

// A quote or bracket may follow the join, as in "said—“Mr.".
fn ends_in_join(front: Str) -> Bool {
  (_, between) = unicode.split_suffix_where(front, is_around_word)
  between.chars.any(is_joiner)
}

fn is_joiner(c: Char) -> Bool { c is '/' | '\u{ff0f}' or is_dash(c) }

// This includes hyphens.
fn is_dash(c: Char) -> Bool { unicode.category(c) == :dash_punctuation }

// Whether this looks like "J", "p.m", "Ph.D" or "J.-P". Many more sentences end with "I" than names
// have it.
fn is_initials(core: Str) -> Bool {
  if not core.has('.') {
    return core is not "I" | "i" | "ı" and is_letters(core, at_most: 1) and core.chars.any(has_case)
  }

  core.split('.').all(part => is_letters(part.trim_prefix("-"), at_most: 2))
}

// A letter's accents and vowel signs aren't counted.
fn is_letters(part: Str, at_most: Int) -> Bool {
  letters = part.char_list().filter(c => not is_accent(c))
  1 <= letters.size <= at_most and letters.all(unicode.is_letter)
}

fn has_case(c: Char) -> Bool { unicode.category(c).label is "Lu" | "Ll" | "Lt" }

fn is_accent(c: Char) -> Bool { unicode.category(c).label.starts_with("M") }
