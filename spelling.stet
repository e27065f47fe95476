// Reads what a word's spelling says: which word it is, and what punctuation it already has.
// Samples and streams are both read this way, so that their words match.
import unicode
import ./marks { Mark }

// The punctuation at the end of a word.
pub type Ending =
  | bare         // There is none, so a mark may be added.
  | given(Mark)  // It counts as this mark. A hyphen counts as `nothing`.
  | dots         // An abbreviation's period or an ellipsis, which may or may not end the sentence.
  | closer       // A closing quote or bracket on its own, which ends as the word before it does.

// The key is the word without its case or the punctuation around it. It's empty if there's no word.
pub data Spelling { key: Text, ending: Ending }

// `abbreviations` holds the keys of words such as "Dr.".
pub fn spelling_of(word: Str, abbreviations: Set<Text>) -> Spelling {
  (head, tail) = unicode.split_suffix_where(word, is_around_word)
  (_, core) = unicode.split_prefix_where(head, is_around_word)
  key = key_of(if core.is_empty() { leading_signs(word) } else { core })
  ending: Ending = match ending_of(tail, is_alone: key.is_empty()) {
    :given(:period) if is_one_period(tail) and (abbreviations.has(key) or is_initials(core)) =>
      :dots

    // Any other quote may be an opening one, which takes no mark.
    :bare if key.is_empty() => if tail.chars.any(is_closing) { :closer } else { :given(:nothing) }
    other => other
  }

  Spelling { key, ending }
}

// Whether this is a mark, or a closing quote or bracket, that was sent as a word of its own. It
// belongs to the word before, so no mark goes between them.
pub fn Spelling.is_lone_mark(self) -> Bool { @key.is_empty() and @ending != :given(:nothing) }

fn key_of(core: Str) -> Text {
  if core.is_ascii() { core.lower_ascii() } else { unicode.name_key(core.replace("’", "'")) }
}

fn is_around_word(c: Char) -> Bool {
  is_blank(c) or unicode.category(c).label.starts_with("P") or is_emoji(c)
}

// Unicode lists the digits too, since they begin keycaps.
fn is_emoji(c: Char) -> Bool { c > '\u{7f}' and emoji_chars.has(Int(c)) }

// A sign such as "%", "&" or an emoji is no part of a word beside it, but on its own it is a word.
fn leading_signs(word: Str) -> Str {
  (_, rest) = unicode.split_prefix_where(word, c => is_blank(c) or is_quote_or_bracket(c))
  (signs, _) = unicode.split_prefix_where(rest, is_sign)
  signs
}

fn is_sign(c: Char) -> Bool {
  not is_quote_or_bracket(c) and ending_of("{c}", is_alone: true) == :bare
}

fn is_quote_or_bracket(c: Char) -> Bool {
  c is '"' | '\'' | '\u{ff02}' | '＇' or unicode.category(c).label is "Ps" | "Pi" or is_closing(c)
}

fn is_closing(c: Char) -> Bool { unicode.category(c).label is "Pe" | "Pf" }

// Text from right-to-left scripts, and emoji, often have an invisible character after the mark.
fn is_blank(c: Char) -> Bool {
  c.is_space() or (c > '\u{7f}' and unicode.is_default_ignorable(c))
}

// The last mark counts, even if a quote or a bracket follows it. `is_alone` says that the tail is
// the whole word.
fn ending_of(tail: Str, is_alone: Bool) -> Ending {
  if is_alone and tail.chars.all(is_blank) { return :given(:nothing) }

  var ending = Ending.bare, previous = ' '
  for c in tail.chars {
    ending = match c {
      '.' if previous == '.' => :dots
      '…' | '‥' | '︙' | '᠁' => :dots
      '!' | '！' if ending == :given(:question) => ending
      '.' | '!' => :given(:period)
      '?' | '？' | '﹖' | '︖' | '؟' | '⸮' | '‽' | '⁇' | '⁈' | '⁉' | '\u{37e}' => :given(:question)
      '፧' | '᥅' | '꘏' | '꛷' | '⹔' | '𑅃' => :given(:question)
      ',' | '՝' | '၊' | '–' | '—' | '―' | '‒' | '⸺' | '⸻' => :given(:comma)
      '-' if is_alone or previous == '-' => :given(:comma)
      '¿' | '¡' if ending == :bare => :given(:nothing)
      else => ending_after_other(ending, c)
    }

    previous = c
  }

  ending
}

// Every other character goes by what Unicode says of it.
fn ending_after_other(before: Ending, c: Char) -> Ending {
  if sentence_marks.has(Int(c)) { return :given(:period) }
  if clause_marks.has(Int(c)) { return :given(:comma) }
  match unicode.category(c) {
    :dash_punctuation | :open_punctuation if before == :bare => :given(:nothing)
    :close_punctuation if before == :given(:nothing) => :bare
    else => before
  }
}

const sentence_marks = chars_with("Sentence_Terminal")
const clause_marks = chars_with("Terminal_Punctuation")
const emoji_chars = chars_with("Emoji")

fn chars_with(property: Str) -> Set<Int> {
  var codes = Set<Int>()
  ranges = unicode.property_ranges(property) else panic("Unicode has no such property")
  for at in 1..ranges.size by 2 {
    for code in ranges[at - 1]..=ranges[at] { codes.add(code) }
  }

  codes
}

// Whether a period comes straight after the word, and nothing that would end a sentence follows it.
fn is_one_period(tail: Str) -> Bool {
  tail.strip_prefix(".") is some(rest) and ending_of(rest, is_alone: false) == :bare
}

// Whether this looks like "J", "p.m", "Ph.D" or "J.-P". Many more sentences end with "I" than names
// have it.
fn is_initials(core: Str) -> Bool {
  if not core.has('.') {
    return core != "I" and is_letters(core, at_most: 1) and core.chars.any(unicode.is_upper)
  }

  core.split('.').all(part => is_letters(part.trim_prefix("-"), at_most: 2))
}

// A letter's accents and vowel signs aren't counted.
fn is_letters(part: Str, at_most: Int) -> Bool {
  letters = part.char_list().filter(c => not unicode.category(c).label.starts_with("M"))
  1 <= letters.size <= at_most and letters.all(unicode.is_letter)
}
