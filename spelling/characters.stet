// The classes of characters that a word is read by.
import unicode

const fullwidth_quote = '\u{ff02}'
const fullwidth_apostrophe = '\u{ff07}'
const fullwidth_slash = '\u{ff0f}'

// What may stand before or after a word without being part of its key.
pub fn is_around_word(c: Char) -> Bool { is_blank(c) or is_punctuation(c) or is_emoji(c) }

// Text from right-to-left scripts, and emoji, often have an invisible character after the mark.
pub fn is_blank(c: Char) -> Bool {
  c.is_space() or (c > '\u{7f}' and unicode.is_default_ignorable(c))
}

pub fn is_punctuation(c: Char) -> Bool { unicode.category(c).label.starts_with("P") }

// Unicode lists the digits too, since they begin keycaps.
fn is_emoji(c: Char) -> Bool { c > '\u{7f}' and emoji_chars.has(Int(c)) }

// These two are for quotes and brackets that show which way they face.
pub fn is_opening(c: Char) -> Bool { unicode.category(c).label is "Ps" | "Pi" }

pub fn is_closing(c: Char) -> Bool { unicode.category(c).label is "Pe" | "Pf" }

pub fn is_quote_or_bracket(c: Char) -> Bool {
  c is '"' | '\''
    or c == fullwidth_quote
    or c == fullwidth_apostrophe
    or is_opening(c)
    or is_closing(c)
}

// This includes hyphens.
pub fn is_dash(c: Char) -> Bool { unicode.category(c) == :dash_punctuation }

// What can join an abbreviation to the word before it.
pub fn is_joiner(c: Char) -> Bool { c == '/' or c == fullwidth_slash or is_dash(c) }

pub fn is_superscript_digit(c: Char) -> Bool { c is '⁰' | '¹' | '²' | '³' | '⁴'..='⁹' }

pub fn has_case(c: Char) -> Bool { unicode.category(c).label is "Lu" | "Ll" | "Lt" }

pub fn is_accent(c: Char) -> Bool { unicode.category(c).label.starts_with("M") }

pub fn can_end_sentence(c: Char) -> Bool { sentence_marks.has(Int(c)) }

// This includes those that can end a sentence.
pub fn can_end_clause(c: Char) -> Bool { clause_marks.has(Int(c)) }

const sentence_marks = chars_with("Sentence_Terminal")
const clause_marks = chars_with("Terminal_Punctuation")
const emoji_chars = chars_with("Emoji")

fn chars_with(property: Str) -> Set<Int> {
  var codes = Set<Int>()
  ranges = unicode.property_ranges(property) else panic("Unicode has no such property")
  for at in 1..ranges.size by 2 {
    for code in ranges[at - 1]..=ranges[at] { codes.add(code) }
  }

  codes
}
