// Makes the key by which a word is matched with the samples.
import unicode
import ./characters { is_blank, is_quote_or_bracket }
import ./endings { ending_of }

// Turkish pairs i with İ and ı with I, so all four are one letter. `name_key` turns İ into an i and
// a combining dot, U+0307.
pub fn key_of(core: Str) -> Text {
  if core.is_ascii() { return core.lower_ascii() }
  key = unicode.name_key(core.replace("’", "'"))
  if not key.chars.any(c => c is 'ı' | '\u{307}') { return key }
  unicode.nfc(key.replace("ı", "i").replace("i\u{307}", "i"))
}

// A sign such as "%", "&" or an emoji is no part of a word beside it, but on its own it is a word.
pub fn leading_signs(word: Str) -> Str {
  (_, rest) = unicode.split_prefix_where(word, c => is_blank(c) or is_quote_or_bracket(c))
  (signs, _) = unicode.split_prefix_where(rest, is_sign)
  signs
}

fn is_sign(c: Char) -> Bool {
  not is_blank(c) and not is_quote_or_bracket(c) and ending_of("{c}", is_alone: true) == :bare
}
