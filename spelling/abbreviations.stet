// Tells the period of an abbreviation or of initials from one that ends a sentence.
import unicode
import ./characters { has_case, is_accent, is_around_word, is_dash, is_joiner }
import ./endings { Ending, ending_of }

// `core` is the word without the punctuation around it, and `abbreviations` holds keys.
pub fn is_abbreviation(core: Str, key: Str, abbreviations: Set<Text>) -> Bool {
  abbreviations.has(key)
    or is_initials(core)
    or ends_in_listed(key, abbreviations)
    or ends_in_initials(core)
}

// Reads a tail whose last mark is a period. It's the abbreviation's own only if it comes first.
pub fn abbreviation_ending(tail: Str) -> Ending {
  rest = tail.strip_prefix(".") else return :given(:period)
  match ending_of(rest, is_alone: false) {
    :bare => :dots
    :unfinished if rest.chars.any(is_dash) => :unfinished
    else => :given(:period)
  }
}

// Whether this looks like "him—mr". A listed word may have hyphens of its own, and looking up what
// follows each one would take quadratic time in a long word.
fn ends_in_listed(key: Str, abbreviations: Set<Text>) -> Bool {
  key.chars.any(is_joiner)
    and abbreviations.any(listed => key.strip_suffix(listed) is some(front) and ends_in_join(front))
}

// Whether this looks like "non-U.S" or "10:30a.m". One letter isn't enough, as in "USB-C".
fn ends_in_initials(core: Str) -> Bool {
  (front, last) = core.cut_last('.')
  last_part = last else return false
  (before, parts) =
    unicode.split_suffix_where(front, c => c == '.' or unicode.is_letter(c) or is_accent(c))
  (_, digits) = unicode.split_suffix_where(before, unicode.is_digit)
  (ends_in_join(before) or not digits.is_empty()) and is_initials("{parts}.{last_part}")
}

// A quote or bracket may follow the join, as in "said—“Mr.".
fn ends_in_join(front: Str) -> Bool {
  (_, between) = unicode.split_suffix_where(front, is_around_word)
  between.chars.any(is_joiner)
}

// Whether this looks like "J", "p.m", "Ph.D" or "J.-P". Many more sentences end with "I" than names
// have it.
fn is_initials(core: Str) -> Bool {
  if not core.has('.') {
    return core is not "I" | "i" | "ı" and is_letters(core, at_most: 1) and core.chars.any(has_case)
  }

  core.split('.').all(part => is_letters(part.trim_prefix("-"), at_most: 2))
}

// A letter's accents and vowel signs aren't counted.
fn is_letters(part: Str, at_most: Int) -> Bool {
  letters = part.char_list().filter(c => not is_accent(c))
  1 <= letters.size <= at_most and letters.all(unicode.is_letter)
}
