// Reads the punctuation at the end of a word.
import unicode
import ../marks { Mark }
import ./characters { can_end_clause, can_end_sentence }

pub type GivenMark = Mark where it != :nothing

// The punctuation at the end of a word.
pub type Ending =
  | bare              // There is none, so a mark may be added.
  | given(GivenMark)  // It counts as this mark.
  | dots              // An abbreviation's period or an ellipsis, which may end a sentence or not.
  | exclamation       // It ends the sentence, which may be a statement or a question.
  | unfinished        // A hyphen, an opening bracket or a ¿ shows that no mark belongs here.

pub type MarkEnding = Ending where it is :given(_) | :dots | :exclamation

// The last mark counts, even if a quote or a bracket follows it. `is_alone` says that the tail is
// the whole word.
pub fn ending_of(tail: Str, is_alone: Bool) -> Ending {
  var ending = Ending.bare, previous = ' '
  for c in tail.chars {
    ending = match c {
      '.' => if previous == '.' { :dots } else { :given(:period) }

      // On its own, or doubled, a hyphen is a dash.
      '-' => if is_alone or previous == '-' { :given(:comma) } else { left_unfinished(ending) }

      // "?!" is still a question. The second of these is the fullwidth form.
      '!' | '！' => if ending == :given(:question) { ending } else { :exclamation }
      '¿' | '¡' => left_unfinished(ending)
      else => listed_ending(c) else ending_by_unicode(ending, c)
    }

    previous = c
  }

  ending
}

// Unicode's properties don't tell a question or an exclamation from a period, and they leave out
// ellipses, dashes and some commas. So these marks are listed, with their Unicode names.
table listed_ending(c: Char) -> Ending? {
  '\u{2026}'  => :dots  // Horizontal ellipsis
  '\u{2025}'  => :dots  // Two dot leader
  '\u{fe19}'  => :dots  // Vertical ellipsis
  '\u{1801}'  => :dots  // Mongolian ellipsis

  '\u{203c}'  => :exclamation  // Double exclamation mark
  '\u{fe57}'  => :exclamation  // Small exclamation mark
  '\u{fe15}'  => :exclamation  // Vertical exclamation mark
  '\u{7f9}'   => :exclamation  // N'Ko exclamation mark
  '\u{1944}'  => :exclamation  // Limbu exclamation mark
  '\u{2e53}'  => :exclamation  // Medieval exclamation mark

  '?'         => :given(:question)
  '\u{ff1f}'  => :given(:question)  // Fullwidth question mark
  '\u{fe56}'  => :given(:question)  // Small question mark
  '\u{fe16}'  => :given(:question)  // Vertical question mark
  '\u{61f}'   => :given(:question)  // Arabic question mark
  '\u{2e2e}'  => :given(:question)  // Reversed question mark
  '\u{203d}'  => :given(:question)  // Interrobang
  '\u{2047}'  => :given(:question)  // Double question mark
  '\u{2048}'  => :given(:question)  // Question exclamation mark
  '\u{2049}'  => :given(:question)  // Exclamation question mark
  '\u{37e}'   => :given(:question)  // Greek question mark
  '\u{1367}'  => :given(:question)  // Ethiopic question mark
  '\u{1945}'  => :given(:question)  // Limbu question mark
  '\u{a60f}'  => :given(:question)  // Vai question mark
  '\u{a6f7}'  => :given(:question)  // Bamum question mark
  '\u{2e54}'  => :given(:question)  // Medieval question mark
  '\u{11143}' => :given(:question)  // Chakma question mark

  ','         => :given(:comma)
  '\u{55d}'   => :given(:comma)  // Armenian comma
  '\u{104a}'  => :given(:comma)  // Myanmar sign little section
  '\u{2013}'  => :given(:comma)  // En dash
  '\u{2014}'  => :given(:comma)  // Em dash
  '\u{2015}'  => :given(:comma)  // Horizontal bar
  '\u{2012}'  => :given(:comma)  // Figure dash
  '\u{2e3a}'  => :given(:comma)  // Two-em dash
  '\u{2e3b}'  => :given(:comma)  // Three-em dash
  else        => none
}

// Every other character goes by what Unicode says of it.
fn ending_by_unicode(before: Ending, c: Char) -> Ending {
  if can_end_sentence(c) { return :given(:period) }
  if can_end_clause(c) { return :given(:comma) }
  match unicode.category(c) {
    :dash_punctuation | :open_punctuation => left_unfinished(before)
    :close_punctuation if before == :unfinished => :bare
    else => before
  }
}

// A hyphen or an opening mark doesn't hide a mark that comes before it.
fn left_unfinished(before: Ending) -> Ending {
  if before == :bare { :unfinished } else { before }
}
