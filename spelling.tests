import random
import ./helpers { chars_in, draw_from, read_word }

test "a key ignores case and the punctuation around a word" {
  expect read_word(each("don't", "Don’t", "(DON'T),", " don't ", "“don't?”")).key == "don't"
  expect read_word(each("café", "CAFE\u{301}.")).key == "café"
  expect read_word("$3.50").key == "$3.50"
}

test "every letter has the same key in each of its cases, however it's typed" {
  for letter in chars_in("Lu") + chars_in("Ll") + chars_in("Lt") {
    word = "x{letter}x"
    cases = [unicode.upper_char(letter), unicode.lower_char(letter), unicode.title_char(letter)]
    for other in cases.map(c => "X{c}X") + [unicode.nfd(word), unicode.lower(word)] {
      expect read_word(other).key == read_word(word).key
    }
  }
}

test "a key is the same whichever i a word has, but other letters and accents count" (seed: Int) {
  var rng = random.new(seed), plain = "", varied = ""
  for _ in 0..=rng.below(5) {
    rest = draw_from(edit rng, ["", "k", "ş", "\u{302}", "ż", "-", "'"])
    plain.add("i{rest}")
    varied.add(draw_from(edit rng, ["i", "ı", "I", "İ", "I\u{307}", "i\u{307}"]) + rest)
  }

  expect read_word("{varied}n").key == unicode.nfc("{plain}n")
}

test "quotes, brackets and inner punctuation leave a word bare" {
  expect read_word(each("cat", "(cat)", "dogs'", "“cat”", "3.5", "50%", "&", "f()")).form
    == :word(:bare)
}

test "each kind of punctuation counts as the nearest mark" {
  expect [",", ";", ":", "—", "--", "，"].all(
    end => read_word("so{end}").form == :word(:given(:comma))
  )
  expect [".", "!.", "。", ".”", ".)", ". "].all(
    end => read_word("so{end}").form == :word(:given(:period))
  )
  expect ["?", "?!", "؟", "?\""].all(end => read_word("so{end}").form == :word(:given(:question)))
}

test "the full stops of each script count as periods" {
  for c in ".。．।॥۔։።｡﹒။។᠃᙮꓿".chars {
    expect read_word("so{c}") == Spelling { key: "so", form: :word(:given(:period)) }
  }
}

test "the exclamation marks of each script are told from periods" {
  for c in "!！‼﹗︕\u{7f9}᥄⹓".chars {
    expect read_word("so{c}") == Spelling { key: "so", form: :word(:exclamation) }
    expect ["Dr{c}", "p.m.{c}", "so{c}”"].all(word => read_word(word).form == :word(:exclamation))
    expect read_word("{c}").form == :lone_mark(:exclamation)
  }
}

test "the question marks of each script count as question marks" {
  for c in "?？؟‽⁇⁈⁉\u{37e}﹖︖⸮፧᥅꘏꛷⹔𑅃".chars {
    expect read_word("so{c}") == Spelling { key: "so", form: :word(:given(:question)) }
    expect ["{c}!", "{c}！", "!{c}"].all(
      end => read_word("so{end}").form == :word(:given(:question))
    )
  }
}

test "the commas, colons, semicolons and dashes of each script count as commas" {
  for c in ",;:，、；：،؛–—―‒⸺⸻､﹐\u{387}՝၊፣፤᠂".chars {
    expect read_word("so{c}") == Spelling { key: "so", form: :word(:given(:comma)) }
  }
}

test "the hyphens and opening brackets of each script take no mark" {
  for c in "-‐‑־֊－([\{¿¡（「„".chars { expect read_word("so{c}").form == :word(:unfinished) }
}

test "a bracket that's closed again leaves a word bare, and hides no mark" {
  pair = each("()", "[]", "\{}", "（）")
  expect read_word("so{pair}").form == :word(:bare)
  expect read_word("so,{pair}").form == :word(:given(:comma))
}

test "a hyphen or an opening mark hides no mark before it" {
  expect read_word("so." + each("-", "(", "¿", "¡")).form == :word(:given(:period))
  expect read_word("Dr." + each("(", "¿", "¡")).form == :word(:given(:period))
}

test "invisible characters around a word change nothing" {
  (unseen, word) =
    (each("\u{200b}", "\u{200f}", "\u{feff}"), each("so", "so?", "Dr.", ",", "%", ""))
  expect read_word(unseen + word + unseen) == read_word(word)
}

test "an emoji around a word changes nothing, and on its own it's a word" {
  ranges = unicode.property_ranges("Emoji_Presentation") else panic("Unicode has this property")
  var all: List<Text> = ["❤\u{fe0f}", "👍🏽", "🇫🇷", "👩\u{200d}🔬", "😀😀", "™"]
  for range in ranges.chunks(2) {
    for code in range[0]..=range[1] {
      all.push("{Char.of(u32(code)) else panic("an emoji is a character")}")
    }
  }

  for emoji in all {
    for word in ["so", "so,", "so!", "“so?”", "so...", "Dr.", "?"] {
      expect read_word(word + emoji) == read_word(word)
    }

    for word in ["so", "so,", "“so?”", "Dr.", "J."] {
      expect read_word(emoji + word) == read_word(word)
      expect read_word("({emoji}{word}{emoji})") == read_word(word)
    }

    expect read_word(emoji).form == :word(:bare) and read_word("{emoji}!").form is :word(_)
  }
}

test "the last mark is the one that counts" {
  expect read_word(each("Dr.,", "“why?”,")).form == :word(:given(:comma))
}

test "a broken word, a blank and a quote that isn't paired take no mark" {
  expect read_word("wh-").form == :word(:unfinished)
  expect read_word(each("", " \t", "'", "¿")).form == :filler
}

test "a mark on its own is told from a word" {
  expect [",", "?", "...", "-"].all(word => read_word(word).form is :lone_mark(_))
  expect ["a,", "&", "(", ""].all(word => read_word(word).form is :word(_) | :opener | :filler)
}

test "each sign on its own is a word, and is the same one with punctuation around it" {
  for sign in "%‰&#@§¶/*_•†％".chars {
    for word in ["{sign}", "{sign}.", "{sign},", "({sign})", "“{sign}”?"] {
      expect read_word(word).key == "{sign}" and read_word(word).form is :word(_)
      expect read_word(word).form == read_word(word.replace("{sign}", "so")).form
    }
  }
}

test "a comma after any word is seen, and doesn't change its key" (word: Text) {
  key = read_word(word).key
  form: Form = if key.is_empty() { :lone_mark(:given(:comma)) } else { :word(:given(:comma)) }
  expect read_word("{word},") == Spelling { key, form }
}

// Draws up to three footnotes, of up to three digits each.
fn draw_footnotes(edit rng: random.Rng) -> Text {
  var footnotes = ""
  for _ in 0..rng.below(4) {
    is_raised = rng.below(2) == 0
    digits = if is_raised { "⁰¹²³⁴⁵⁶⁷⁸⁹".char_list() } else { "0123456789".char_list() }
    var number = ""
    for _ in 0..=rng.below(3) { number.push_char(digits[rng.below(10)]) }
    footnotes.add(if is_raised { number } else { "[{number}]" })
  }

  footnotes
}

test "no footnotes after a word's punctuation change how it's read" (seed: Int) {
  var rng = random.new(seed)
  for _ in 0..50 {
    var plain = draw_from(edit rng, ["so", "Dr", "p.m", "(café", "3.5", "m²", "so[1]", "%", ""])
    plain.add(draw_from(edit rng, [".", ",", "?", "!", "。", "…", "-", "—", "”", ")", "]", "\""]))
    var noted = plain + draw_footnotes(edit rng)
    for _ in 0..rng.below(4) {
      more = draw_from(edit rng, [".", ",", "?", "”", "\"", "(", ")", "[]", "😀", " ", "\u{200f}"])
      plain.add(more)
      noted.add(more + draw_footnotes(edit rng))
    }

    expect read_word(noted) == read_word(plain)
  }
}

test "footnotes with no punctuation before them are part of the word" (seed: Int) {
  var rng = random.new(seed)
  footnotes = "[1]" + draw_footnotes(edit rng)
  for word in ["so{footnotes}", "m²{footnotes}", footnotes, "({footnotes})", "“{footnotes}”"] {
    expect read_word(word).form == :word(:bare) and read_word(word).key.has('1')
  }
}

test "any other letter, digit or symbol after a mark makes it part of the word" {
  other = each("5", "x", "=", "</i>", "[a]", "[1a]", "[1,2]", "[1", "1]", "[٣]", "₂", "ⁿ", "½")
  word = "so" + each(".", "!", ".[1]", ",²") + other + each("", "²")
  expect read_word(word).form == :word(:bare)
}
