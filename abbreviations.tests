// Abbreviations and initials, and the ellipses that are read as they are.
import random
import unicode
import ./helpers { chars_in, demo_model, draw_from, heard, learned, read_word, small_talk_model }
import ./plain { PlainStream }
import ./punctuate { Mark, MarkedWord, Model, Options, Passage, english_abbreviations, text }
import ./spelling { Form }
import ./trials { Trial, closers, draw_trial }

// Reading a word by itself.

test "an abbreviation or an ellipsis needn't end a sentence" {
  word = each("Dr.", "(dr.)", "J.", "É.", "a.", "ß.", "p.m.", "Ph.D.", "well...", "well…")
  expect read_word(word).form == :word(:dots)
  expect read_word(each("well..", "well‥", "well︙", "well᠁")).form == :word(:dots)
}

test "initials may be hyphenated, or have their accents typed apart" {
  expect read_word(each("E\u{301}.", "E\u{301}.U.", "J.-P.", "ए.पी.")).form == :word(:dots)
}

test "any capital is an initial, however it's typed" {
  for capital in chars_in("Lu") {
    for letter in [unicode.nfc("{capital}"), unicode.nfd("{capital}")] {
      expect letter == "I" or read_word("{letter}.").form == :word(:dots)
      expect ["J.{letter}.", "J.-{letter}."].all(word => read_word(word).form == :word(:dots))
    }
  }
}

test "a lower-case letter ends as its capital does, however it's typed" {
  for letter in chars_in("Ll") {
    for (start, end) in [("", "."), ("(", ".)"), ("", ".-"), ("USB-", "."), ("non-U.", ".")] {
      expected = read_word("{start}{unicode.upper_char(letter)}{end}").form
      expect read_word("{start}{letter}{end}").form == expected
      expect read_word(unicode.nfd("{start}{letter}{end}")).form == expected
    }
  }
}

test "a letter that has no case isn't an initial" {
  for letter in chars_in("Lo") + chars_in("Lm") {
    // A few such letters are invisible, and so leave the period on its own.
    expect read_word("{letter}.").form
      == if unicode.is_default_ignorable(letter) {
        Form.lone_mark(:given(:period))
      } else {
        Form.word(:given(:period))
      }
  }
}

test "words that only look like abbreviations do end one" {
  word = each("I.", "i.", "ı.", "3.5.", "example.com.", "bbc.com.", "a..b.", "(Dr).")
  expect read_word(word).form == :word(:given(:period))
}

const shortened: [Str] = ["Dr", "DR", "w/o", "Dipl.-Ing", "Übers", "U\u{308}bers"]
const initials: [Str] = ["U.S", "a.m", "Ph.D", "J.-P", "U.S.S.R", "E\u{301}.U", "ए.पी"]
const lookalikes: [Str] = ["C", "cat", "odr", "ing", "bbc.com", "abc.de", "3.5", "Dr.x5", "a..b"]

const joiners: [Str] = [
  "-",
  "--",
  "‐",
  "‑",
  "–",
  "—",
  "―",
  "－",
  "/",
  "\u{ff0f}",
  ":--",
  "—“",
  "-(",
]

// Draws the start of a word, which may be joined already.
fn draw_start(edit rng: random.Rng) -> Text {
  var start = draw_from(edit rng, ["", "", "“", "("])
  for _ in 0..rng.below(3) {
    start.add(draw_from(edit rng, ["so", "U.K.", "Dr.", "5"]) + draw_from(edit rng, joiners))
  }

  start + draw_from(edit rng, ["non", "café", "U.K.x5", "Dr.x5", "1990", "Москва"])
}

test "after a hyphen, dash or slash, just an abbreviation or several initials count" (seed: Int) {
  var rng = random.new(seed)
  start = draw_start(edit rng) + draw_from(edit rng, joiners)
  end = draw_from(edit rng, [".", ".”", ".)", ".[1]", ".😀"])
  for last in shortened + initials { expect read_word(start + last + end).form == :word(:dots) }
  for last in lookalikes {
    expect read_word(start + last + end).form == :word(:given(:period))
  }
}

test "after a digit, just several initials count" (seed: Int) {
  var rng = random.new(seed)
  start = draw_start(edit rng) + draw_from(edit rng, ["1", ":30", ".30", "-5", "٣"])
  for last in initials { expect read_word("{start}{last}.").form == :word(:dots) }
  for last in ["Dr", "w/o", "Übers"] + lookalikes {
    expect read_word("{start}{last}.").form == :word(:given(:period))
  }
}

test "an abbreviation with a hyphen after it ends as any word with that hyphen does" (seed: Int) {
  var rng = random.new(seed)
  start = if rng.below(2) == 0 { "" } else { draw_start(edit rng) + draw_from(edit rng, joiners) }
  end = draw_from(edit rng, ["-", "‐", "‑", "－", "-”", "”-", "-[1]", "-,", "--", "—", "-?"])
  for last in shortened + initials {
    expect read_word("{start}{last}.{end}").form == read_word("wh{end}").form
  }
}

// The list of abbreviations.

test "the usual English abbreviations are known" {
  usual =
    "Mr. Mrs. Ms. Messrs. Dr. Prof. Rev. Hon. Capt. Lt. Sgt. St. Mt. Jr. Sr. vs. cf. viz. etc."
  for word in usual.words() { expect Model.new().look_up(word).form == :word(:dots) }
}

test "no list of abbreviations changes how a mark on its own is read" (list: List<Text>) {
  model = Model.new(list)
  for mark in [".", ".”", ".)", "!", "?", ",", "..."] {
    expect model.look_up(mark) == Model.new([]).look_up(mark)
  }
}

test "a caller can add to the abbreviations" {
  expect heard(Model.new(english_abbreviations + ["approx."]), "Dr. Lee has approx. ten")
    == "Dr. Lee has approx. ten. |"
}

test "a blank line among the abbreviations changes nothing" {
  trained = learned(["We left . It rained . ".repeat(5)], abbreviations: ["approx.", ""])
  expect text(trained, "we left it rained") == "we left. it rained."
}

test "a listed abbreviation can't contain a space" {
  expect heard(Model.new(["al."]), "smith et al. found it") == "smith et al. found it. |"
  expect heard(Model.new(["et al."]), "smith et al. found it") == "smith et al. | found it. |"
}

// In streams and samples.

test "an abbreviation ends a sentence only if the words around it say so" {
  expect heard(small_talk_model(), "I saw Dr. Lee at 9 a.m. did you sleep well")
    == "I saw Dr. Lee at 9 a.m. | did you sleep well? |"
}

test "a question can end in an abbreviation, an ellipsis or an exclamation mark" {
  question = each(
    "did you leave at 5 p.m.",
    "did you hear it tomorrow...",
    "did you hear it tomorrow!",
    "did you hear it tomorrow !",
  )
  expect heard(demo_model(), question) == "{question} |"
}

test "the answer to such a question doesn't get its question mark" {
  pause = each("", "900ms")
  expect heard(demo_model(), "did you call the hotel at 5 p.m. {pause} yes they have a room")
    == "did you call the hotel at 5 p.m. | yes, they have a room. |"
}

test "a question can go on past an abbreviation" {
  expect heard(demo_model(), "did you call the hotel at 5 p.m. on sunday")
    == "did you call the hotel at 5 p.m. on sunday? |"
}

test "an abbreviation that's joined to something needn't end the sentence" {
  script = each(
    "the non-U.S. firms left",
    "the U.K./U.S. talks ended",
    "both U.S.- 2000ms and U.K.-based firms left",
    "we left at 10:30a.m. on monday",
    "he told him—Mr. Darcy—to go",
    "he told him--Mr. Darcy--to go",
  )
  expect heard(Model.new(), script) == script.replace(" 2000ms", "") + ". |"
}

test "a joined abbreviation doesn't teach an ending" {
  expect heard(learned(["We met--Mr. Darcy. ".repeat(10)]), "we met mr darcy")
    == "we met mr darcy. |"
}

test "a joined abbreviation can still end a sentence, and its lookalikes always do" {
  expect heard(Model.new(), "the firm is non-U.S. 2000ms it left")
    == "the firm is non-U.S. | it left. |"
  expect heard(Model.new(), "we left on the 1st. it rained") == "we left on the 1st. | it rained. |"
  expect heard(Model.new(), "it has USB-C. we left") == "it has USB-C. | we left. |"
}

test "a lower-case initial needn't end the sentence" {
  script = each("the u. s. army left", "we met john f. kennedy")
  expect heard(Model.new(), script) == "{script}. |"
}

test "a lower-case initial doesn't teach an ending" {
  expect heard(learned(["We read Roe v. Wade. ".repeat(10)]), "we read roe v wade")
    == "we read roe v wade. |"
}

test "a lower-case initial can still end a sentence, and `i.` or a letter with no case always does" {
  expect heard(Model.new(), "we chose plan b. 2000ms it rained")
    == "we chose plan b. | it rained. |"
  expect heard(Model.new(), "so did i. we left") == "so did i. | we left. |"
  expect heard(Model.new(), "네. we left") == "네. | we left. |"
}

test "a sample's sentence that ends in an abbreviation takes the next one's question mark" {
  (time, expected) = each(("p.m.", "we left early? |"), ("pm.", "we left early. |"))
  trained = learned(["We left at 5 {time} Did you sleep? ".repeat(10)])
  expect heard(trained, "we left early") == expected
}

test "an ellipsis teaches no ending, but three spaced periods do" {
  (dots, expected) = each(("...", "we left and ran. |"), (". . .", "we left. | and ran. |"))
  expect heard(learned(["We left {dots} and ran. ".repeat(10)]), "we left and ran") == expected
}

// Each ends its sentence just where the bare word would, unless that would get a comma. Nothing is
// scored past an exclamation mark, so the stream stops there.
test "an abbreviation's period, an ellipsis or an exclamation mark fits either kind of ending" (
  seed: Int,
) {
  drawn = draw_trial(seed, 1)
  trained = learned([drawn.sample.replace("go.", "go!")], abbreviations: ["dr", "go"])
  var trial = Trial { ..drawn, model: trained, options: Options {} }
  for at, word in drawn.words {
    if word.text != "go" or PlainStream.new(drawn).hesitates_after("go") { continue }
    for end in [".", "...", "…", "!", "！"] {
      trial.words = if end is "!" | "！" { drawn.words[..=at] } else { drawn.words }
      if closers.has(trial.words.get(at + 1)?.text else "") { continue }

      var expected = trial.passages()
      trial.words[at].text = "go{end}"
      if replace_word(edit expected, at, "go{end}") != :comma {
        expect trial.passages() == expected
      }
    }
  }
}

// Puts a word with no mark in place of another, and returns the mark that the other had.
fn replace_word(edit passages: [Passage], at: Int, text: Str) -> Mark {
  var first = 0
  for edit passage in passages {
    if edit passage.words.get(at - first) is some(word) {
      return replace(edit word, MarkedWord { text, added: :nothing }).added
    }

    first += passage.words.size
  }

  panic("there's no such word")
}
