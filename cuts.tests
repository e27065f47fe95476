// Examples of where sentences are cut, around abbreviations, initials, quotes and capitals.
import ./helpers { demo_model, demo_sample, heard, learned, shown }
import ./punctuate { Model, Options, Stream, Word, words_of }

test "a question can end in an abbreviation, an ellipsis or an exclamation mark" {
  question = each(
    "did you leave at 5 p.m.",
    "did you hear it tomorrow...",
    "did you hear it tomorrow!",
    "did you hear it tomorrow !",
  )
  expect heard(demo_model(), question) == "{question} |"
}

test "the answer to such a question doesn't get its question mark" {
  pause = each("", "900ms")
  expect heard(demo_model(), "did you call the hotel at 5 p.m. {pause} yes they have a room")
    == "did you call the hotel at 5 p.m. | yes, they have a room. |"
}

test "a question can go on past an abbreviation" {
  expect heard(demo_model(), "did you call the hotel at 5 p.m. on sunday")
    == "did you call the hotel at 5 p.m. on sunday? |"
}

test "a word's own plain period ends a statement" {
  expect heard(demo_model(), "did you hear it tomorrow.") == "did you hear? | it tomorrow. |"
}

test "an abbreviation that's joined to something needn't end the sentence" {
  script = each(
    "the non-U.S. firms left",
    "the U.K./U.S. talks ended",
    "both U.S.- 2000ms and U.K.-based firms left",
    "we left at 10:30a.m. on monday",
    "he told him—Mr. Darcy—to go",
    "he told him--Mr. Darcy--to go",
  )
  expect heard(Model.new(), script) == script.replace(" 2000ms", "") + ". |"
}

test "a joined abbreviation doesn't teach an ending" {
  expect heard(learned(["We met--Mr. Darcy. ".repeat(10)]), "we met mr darcy")
    == "we met mr darcy. |"
}

test "a joined abbreviation can still end a sentence, and its lookalikes always do" {
  expect heard(Model.new(), "the firm is non-U.S. 2000ms it left")
    == "the firm is non-U.S. | it left. |"
  expect heard(Model.new(), "we left on the 1st. it rained") == "we left on the 1st. | it rained. |"
  expect heard(Model.new(), "it has USB-C. we left") == "it has USB-C. | we left. |"
}

test "a lower-case initial needn't end the sentence" {
  script = each("the u. s. army left", "we met john f. kennedy")
  expect heard(Model.new(), script) == "{script}. |"
}

test "a lower-case initial doesn't teach an ending" {
  expect heard(learned(["We read Roe v. Wade. ".repeat(10)]), "we read roe v wade")
    == "we read roe v wade. |"
}

test "a lower-case initial can still end a sentence, and `i.` or a letter with no case always does" {
  expect heard(Model.new(), "we chose plan b. 2000ms it rained")
    == "we chose plan b. | it rained. |"
  expect heard(Model.new(), "so did i. we left") == "so did i. | we left. |"
  expect heard(Model.new(), "네. we left") == "네. | we left. |"
}

test "an opening quote or bracket on its own doesn't spoil the sentence that it opens" {
  question = each(
    "“ where did you leave the car ”",
    "( did you sleep well )",
    `" did you sleep well "`,
    "“ ( did you sleep well ) ”",
  )
  expect heard(demo_model(), question) == "{question}? |"
}

test "nor does it spoil a later sentence" {
  expect heard(demo_model(), "we are ready 2000ms “ did you sleep well ”")
    == "we are ready. | “ did you sleep well ”? |"
}

test "the demo's sentences come out in spaced quotes as well as README.md says" {
  var quoted = List<Text>(), sentence = "“"
  for word in demo_sample.utf8_lossy().lower_ascii().words() {
    bare = word.trim_chars(ascii_set(".?"))
    sentence.add(" {bare}")
    if bare != word {
      quoted.push(replace(edit sentence, "“") + " ”" + word.last_bytes(1))
    }
  }

  spoken = quoted.map(each => each.replace(",", "").replace(".", "").replace("?", ""))
  expect quoted.size == 33
  expect spoken.map(each => heard(demo_model(), each)) == quoted.map(each => "{each} |")

  together = heard(demo_model(), spoken.join(" ")).split('|').map(each => each.trim())
  expect quoted.count(each => together.has(each)) == 31
}

test "a quote that opens a sentence stays out of its opening when words are taken back" {
  var stream = Stream.new(learned(["Do you see it? Do not see it. ".repeat(5)]), Options {
    lookahead: each(1, 2, 64),
  })

  var passages = stream.push_all(words_of("“ ( oops"))
  expect stream.take_back(1) == 1
  passages.append(stream.push_all(words_of("do not")))
  expect stream.take_back(1) == 1
  passages.append(stream.push_all(words_of("you see it")) + stream.finish())
  expect shown(passages) == "“ ( do you see it? |"
}

test "Turkish words match the samples in another case" {
  expect heard(learned(["Ali geldi mi? Ali geldi. ".repeat(50)]), "ALİ GELDİ Mİ")
    == "ALİ GELDİ Mİ? |"

  (written, spoken) = each(("İşte", "işte"), ("Işık", "ışık"))
  expect heard(learned(["{written}, Ali geldi. Ben geldim. ".repeat(50)]), "{spoken} ben geldim")
    == "{spoken}, ben geldim. |"
}
