// Examples of the public calls. Quotes, abbreviations and live speech have files of their own.
import ./helpers { demo_model, do_you_or_do_not, heard, learned, shown, small_talk_model, spoken }

test "it adds all three marks to sentences that it hasn't seen" {
  expect text(small_talk_model(), "did you see the rain yes I was late but we got home")
    == "did you see the rain? yes, I was late, but we got home."
}

test "the opening decides how the same last words end" {
  expect text(small_talk_model(), "did you get wet") == "did you get wet?"
  expect text(small_talk_model(), "the dogs get wet") == "the dogs get wet."
}

test "an opening's second word counts in every sentence, whatever the lookahead" {
  trained = do_you_or_do_not()
  expect text(trained, "do you see it do not see it", Options { lookahead: each(1, 2, 64) })
    == "do you see it? do not see it."
}

test "`text` keeps to its lookahead" {
  // With a lookahead of 1, "as if" and "as well" can't be told apart at the gap before them.
  trained = learned(["We sing, as if we do it as well. ".repeat(5)])
  expect text(trained, "they hum as if they hum as well") == "they hum, as if they hum as well."
  expect text(trained, "they hum as if they hum as well", Options { lookahead: 1 })
    == "they hum, as if they hum, as well."
}

test "the default options are those in README.md" {
  expect Options {} == Options { lookahead: 64, sentence_pause: 700ms, silence_limit: none }
}

test "a stream doesn't see what its model learns later" {
  var trained = Model.new()
  var stream = Stream.new(trained)
  trained.learn("Stop. Stop. Stop.")
  expect shown(stream.push_all(words_of("stop stop")) + stream.finish()) == "stop stop. |"
  expect text(trained, "stop stop") == "stop. stop."
}

test "no words give no text" {
  expect text(small_talk_model(), each("", " \n")) == ""
  var stream = Stream.new(Model.new())
  expect stream.push_all([]).is_empty() and stream.finish().is_empty()
}

test "words keep their spelling" {
  expect text(small_talk_model(), "DID You (sleep) “well”") == "DID You (sleep) “well”?"
}

test "Turkish words match the samples in another case" {
  expect heard(learned(["Ali geldi mi? Ali geldi. ".repeat(50)]), "ALİ GELDİ Mİ")
    == "ALİ GELDİ Mİ? |"

  (written, spoken) = each(("İşte", "işte"), ("Işık", "ışık"))
  expect heard(learned(["{written}, Ali geldi. Ben geldim. ".repeat(50)]), "{spoken} ben geldim")
    == "{spoken}, ben geldim. |"
}

test "a sample teaches only the marks that have a space after them" {
  (sample, expected) = each(
    ("你好吗？ 我很好， 谢谢。 ", "你好吗? | 我很好, 谢谢. |"),
    ("你好吗？我很好，谢谢。 ", "你好吗. | 我很好. | 谢谢. |"),
  )
  expect heard(learned([sample.repeat(50)]), "你好吗 我很好 谢谢") == expected
}

test "punctuation that's there is kept, even against the samples" {
  given = each(
    "did you sleep well.",
    "the train was late; but we got home!",
    "thank you,",
    "did you sleep well ?",
    "the train was late — but we got home…",
  )
  expect text(small_talk_model(), given) == given
}

// Pushes a word and then another after a long silence, which would end the sentence if it could.
fn before_silence(word: Str) -> Text {
  var stream = Stream.new(Model.new())
  shown(stream.push_all([Word { text: word }] + spoken("9000ms next")) + stream.finish())
}

test "nothing is piled on any mark that Unicode says can end a clause" {
  ranges = unicode.property_ranges("Terminal_Punctuation") else panic("Unicode has this property")
  for range in ranges.chunks(2) {
    for code in range[0]..=range[1] {
      word = "so{Char.of(u32(code)) else panic("a mark is a character")}"
      expect before_silence(word).replace(" |", "") == "{word} next."
    }
  }
}

test "nothing is piled on a mark that's followed by a closing quote or something invisible" {
  word = "so" + each(".", "?", "‼") + each("”", "»", "」", ")", "\u{a0}", "\u{200f}", "\u{fe0f}")
  expect before_silence(word) == "{word} | next. |"
}

test "an emoji hides no mark" {
  expect text(small_talk_model(), "thank you!😀") == "thank you!😀"
}

test "a word matches the samples with an emoji before it" {
  trained = learned(["We left. Rain fell. We left home. We left town. We left it. ".repeat(5)])
  expect heard(trained, "we left 😀rain fell") == "we left. | 😀rain fell. |"
}

test "a word's own plain period ends a statement" {
  expect heard(demo_model(), "did you hear it tomorrow.") == "did you hear? | it tomorrow. |"
}

test "a word that ends its own sentence releases it at once" {
  var stream = Stream.new(small_talk_model())
  expect shown(stream.push_all(words_of("yes I slept well!"))) == "yes, I slept well! |"
  expect stream.waiting() == 0
}

test "a clear ending is released long before the lookahead" {
  var stream = Stream.new(small_talk_model())
  expect stream.push_all(words_of("good morning did")).is_empty()
  expect shown(stream.push(Word { text: "you" })) == "good morning. |"
}

test "a sentence that outlasts the lookahead comes in parts, with no false ending" {
  var stream = Stream.new(small_talk_model(), Options { lookahead: 4 })
  passages = stream.push_all(words_of("the train was late but we got home")) + stream.finish()
  expect shown(passages) == "the train was late, but we got home. |"
  expect passages.map(passage => passage.ends_sentence) == [false, false, true]
}

test "a stream can be used again after it's finished" {
  var stream = Stream.new(small_talk_model())
  for _ in 0..2 {
    expect shown(stream.push_all(words_of("did you sleep")) + stream.finish()) == "did you sleep? |"
  }
}

test "pauses alone are enough to punctuate" {
  expect heard(Model.new(), "900ms well 250ms it works 40ms now 800ms try it", other_pauses: 0s)
    == "well, it works now. | try it. |"
}

test "a pause decides what the words leave open" {
  expect heard(small_talk_model(), "we left 800ms then it rained", other_pauses: 0s)
    == "we left. | then it rained. |"
  expect heard(small_talk_model(), "we left then 800ms it rained", other_pauses: 0s)
    == "we left then. | it rained. |"
}

test "the words can outweigh a hesitation" {
  expect heard(small_talk_model(), "did you see the 300ms train", other_pauses: 0s)
    == "did you see the train? |"
}

test "a slow speaker's pauses count for less" {
  expect heard(Model.new(), "well 800ms it works", Options { sentence_pause: 2s }, other_pauses: 0s)
    == "well, it works. |"
}

test "a long pause settles an ending two words later" {
  var stream = Stream.new(small_talk_model())
  expect shown(stream.push_all(spoken("did it snow 2000ms nobody knows", other_pauses: 0s)))
    == "did it snow? |"
}

test "a push that settles two endings releases both sentences" {
  var stream = Stream.new(small_talk_model())
  expect stream.push_all(spoken("did it snow 400ms we left 2000ms good", other_pauses: 0s))
    .is_empty()
  expect shown(stream.push(Word { text: "morning" })) == "did it snow? | we left. |"
}

test "no pause overrides punctuation that's there" {
  expect heard(small_talk_model(), "well, 9000ms stop. go 9000ms !", other_pauses: 0s)
    == "well, stop. | go ! |"
}

test "a sign that stands for a word is learned as that word" {
  var trained = learned(["Prices rose by 5 %. Wages fell by 2 %. ".repeat(5)])
  expect text(trained, "prices rose by 5 % wages fell by 2 %")
    == "prices rose by 5 %. wages fell by 2 %."
  trained.learn("Rents rose by 3 % . ".repeat(5))
  expect text(trained, "smith & sons rose") == "smith & sons rose."
}

test "a footnote hides no mark" {
  expect heard(Model.new(), "we left.[1] 2000ms it rained", other_pauses: 0s)
    == "we left.[1] | it rained. |"
  expect heard(Model.new(), "we left,[2][13] 2000ms it rained", other_pauses: 0s)
    == "we left,[2][13] it rained. |"
  expect heard(Model.new(), "we left?”¹²", other_pauses: 0s) == "we left?”¹² |"
  expect heard(Model.new(), "ask Dr.[1] lee", other_pauses: 0s) == "ask Dr.[1] lee. |"
}

test "a footnote doesn't delay the sentence that it follows" {
  var stream = Stream.new(Model.new())
  expect shown(stream.push_all(words_of("we left.[1]"))) == "we left.[1] |"
}

test "samples with footnotes teach endings" {
  trained = learned(["We left.[1] It rained.² ".repeat(5)])
  expect heard(trained, "we left it rained") == "we left. | it rained. |"
}

test "a footnote with no punctuation before it leaves a word bare" {
  expect heard(Model.new(), "we left[1] 2000ms it rained", other_pauses: 0s)
    == "we left[1]. | it rained. |"
  expect heard(Model.new(), "ten m² 2000ms it rained", other_pauses: 0s) == "ten m². | it rained. |"
}
