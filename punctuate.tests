const sample = """
  Good morning. Did you sleep well? Yes, I slept well. The train was late, but we got home.
  Did you see the train? No, I was asleep. The rain was heavy, but we got dry. Thank you.
  """

fn trained_model() -> Model {
  var trained = Model.new()
  for _ in 0..3 { trained.learn(sample) }
  trained
}

fn texts(passages: [Passage]) -> List<Text> { passages.map(passage => passage.text()) }

// The passages that a new stream makes of words with no measured pauses.
fn sentences(trained: Model, bare: Str) -> List<Text> {
  var stream = Stream.new(trained)
  texts(stream.push_all(words_of(bare)) + stream.finish())
}

test "it adds all three marks to sentences that it hasn't seen" {
  expect text(trained_model(), "did you see the rain yes I was late but we got home")
    == "did you see the rain? yes, I was late, but we got home."
}

test "the opening decides how the same last words end" {
  expect text(trained_model(), "did you get wet") == "did you get wet?"
  expect text(trained_model(), "the dogs get wet") == "the dogs get wet."
}

test "an opening's second word counts in every sentence, whatever the lookahead" {
  var trained = Model.new()
  trained.learn("Do you see it? Do not see it. ".repeat(5))
  expect text(trained, "do you see it do not see it", Options { lookahead: each(1, 2, 64) })
    == "do you see it? do not see it."
}

test "`text` keeps to its lookahead" {
  // With a lookahead of 1, "as if" and "as well" can't be told apart at the gap before them.
  var trained = Model.new()
  trained.learn("We sing, as if we do it as well. ".repeat(5))
  expect text(trained, "they hum as if they hum as well") == "they hum, as if they hum as well."
  expect text(trained, "they hum as if they hum as well", Options { lookahead: 1 })
    == "they hum, as if they hum, as well."
}

test "the default options are those in README.md" {
  expect Options {} == Options { lookahead: 64, sentence_pause: 700ms, silence_limit: none }
}

test "a stream doesn't see what its model learns later" {
  var trained = Model.new()
  var stream = Stream.new(trained)
  trained.learn("Stop. Stop. Stop.")
  expect texts(stream.push_all(words_of("stop stop")) + stream.finish()) == ["stop stop."]
  expect text(trained, "stop stop") == "stop. stop."
}

test "no words give no text" {
  expect text(trained_model(), each("", " \n")) == ""
  var stream = Stream.new(Model.new())
  expect stream.push_all([]).is_empty() and stream.finish().is_empty()
}

test "words keep their spelling" {
  expect text(trained_model(), "DID You (sleep) “well”") == "DID You (sleep) “well”?"
}

test "punctuation that's there is kept, even against the samples" {
  given = each(
    "did you sleep well.",
    "the train was late; but we got home!",
    "thank you,",
    "did you sleep well ?",
    "the train was late — but we got home…",
  )
  expect text(trained_model(), given) == given
}

// Pushes a word and then another after a long silence, which would end the sentence if it could.
fn before_silence(word: Str) -> List<Text> {
  var stream = Stream.new(Model.new())
  words = [Word { text: word }, Word { text: "next", pause_before: 9s }]
  texts(stream.push_all(words) + stream.finish())
}

test "nothing is piled on any mark that Unicode says can end a clause" {
  ranges = unicode.property_ranges("Terminal_Punctuation") else panic("Unicode has this property")
  for range in ranges.chunks(2) {
    for code in range[0]..=range[1] {
      word = "so{Char.of(u32(code)) else panic("a mark is a character")}"
      expect before_silence(word).join(" ") == "{word} next."
    }
  }
}

test "nothing is piled on a mark that's followed by a closing quote or something invisible" {
  word = "so" + each(".", "?", "‼") + each("”", "»", "」", ")", "\u{a0}", "\u{200f}", "\u{fe0f}")
  expect before_silence(word) == [word, "next."]
}

test "nothing is piled on a mark that's spaced apart from its quote or bracket" {
  given = each("« good morning ! »", "she said \" thank you . \"", "( did you sleep well ) ?")
  expect text(trained_model(), given) == given
}

test "a mark goes after a closing quote or bracket that stands alone" {
  expect text(trained_model(), "« thank you » did you sleep ( well ) ”")
    == "« thank you ». did you sleep ( well ) ”?"
  expect heard(Model.new(), "at ( five p.m. ) 2000 we left") == ["at ( five p.m. )", "we left."]
}

test "a closer gets its sentence's ending, however short the lookahead" {
  var stream = Stream.new(Model.new(), Options { lookahead: each(1, 2) })
  passages = stream.push_all(spoken("( we left ) 2000 it rained")) + stream.finish()
  expect passages.size > 2
  expect passages
      .map(passage => passage.text() + if passage.ends_sentence { "|" } else { " " })
      .join("")
    == "( we left ).|it rained.|"
}

test "a closer gets the mark that the samples put after the word before it" {
  var trained = Model.new()
  trained.learn("We left. ".repeat(10))
  expect sentences(trained, "( we left ) tom ran") == ["( we left ).", "tom ran."]
}

test "an emoji hides no mark" {
  expect text(trained_model(), "thank you!😀") == "thank you!😀"
}

test "a word matches the samples with an emoji before it" {
  var trained = Model.new()
  trained.learn("We left. Rain fell. We left home. We left town. We left it. ".repeat(5))
  expect sentences(trained, "we left 😀rain fell") == ["we left.", "😀rain fell."]
}

test "a word that ends its own sentence releases it at once" {
  var stream = Stream.new(trained_model())
  expect texts(stream.push_all(words_of("yes I slept well!"))) == ["yes, I slept well!"]
  expect stream.waiting() == 0
}

test "an abbreviation ends a sentence only if the words around it say so" {
  var stream = Stream.new(trained_model())
  passages =
    stream.push_all(words_of("I saw Dr. Lee at 9 a.m. did you sleep well")) + stream.finish()
  expect texts(passages) == ["I saw Dr. Lee at 9 a.m.", "did you sleep well?"]
}

test "a clear ending is released long before the lookahead" {
  var stream = Stream.new(trained_model())
  expect stream.push_all(words_of("good morning did")).is_empty()
  expect texts(stream.push(Word { text: "you" })) == ["good morning."]
}

test "a sentence that outlasts the lookahead comes in parts, with no false ending" {
  var stream = Stream.new(trained_model(), Options { lookahead: 4 })
  passages = stream.push_all(words_of("the train was late but we got home")) + stream.finish()
  expect texts(passages).join(" ") == "the train was late, but we got home."
  expect passages.map(passage => passage.ends_sentence) == [false, false, true]
}

test "a stream can be used again after it's finished" {
  var stream = Stream.new(trained_model())
  for _ in 0..2 {
    expect texts(stream.push_all(words_of("did you sleep")) + stream.finish()) == ["did you sleep?"]
  }
}

// Words with pauses between them in milliseconds, as in "yes 250 we can". The other pauses are
// zero.
fn spoken(script: Str) -> List<Word> {
  var words = List<Word>(), pause = 0s
  for part in script.words() {
    if part.to_int() is some(ms) {
      pause = Duration.from_ms(ms)
    } else {
      words.push(Word { text: part, pause_before: replace(edit pause, 0s) })
    }
  }

  words
}

fn heard(trained: Model, script: Str, options: Options = Options {}) -> List<Text> {
  var stream = Stream.new(trained, options)
  texts(stream.push_all(spoken(script)) + stream.finish())
}

test "pauses alone are enough to punctuate" {
  expect heard(Model.new(), "900 well 250 it works 40 now 800 try it")
    == ["well, it works now.", "try it."]
}

test "a pause decides what the words leave open" {
  expect heard(trained_model(), "we left 800 then it rained") == ["we left.", "then it rained."]
  expect heard(trained_model(), "we left then 800 it rained") == ["we left then.", "it rained."]
}

test "the words can outweigh a hesitation" {
  expect heard(trained_model(), "did you see the 300 train") == ["did you see the train?"]
}

test "a slow speaker's pauses count for less" {
  expect heard(Model.new(), "well 800 it works", Options { sentence_pause: 2s })
    == ["well, it works."]
}

test "a long pause settles an ending two words later" {
  var stream = Stream.new(trained_model())
  expect texts(stream.push_all(spoken("did it snow 2000 nobody knows"))) == ["did it snow?"]
}

test "a push that settles two endings releases both sentences" {
  var stream = Stream.new(trained_model())
  expect stream.push_all(spoken("did it snow 400 we left 2000 good")).is_empty()
  expect texts(stream.push(Word { text: "morning" })) == ["did it snow?", "we left."]
}

test "no pause overrides punctuation that's there" {
  expect heard(trained_model(), "well, 9000 stop. go 9000 !") == ["well, stop.", "go !"]
}

test "a caller can add to the abbreviations" {
  var stream = Stream.new(Model.new(english_abbreviations + ["approx."]))
  passages = stream.push_all(words_of("Dr. Lee has approx. ten")) + stream.finish()
  expect texts(passages) == ["Dr. Lee has approx. ten."]
}

test "a blank line among the abbreviations changes nothing" {
  var trained = Model.new(["approx.", ""])
  trained.learn("We left . It rained . ".repeat(5))
  expect text(trained, "we left it rained") == "we left. it rained."
}

test "a sign that stands for a word is learned as that word" {
  var trained = Model.new()
  trained.learn("Prices rose by 5 %. Wages fell by 2 %. ".repeat(5))
  expect text(trained, "prices rose by 5 % wages fell by 2 %")
    == "prices rose by 5 %. wages fell by 2 %."
  trained.learn("Rents rose by 3 % . ".repeat(5))
  expect text(trained, "smith & sons rose") == "smith & sons rose."
}

test "a footnote hides no mark" {
  expect heard(Model.new(), "we left.[1] 2000 it rained") == ["we left.[1]", "it rained."]
  expect heard(Model.new(), "we left,[2][13] 2000 it rained") == ["we left,[2][13] it rained."]
  expect heard(Model.new(), "we left?”¹²") == ["we left?”¹²"]
  expect heard(Model.new(), "ask Dr.[1] lee") == ["ask Dr.[1] lee."]
}

test "a footnote doesn't delay the sentence that it follows" {
  var stream = Stream.new(Model.new())
  expect texts(stream.push_all(words_of("we left.[1]"))) == ["we left.[1]"]
}

test "samples with footnotes teach endings" {
  var trained = Model.new()
  trained.learn("We left.[1] It rained.² ".repeat(5))
  expect sentences(trained, "we left it rained") == ["we left.", "it rained."]
}

test "a footnote with no punctuation before it leaves a word bare" {
  expect heard(Model.new(), "we left[1] 2000 it rained") == ["we left[1].", "it rained."]
  expect heard(Model.new(), "ten m² 2000 it rained") == ["ten m².", "it rained."]
}

test "a straight quote on its own closes a quotation that's open" {
  expect heard(Model.new(), `she said " thank you " 2500 we left`)
    == [`she said " thank you ".`, "we left."]
  expect heard(Model.new(), `she said "thank you "`) == [`she said "thank you ".`]
  expect heard(Model.new(), `she said " we left 2000 " ?`) == [`she said " we left " ?`]
}

test "straight quotes are paired across sentences" {
  expect heard(Model.new(), `" we left. it rained " 2000 so`)
    == [`" we left.`, `it rained ".`, "so."]
}

test "`finish` forgets an open quotation, even with no word waiting" {
  var stream = Stream.new(Model.new())
  _ = stream.push_all(spoken(each(`" we left`, `" we left.`))) + stream.finish()
  expect texts(stream.push_all(spoken(`we left 2000 " thank you "`)) + stream.finish())
    == ["we left.", `" thank you ".`]
}

test "other straight quotes on their own take no mark, and close nothing" {
  quote = each("'", "\"\"", "\u{ff02}")
  expect heard(Model.new(), "\"so {quote} we left 2000 {quote} 2000 it rained")
    == ["\"so {quote} we left.", "{quote} it rained."]
}
