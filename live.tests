// Examples of captioning live speech: hesitations, silences and drafts.
import ./punctuate { Model, Options, Passage, Stream, Word }

const demo_sample: [u8] = embed "demo/sample.txt"

fn learned(sample: Str) -> Model {
  var trained = Model.new()
  trained.learn(sample)
  trained
}

fn demo_model() -> Model { learned(demo_sample.utf8_lossy()) }

// A number is the next word's pause in milliseconds. The other pauses aren't measured.
fn spoken(script: Str) -> List<Word> {
  var words = List<Word>(), pause: Duration? = none
  for part in script.words() {
    if part.to_int() is some(ms) {
      pause = Duration.from_ms(ms)
    } else {
      words.push(Word { text: part, pause_before: pause.take() })
    }
  }

  words
}

// A bar follows each passage that ends a sentence.
fn shown(passages: [Passage]) -> Text {
  passages.map(passage => passage.text() + if passage.ends_sentence { " |" } else { "" }).join(" ")
}

fn finished(trained: Model, script: Str, options: Options) -> Text {
  var stream = Stream.new(trained, options)
  shown(stream.push_all(spoken(script)) + stream.finish())
}

test "a long pause after a word that leads on is a hesitation" {
  expect finished(demo_model(), "did you call the 1500 hotel", Options {})
    == "did you call the hotel? |"
}

test "a hesitation counts against a mark as a pause of zero does, unless it wasn't measured" {
  // "so" leads on, but the words after it just outweigh that.
  trained = learned("It is so big. ".repeat(20) + "Go. Then we left. ".repeat(5))
  expect finished(trained, "say so then we left", Options {}) == "say so. | then we left. |"
  expect finished(trained, "say so {each(0, 300, 5000)} then we left", Options {})
    == "say so then we left. |"
}

test "a pause after an abbreviation, or a closer on its own, is never a hesitation" {
  trained = learned("We saw the sea. Ask Dr. Lee. ".repeat(20))
  expect finished(trained, "ask dr 5000 lee", Options {}) == "ask dr lee. |"
  expect finished(trained, "ask Dr. 5000 lee", Options {}) == "ask Dr. | lee. |"
  expect finished(trained, "( we saw the) 5000 sea", Options {}) == "( we saw the) sea. |"
  expect finished(trained, "( we saw the ) 5000 sea", Options {}) == "( we saw the ). | sea. |"
  expect finished(trained, `" we saw the " 5000 sea`, Options {}) == `" we saw the ". | sea. |`
}

const live = Options { silence_limit: 1500ms }

// A stream that has been given these words, and has released none.
fn waiting_with(trained: Model, script: Str, options: Options = live) -> Stream {
  var stream = Stream.new(trained, options)
  expect stream.push_all(spoken(script)).is_empty()
  stream
}

test "a silence ends the sentence when it reaches the limit, and reports aren't added up" {
  var stream = waiting_with(Model.new(), "we left")
  expect stream.report_silence(1000ms).is_empty() and stream.report_silence(1499ms).is_empty()
  expect shown(stream.report_silence(1500ms)) == "we left. |" and stream.waiting() == 0
  expect stream.report_silence(4000ms).is_empty()
}

test "with no limit, a silence releases nothing" {
  var stream = waiting_with(Model.new(), "we left", Options {})
  expect stream.report_silence(each(60_000ms, Duration.from_ms(Int.max_value()))).is_empty()
}

test "the shortest limit isn't reached by no silence, or by less" {
  var stream = waiting_with(Model.new(), "we left", Options { silence_limit: 1us })
  expect stream.report_silence(each(0s, -1h, Duration.from_ms(Int.min_value()))).is_empty()
  expect shown(stream.report_silence(1us)) == "we left. |"
}

test "a silence releases the rest of a sentence that came in parts" {
  var stream = waiting_with(Model.new(), "we", Options { ..live, lookahead: 1 })
  expect shown(stream.push(Word { text: "left" })) == "we"
  expect shown(stream.report_silence(1500ms)) == "left. |"
}

test "a hesitation ends nothing, however long it is" {
  var stream = waiting_with(demo_model(), "did you call the")
  expect stream.report_silence(3000ms).is_empty()
  expect stream.push_all(spoken("3000 hotel")).is_empty()
  expect shown(stream.report_silence(1500ms)) == "did you call the hotel? |"
}

test "a silence ends nothing after a comma, or a word that takes no mark" {
  script = each("we left,", "we wh-", "she said “", `she said "`, "we left —", "( we left, )", ")")
  var stream = waiting_with(Model.new(), script)
  expect stream.report_silence(1500ms).is_empty()
}

test "a silence ends the sentence after an abbreviation, an ellipsis or a closer" {
  (script, expected) = each(
    ("ask Dr.", "ask Dr. |"),
    ("we left…", "we left… |"),
    ("we left ...", "we left ... |"),
    ("( ask Dr. )", "( ask Dr. ) |"),
    ("( we left )", "( we left ). |"),
    ("( we saw the )", "( we saw the ). |"),
  )
  trained = each(Model.new(), learned("We saw the sea with Dr. Lee. ".repeat(20)))
  var stream = waiting_with(trained, script)
  expect shown(stream.report_silence(1500ms)) == expected
}

// Pushes some words, reports a silence, pushes the rest and finishes.
fn with_report(first: Str, silence: Duration, rest: Str) -> Text {
  var stream = waiting_with(Model.new(), first)
  shown(stream.report_silence(silence) + stream.push_all(spoken(rest)) + stream.finish())
}

test "a quotation stays open across a silence" {
  expect with_report(`" we left`, 1500ms, `it rained "`) == `" we left. | it rained ". |`
}

test "a mark or closer on its own is too late once a silence has ended the sentence" {
  expect with_report("we left", 2000ms, "2000 ?") == "we left. | ? |"
  expect with_report("( we left", 2000ms, "2000 )") == "( we left. | ) |"
}

test "a report that ends nothing isn't taken for the next word's pause" {
  expect with_report("we left", 1499ms, "it rained") == "we left it rained. |"
}

test "a pushed pause that reaches the limit ends the sentence at once" {
  var stream = waiting_with(Model.new(), "we left")
  expect shown(stream.push_all(spoken("1500 it"))) == "we left. |" and stream.waiting() == 1
}

test "a pushed pause ends a sentence just when it reaches the limit" {
  options = Options { silence_limit: 200ms }
  expect finished(Model.new(), "we left 200 it rained", options) == "we left. | it rained. |"
  expect finished(Model.new(), "we left 199 it rained", options) == "we left it rained. |"
}

test "one push can end a sentence by its pause, and another by its own mark" {
  var stream = waiting_with(Model.new(), "we left")
  expect shown(stream.push_all(spoken("1500 why?"))) == "we left. | why? |"
}

test "a pushed pause ends the sentence unless the samples show that its word leads on" {
  (times, last, expected) = each(
    (19, "", "we saw the. | sea. |"),
    (20, "", "we saw the sea. |"),
    (49, "We saw the, sea.", "we saw the. | sea. |"),
    (50, "We saw the, sea.", "we saw the sea. |"),
  )
  trained = learned("We saw the sea. ".repeat(times) + last)
  expect finished(trained, "we saw the 5000 sea", live) == expected
}

test "the pause of a mark or closer on its own never triggers the limit" {
  expect finished(Model.new(), "we left 2000 ?", live) == "we left ? |"
  expect finished(Model.new(), "( we left 2000 )", live) == "( we left ). |"
  expect finished(Model.new(), `" we left 2000 "`, live) == `" we left ". |`
}

test "the pause of an opening quote does" {
  var stream = waiting_with(Model.new(), "we left")
  expect shown(stream.push_all(spoken("1500 " + each("“", `"`)))) == "we left. |"
}

fn draft_after(trained: Model, script: Str) -> Text {
  shown(waiting_with(trained, script, Options {}).draft())
}

test "with no word waiting, the draft is empty" {
  var stream = Stream.new(Model.new(), live)
  expect stream.draft().is_empty()
  _ = stream.push_all(spoken("we left")) + stream.report_silence(1500ms)
  expect stream.draft().is_empty()
}

test "a draft marks the gaps between the waiting words, and not the one after them" {
  expect draft_after(Model.new(), "we") == "we"
  expect draft_after(Model.new(), "we left") == "we left"
  expect draft_after(Model.new(), "we left 300 it") == "we left, it"
  expect draft_after(Model.new(), "we left 2000 it") == "we left. | it"
  expect draft_after(demo_model(), "did you sleep well") == "did you sleep well"
  expect draft_after(demo_model(), "did you sleep well yes") == "did you sleep well? | yes"
}

test "a draft keeps to the punctuation that's there" {
  expect draft_after(Model.new(), "we left 2000 ,") == "we left ,"
  expect draft_after(Model.new(), "( we left 2000 )") == "( we left )"
  expect draft_after(Model.new(), "( we left ) 2000 it") == "( we left ). | it"
  expect draft_after(Model.new(), "ask Dr.") == "ask Dr."
  expect draft_after(Model.new(), "ask Dr. 2000 it") == "ask Dr. | it"
}
