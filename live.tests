// Examples of captioning live speech: hesitations, silences and drafts.
import ./punctuate { Model, Options, Passage, Stream, Word }

const demo_sample: [u8] = embed "demo/sample.txt"

fn learned(sample: Str) -> Model {
  var trained = Model.new()
  trained.learn(sample)
  trained
}

fn demo_model() -> Model { learned(demo_sample.utf8_lossy()) }

// A number is the next word's pause in milliseconds. The other pauses aren't measured.
fn spoken(script: Str) -> List<Word> {
  var words = List<Word>(), pause: Duration? = none
  for part in script.words() {
    if part.to_int() is some(ms) {
      pause = Duration.from_ms(ms)
    } else {
      words.push(Word { text: part, pause_before: pause.take() })
    }
  }

  words
}

// A bar follows each passage that ends a sentence.
fn shown(passages: [Passage]) -> Text {
  passages.map(passage => passage.text() + if passage.ends_sentence { " |" } else { "" }).join(" ")
}

fn finished(trained: Model, script: Str, options: Options) -> Text {
  var stream = Stream.new(trained, options)
  shown(stream.push_all(spoken(script)) + stream.finish())
}

test "a long pause after a word that leads on is a hesitation" {
  expect finished(demo_model(), "did you call the 1500 hotel", Options {})
    == "did you call the hotel? |"
}

test "a hesitation counts against a mark as a pause of zero does, unless it wasn't measured" {
  // "so" leads on, but the words after it just outweigh that.
  trained = learned("It is so big. ".repeat(20) + "Go. Then we left. ".repeat(5))
  expect finished(trained, "say so then we left", Options {}) == "say so. | then we left. |"
  expect finished(trained, "say so {each(0, 300, 5000)} then we left", Options {})
    == "say so then we left. |"
}

test "a pause after an abbreviation, or a closer on its own, is never a hesitation" {
  trained = learned("We saw the sea. Ask Dr. Lee. ".repeat(20))
  expect finished(trained, "ask dr 5000 lee", Options {}) == "ask dr lee. |"
  expect finished(trained, "ask Dr. 5000 lee", Options {}) == "ask Dr. | lee. |"
  expect finished(trained, "( we saw the) 5000 sea", Options {}) == "( we saw the) sea. |"
  expect finished(trained, "( we saw the ) 5000 sea", Options {}) == "( we saw the ). | sea. |"
  expect finished(trained, `" we saw the " 5000 sea`, Options {}) == `" we saw the ". | sea. |`
}
