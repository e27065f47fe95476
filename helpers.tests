// What the other tests share: a way to train a model, to write speech, and to show passages.
import ./punctuate { Model, Options, Passage, Stream, Word, english_abbreviations }

pub fn learned(samples: [Text], abbreviations: [Text] = english_abbreviations) -> Model {
  var trained = Model.new(abbreviations)
  for sample in samples { trained.learn(sample) }
  trained
}

pub const demo_sample: [u8] = embed "demo/sample.txt"

pub fn demo_model() -> Model { learned([demo_sample.utf8_lossy()]) }

const small_talk = """
  Good morning. Did you sleep well? Yes, I slept well. The train was late, but we got home.
  Did you see the train? No, I was asleep. The rain was heavy, but we got dry. Thank you.
  """

pub fn small_talk_model() -> Model { learned([small_talk, small_talk, small_talk]) }

// Reads a script such as "yes 250ms we left at 5", in which a time is the next word's pause. The
// other words get `other_pauses`, so by default theirs aren't measured.
pub fn spoken(script: Str, other_pauses: Duration? = none) -> List<Word> {
  var words = List<Word>(), pause = other_pauses
  for part in script.words() {
    if part.strip_suffix("ms")?.to_int() is some(ms) {
      pause = Duration.from_ms(ms)
    } else {
      words.push(Word { text: part, pause_before: replace(edit pause, other_pauses) })
    }
  }

  words
}

// A bar follows each passage that ends a sentence.
pub fn shown(passages: [Passage]) -> Text {
  passages.map(passage => passage.text() + if passage.ends_sentence { " |" } else { "" }).join(" ")
}

// Shows what a new stream makes of a script, once it's finished.
pub fn heard(
  trained: Model,
  script: Str,
  options: Options = Options {},
  other_pauses: Duration? = none,
) -> Text {
  var stream = Stream.new(trained, options)
  shown(stream.push_all(spoken(script, other_pauses)) + stream.finish())
}

test "a script's times are pauses, and its numbers are words" {
  other = each(none, some(0s))
  expect spoken("at 50ms 500 ms", other) == [
    Word { text: "at", pause_before: other },
    Word { text: "500", pause_before: 50ms },
    Word { text: "ms", pause_before: other },
  ]
}
