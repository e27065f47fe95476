// What the other tests share, to train models, write speech, drive streams and read words.
import random
import unicode
import ./punctuate { Model, Options, Passage, Stream, Word, english_abbreviations }
import ./spelling { Spelling, spelling_of }

pub fn learned(samples: [Text], abbreviations: [Text] = english_abbreviations) -> Model {
  var trained = Model.new(abbreviations)
  for sample in samples { trained.learn(sample) }
  trained
}

pub const demo_sample: [u8] = embed "demo/sample.txt"

pub fn demo_model() -> Model { learned([demo_sample.utf8_lossy()]) }

const small_talk = """
  Good morning. Did you sleep well? Yes, I slept well. The train was late, but we got home.
  Did you see the train? No, I was asleep. The rain was heavy, but we got dry. Thank you.
  """

pub fn small_talk_model() -> Model { learned([small_talk, small_talk, small_talk]) }

// Only a sentence's second word tells a question from a statement.
pub fn do_you_or_do_not() -> Model { learned(["Do you see it? Do not see it. ".repeat(5)]) }

// Reads a script such as "yes 250ms we left at 5", in which a time is the next word's pause. The
// other words get `other_pauses`, so by default theirs aren't measured.
pub fn spoken(script: Str, other_pauses: Duration? = none) -> List<Word> {
  var words = List<Word>(), pause = other_pauses
  for part in script.words() {
    if part.strip_suffix("ms")?.to_int() is some(ms) {
      pause = Duration.from_ms(ms)
    } else {
      words.push(Word { text: part, pause_before: replace(edit pause, other_pauses) })
    }
  }

  words
}

// A bar follows each passage that ends a sentence.
pub fn shown(passages: [Passage]) -> Text {
  passages.map(passage => passage.text() + if passage.ends_sentence { " |" } else { "" }).join(" ")
}

// Shows what a new stream makes of a script, once it's finished.
pub fn heard(
  trained: Model,
  script: Str,
  options: Options = Options {},
  other_pauses: Duration? = none,
) -> Text {
  var stream = Stream.new(trained, options)
  shown(stream.push_all(spoken(script, other_pauses)) + stream.finish())
}

pub const live = Options { silence_limit: 1500ms }

// Each word is released by the next.
pub const hasty = Options { ..live, lookahead: 1 }

// A stream that has been given these words, and has released none.
pub fn waiting_with(trained: Model, script: Str, options: Options = live) -> Stream {
  var stream = Stream.new(trained, options)
  expect stream.push_all(spoken(script)).is_empty()
  stream
}

// Pushes some words, reports a silence, pushes the rest and finishes.
pub fn with_report(first: Str, silence: Duration, rest: Str) -> Text {
  var stream = waiting_with(Model.new(), first)
  shown(stream.report_silence(silence) + stream.push_all(spoken(rest)) + stream.finish())
}

// Pushes the rest of the words, and finishes.
pub fn go_on(edit stream: Stream, script: Str) -> Text {
  shown(stream.push_all(spoken(script)) + stream.finish())
}

// Pushes the words, and takes back all that are left waiting.
pub fn emptied(trained: Model, script: Str, options: Options, released: Str) -> Stream {
  var stream = Stream.new(trained, options)
  expect shown(stream.push_all(spoken(script))) == released
  expect stream.take_back(99) > 0 and stream.waiting() == 0 and stream.draft().is_empty()
  stream
}

const listed: List<Text> = ["dr", "w/o", "dipl.-ing", "übers"]

pub fn read_word(word: Str) -> Spelling { spelling_of(word, Set.of(listed)) }

pub fn chars_in(category: Str) -> List<Char> {
  ranges = unicode.category_ranges(category) else panic("Unicode has no such category")
  var chars = List<Char>()
  for range in ranges.chunks(2) {
    for code in range[0]..=range[1] {
      chars.push(Char.of(u32(code)) else panic("this category has only characters"))
    }
  }

  chars
}

pub fn draw_from(edit rng: random.Rng, choices: [Str]) -> Text { choices[rng.below(choices.size)] }

test "a script's times are pauses, and its numbers are words" {
  other = each(none, some(0s))
  expect spoken("at 50ms 500 ms", other) == [
    Word { text: "at", pause_before: other },
    Word { text: "500", pause_before: 50ms },
    Word { text: "ms", pause_before: other },
  ]
}
