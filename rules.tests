// Tries the rules in NOTES.md on generated streams, and compares them with the plain version.
import random
import ./helpers { learned, shown }
import ./plain { PlainStream, belongs_to_word_before, is_bare, runs_of }
import ./punctuate { MarkedWord, Options, Passage, Stream, Word }
import ./trials { Lookahead, Trial, bare, closers, draw_trial, odd, straight_quotes, with_quotes }

test "words come back unchanged and in order, within the lookahead" (
  seed: Int,
  lookahead: Lookahead,
) {
  trial = draw_trial(seed, lookahead)
  var stream = Stream.new(trial.model, trial.options), released = List<Text>()
  for at, word in trial.words {
    for passage in stream.push(word) {
      expect not passage.words.is_empty()

      // Part of a sentence comes out only when its first word can wait no longer.
      expect passage.ends_sentence or at - released.size == lookahead
      released.append(passage.words.map(each => each.text))
    }

    expect stream.waiting() == at + 1 - released.size and stream.waiting() <= lookahead
  }

  for passage in stream.finish() { released.append(passage.words.map(each => each.text)) }
  expect released == trial.words.map(word => word.text)
}

test "any text at all survives, as a sample and as words" (
  sample: Text,
  texts: List<Text>,
  lookahead: Lookahead,
) {
  trial = Trial {
    sample,
    model: learned([sample]),
    options: Options { lookahead },
    words: texts.map(text => Word { text }),
  }

  expect trial.passages().flat_map(passage => passage.words.map(word => word.text)) == texts
}

test "batches make no difference" (seed: Int, lookahead: Lookahead, sizes: List<u8>) {
  trial = draw_trial(seed, lookahead)
  var stream = Stream.new(trial.model, trial.options), passages = List<Passage>(), at = 0
  for size in sizes {
    batch = trial.words[at..].first_items(size % 8)
    passages.append(stream.push_all(batch))
    at += batch.size
  }

  expect passages + stream.push_all(trial.words[at..]) + stream.finish() == trial.passages()
}

test "`text` gives what a stream with the same options does" (seed: Int, lookahead: Lookahead) {
  trial = draw_trial(seed, lookahead)
  texts = trial.words.map(word => word.text).filter(text => not text.is_empty())
  passages = (Trial { ..trial, words: texts.map(text => Word { text }) }).passages()
  expect punctuate.text(trial.model, texts.join("\u{a0} \n"), trial.options)
    == passages.map(passage => passage.text()).join(" ")
}

test "the marks and the sentences are those of the plain version" (
  seed: Int,
  lookahead: Lookahead,
) {
  trial = draw_trial(seed, lookahead)
  expected = runs_of(trial).flat_map(run => {
    plain = PlainStream.new(trial, run)
    plain.passages(plain.marks_when_due(), ends_sentence: true)
  })

  expect shown(trial.passages()) == shown(expected)
}

test "a sentence is released by the very push that settles its ending" (
  seed: Int,
  lookahead: Lookahead,
) {
  trial = draw_trial(seed, lookahead)
  var stream = Stream.new(trial.model, trial.options)
  var plain = PlainStream.new(trial)
  for word in trial.words { expect stream.push(word) == plain.push(word) }
}

test "reporting silences changes when passages come out, and never what they are" (
  seed: Int,
  lookahead: Lookahead,
) {
  trial = draw_trial(seed, lookahead)
  var stream = Stream.new(trial.model, trial.options), passages = List<Passage>()
  var rng = random.new(seed)
  for word in trial.words {
    if word.pause_before is some(pause) and not belongs_to_word_before(word.text) {
      for _ in 0..rng.below(4) {
        passages.append(stream.report_silence(pause - [0ms, 1ms, 300ms][rng.below(3)]))
      }
    }

    passages.append(stream.push(word))
  }

  expect passages + stream.report_silence(1h) + stream.finish() == trial.passages()
}

test "a reported silence releases what finishing would, or else changes nothing" (
  seed: Int,
  lookahead: Lookahead,
) {
  trial = draw_trial(seed, lookahead)
  var stream = Stream.new(trial.model, trial.options), rng = random.new(seed)
  for run in runs_of(trial) {
    for at, word in run {
      _ = stream.push(word)
      var reported = copy stream, finished = copy stream
      silence = Duration.from_ms(50 * rng.below(20))
      if PlainStream.new(trial, run[..=at]).is_ended_by(silence) {
        expect reported.report_silence(silence) == finished.finish() and reported.waiting() == 0
      } else {
        expect reported.report_silence(silence).is_empty()
        expect reported.finish() == finished.finish()
      }
    }
  }
}

test "a draft has the plain version's best marks for the waiting words, and changes nothing" (
  seed: Int,
  lookahead: Lookahead,
) {
  trial = draw_trial(seed, lookahead)
  var stream = Stream.new(trial.model, trial.options)
  var undrafted = Stream.new(trial.model, trial.options)
  for run in runs_of(trial) {
    marks = PlainStream.new(trial, run).marks_when_due()
    for at, word in run {
      expect stream.push(word) == undrafted.push(word)

      so_far = PlainStream.new(trial, run[..=at], released: marks[..at + 1 - stream.waiting()])
      expect stream.draft() == so_far.draft()
    }
  }

  expect stream.finish() == undrafted.finish()
}

const openers: List<Text> = ["«", "“", "(", "'"]

test "no mark is added next to another, or straight after an opening quote" (
  seed: Int,
  lookahead: Lookahead,
) {
  var trial = draw_trial(seed, lookahead), rng = random.new(seed)
  for edit word in trial.words {
    if rng.below(3) == 0 { word.text = (closers + openers + [",", "!"])[rng.below(10)] }
  }

  // Closing quotes and brackets don't keep two marks apart.
  var last = MarkedWord { text: "(", added: :nothing }
  for word in trial.passages().flat_map(passage => passage.words) {
    if closers.has(word.text) {
      if word.added == :nothing { continue }
      expect is_bare(last.text) and last.added == :nothing
    } else if not is_bare(word.text) {
      expect word.added == :nothing
      expect last.added == :nothing or word.text is not "," | "!" | "..."
    }

    last = word
  }
}

fn draw_mistake(edit rng: random.Rng, texts: [Text]) -> Word {
  Word {
    text: if rng.below(2) == 0 { bare[rng.below(bare.size)] } else { texts[rng.below(texts.size)] },
    pause_before: if rng.below(3) == 0 { Duration.from_ms(rng.below(900)) } else { none },
  }
}

test "words that released nothing leave no trace once they're taken back" (
  seed: Int,
  lookahead: Lookahead,
) {
  trial = draw_trial(seed, lookahead)
  texts = odd + closers + straight_quotes + with_quotes
  var rng = random.new(seed), corrected = Stream.new(trial.model, trial.options)
  var untouched = Stream.new(trial.model, trial.options)
  for drawn in trial.words {
    word = if rng.below(5) == 0 { draw_mistake(edit rng, straight_quotes) } else { drawn }
    expect corrected.push(word) == untouched.push(word)

    var mistaken = copy corrected, mistakes = List<Word>()
    for _ in 0..rng.below(5) { mistakes.push(draw_mistake(edit rng, texts)) }
    if mistaken.push_all(mistakes).is_empty() {
      first = rng.below(mistakes.size + 1)
      expect mistaken.take_back(first) == first
      for _ in first..mistakes.size { expect mistaken.take_back(1) == 1 }
      corrected = mistaken
    }

    expect corrected.draft() == untouched.draft()
    if rng.below(8) == 0 {
      expect corrected.report_silence(1s) == untouched.report_silence(1s)
    }
  }

  expect corrected.finish() == untouched.finish()
}

test "whatever is taken back, each call answers as the plain version does" (
  seed: Int,
  lookahead: Lookahead,
  is_hasty: Bool,
) {
  // A short lookahead releases the most words that later ones then have to follow.
  trial = draw_trial(seed, if is_hasty { lookahead % 4 + 1 } else { lookahead })
  var stream = Stream.new(trial.model, trial.options), rng = random.new(seed)
  var plain = PlainStream.new(trial)
  for word in trial.words {
    expect stream.push(word) == plain.push(word)
    if rng.below(3) == 0 {
      count = [0, 1, 1, 2, 3, 99][rng.below(6)]
      expect stream.take_back(count) == plain.take_back(count)
    }

    expect stream.draft() == plain.draft()
    if rng.below(8) == 0 {
      expect stream.report_silence(400ms) == plain.report_silence(400ms)
    }

    if rng.below(30) == 0 { expect stream.finish() == plain.finish() }
  }
}
