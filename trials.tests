// Draws a model, options and words for a generated test.
import random
import ./helpers { learned }
import ./punctuate { Model, Options, Passage, Stream, Word }

// The plain version knows these words by name, so tell it about any that you add.
pub const bare: List<Text> = ["did", "we", "go", "yes", "but", "home"]

pub const odd: List<Text> = [
  "so,", "end.", "why?", "wow!", "Dr.", "wh-", ",", "...", "", "Zoë", "“",
]

pub const closers: List<Text> = ["»", "”", ")", "]’"]

// These are for the tests of pairing, which don't use the plain version.
pub const straight_quotes: List<Text> = [`"`, `"`, `"[1]`, " \"\u{200f}"]

pub const with_quotes: List<Text> = [
  `"we`,
  `go"`,
  `"yes"`,
  `end."`,
  `d"i"d"`,
  `""`,
  `",`,
  "'",
  "end.",
]

pub type Lookahead = Int where 1 <= it <= 30

pub data Trial { sample: Text, model: Model, options: Options, words: List<Word> }

// Marks are rare in some trials, so that sentences outgrow the lookahead and `long_sentence`. In
// some, "but" comes often with no mark after it, so that it may lead on.
pub fn draw_trial(seed: Int, lookahead: Lookahead) -> Trial {
  var rng = random.new(seed), sample = "", words = List<Word>()
  rarity = [4, 10, 60][rng.below(3)]
  has_leading_word = rng.below(2) == 0
  for _ in 0..rng.below(200) {
    word = bare[rng.below(bare.size)]
    if has_leading_word and (word == "but" or rng.below(4) == 0) {
      sample.add("but ")
      continue
    }

    sample.add(word)
    sample.add([", ", ". ", "? "].get(rng.below(rarity)) else " ")
  }

  (has_pauses, has_closers) = (rng.below(2) == 0, rng.below(2) == 0)
  has_openers = rng.below(3) == 0
  for _ in 0..rng.below(60) {
    text = if rng.below(rarity * 2) == 0 {
      odd[rng.below(odd.size)]
    } else if has_openers and rng.below(3) == 0 {
      "“"
    } else if has_closers and rng.below(5) == 0 {
      closers[rng.below(closers.size)]
    } else {
      bare[rng.below(bare.size)]
    }

    is_measured = has_pauses and rng.below(4) == 0
    words.push(Word {
      text,
      pause_before: if is_measured { Duration.from_ms(rng.below(900) - 50) } else { none },
    })
  }

  sentence_pause = [700ms, 700ms, 300ms, 2s][rng.below(4)]
  var options = Options { lookahead, sentence_pause }
  if rng.below(2) == 0 { options.silence_limit = [100ms, 400ms, 750ms][rng.below(3)] }

  Trial { sample, model: learned([sample]), options, words }
}

// What the package makes of the words.
pub fn Trial.passages(self) -> List<Passage> {
  var stream = Stream.new(@model, @options)
  stream.push_all(@words) + stream.finish()
}
