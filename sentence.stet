// How a sentence's first words and its length so far score the gaps in it.
import ./marks { BoundedScores, Score, Scores, score_limit }

// A sentence's start scores every mark after this many first words, as in "Yes," or "For example,".
// Later it scores only endings. That limits how far one sentence can gain on another, and without a
// limit no ending could be settled early.
pub const early_words = 3

// Sentences of this many words or more are all scored alike.
pub const long_sentence = 24

pub type Length = Int where 0 <= it <= long_sentence

// For each length from 1, the score for ending there.
pub type LengthScores = [Score; long_sentence]

// What a sentence's first two words say about it. `period` and `question` score how it ends.
pub data StartScores { early: [BoundedScores; early_words], period: Score, question: Score }

// A sentence that's under way, and the number of words that it has so far.
pub data Sentence { start: StartScores, length: Length = 0 }

pub fn Sentence.extended(self) -> Sentence {
  Sentence { ..self, length: min(@length + 1, long_sentence) }
}

// Scores the gap after the sentence's nth word from now.
pub fn Sentence.scores_ahead(self, n: Int, lengths: LengthScores) -> Scores {
  require 1 <= n <= long_sentence
  claim result.is_within(3 * score_limit)

  length = min(@length + n, long_sentence)
  ending = lengths[length - 1]
  scores = Scores { period: ending + @start.period, question: ending + @start.question }
  if length <= early_words { scores.plus(@start.early[length - 1]) } else { scores }
}

// Whether this sentence could score `needed` or more above a rival, if both were given the same
// words and marks from here on. After an ending they'd be in the same sentence, and score alike.
pub fn Sentence.can_gain(self, rival: Sentence, needed: Int, lengths: LengthScores) -> Bool {
  var gained = 0
  for n in 1..=long_sentence {
    invariant 0 <= gained <= 6 * score_limit * (n - 1)

    gain = @scores_ahead(n, lengths).minus(rival.scores_ahead(n, lengths))
    if gained + max(max(gain.period, gain.question), max(gain.comma, 0)) >= needed { return true }
    gained += max(gain.comma, 0)
  }

  false
}
