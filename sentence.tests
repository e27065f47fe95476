const yes = StartScores {
  early: [Scores { comma: 7, period: 5 }, Scores {}, Scores { comma: -2 }],
  period: 10,
  question: -10,
}

fn rising() -> LengthScores {
  var lengths: LengthScores = [0; long_sentence]
  for i in 0..long_sentence { lengths[i] = i32(100 * (i + 1)) }
  lengths
}

test "the opening scores commas only in the first few gaps, and endings in all" {
  sentence = Sentence { start: yes }
  expect sentence.scores_ahead(1, rising()) == Scores { comma: 7, period: 115, question: 90 }
  expect sentence.extended().scores_ahead(2, rising())
    == Scores { comma: -2, period: 310, question: 290 }
  expect sentence.scores_ahead(4, rising()) == Scores { period: 410, question: 390 }
}

test "a sentence can grow without limit" {
  var sentence = Sentence { start: yes }
  for _ in 0..100 { sentence = sentence.extended() }
  expect sentence.scores_ahead(1, rising()) == Scores { period: 2410, question: 2390 }
}

test "a sentence can gain by its best commas and then its best ending, and no more" {
  plain = Sentence {
    start: StartScores { early: [Scores {}; early_words], period: 0, question: 0 },
  }

  sentence = Sentence { start: yes }
  expect sentence.can_gain(plain, 17, rising()) and not sentence.can_gain(plain, 18, rising())
  expect plain.can_gain(sentence, 12, rising()) and not plain.can_gain(sentence, 13, rising())
  expect plain.can_gain(plain, 0, rising()) and not plain.can_gain(plain, 1, rising())
}

test "a gain is found however far off it is" {
  var lengths: LengthScores = [0; long_sentence]
  lengths[long_sentence - 1] = 5
  younger = Sentence {
    start: StartScores { early: [Scores {}; early_words], period: 0, question: 0 },
  }

  expect younger.extended().can_gain(younger, 5, lengths)
}
