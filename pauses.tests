test "scores follow the curve, in proportion to the usual pause" {
  expect pause_scores(700ms, 700ms) == Scores { comma: 4000, period: 7000, question: 7000 }
  expect pause_scores(4s, 2s) == Scores { comma: 4500, period: 11_500, question: 11_500 }
}

test "no silence counts against every mark, and a third of the usual pause suggests a comma" {
  expect pause_scores(0s, 1s) == Scores { comma: -1500, period: -3500, question: -3500 }
  expect pause_scores(350ms, 1s) == Scores { comma: 3000, period: 1500, question: 1500 }
}

test "a pause beyond the curve scores as its end does" {
  expect pause_scores(each(-1us, -1h, Duration.from_ms(Int.min_value())), 1us)
    == pause_scores(0s, 1s)
  expect pause_scores(Duration.from_ms(Int.max_value()), 1us) == pause_scores(3s, 1s)
}

test "a longer pause never favors a weaker mark" {
  for ms in -10..3100 {
    gain = pause_scores(Duration.from_ms(ms + 1), 1s).minus(pause_scores(Duration.from_ms(ms), 1s))
    expect 0 <= gain.comma <= gain.period and gain.period == gain.question
  }
}
