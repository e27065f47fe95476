fn tally_of(seen: [Mark]) -> Tally {
  var tally = Tally.new()
  for mark in seen { tally.add(mark) }
  tally
}

const even = Odds { shares: [0.25; 4] }

test "a score is the log of a mark's odds against no mark" {
  // With one of each from the weight, that's 2 of nothing, 4 commas, 2 periods and 1 question.
  odds = even.updated(tally_of([:nothing, :comma, :comma, :comma, :period]), 4.0)
  expect odds.scores() == Scores { comma: 693, period: 0, question: -693 }
}

test "an empty tally changes nothing" {
  prose = Odds.of_typical_prose()
  expect prose.updated(Tally.new(), 3.0).scores() == prose.scores()
}

test "combining adds up what each estimate gained on the base" {
  base = even.updated(tally_of([:comma]), 4.0)
  estimate = even.updated(tally_of([:comma, :comma, :comma]), 4.0)
  expect estimate.combined(estimate, base).scores() == Scores { comma: 2079 }
}

test "even huge and lopsided counts give scores" (counts: [Size; 4]) {
  var tally = Tally.new()
  for i, count in counts { tally.counts[i] = count }
  base = Odds.of_typical_prose().updated(tally, 1.0)
  estimate = base.updated(tally, 1.0).updated(tally, 1.0)
  scores = estimate.combined(estimate, base).updated(tally, 1.0).scores()
  expect Mark.all.all(mark => scores.of(mark).abs() < 300_000)
}

// The largest count there could be, all for one mark.
fn only(mark: Mark) -> Tally {
  var tally = Tally.new()
  tally.counts[Int(mark)] = Int.max_value()
  tally
}

// No proof covers `mark_is_impossible`, so this takes the model's longest chains of estimates to
// their extremes.
test "no mark becomes impossible, however the counts pull against each other" {
  base = Odds.of_typical_prose().updated(only(each(Mark.all)), 1.0)
  left = base.updated(only(each(Mark.all)), 1.0).updated(only(each(Mark.all)), 1.0)
  right = base.updated(only(each(Mark.all)), 1.0).updated(only(each(Mark.all)), 1.0)
  for mark in Mark.all {
    expect left.combined(right, base).updated(only(mark), 1.0).scores().is_within(400_000)
    ending = base.given_ending().updated(only(mark), 1.0).updated(only(mark), 1.0)
    expect ending.ending_scores().is_within(400_000)
  }

  expect left.any_ending_score().abs() <= 400_000
}
