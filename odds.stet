// Turns counts of marks into scores.
import ./marks { Mark, Scores }

// The log of any positive F64 is between -745 and 710, so only a ratio of zero, infinity or NaN
// would score beyond this.
pub const log_limit = 1_000_000

// How often each mark was seen in some situation.
pub type Tally { counts: [Int; 4] }

pub fn Tally.new() -> Tally { Tally { counts: [0; 4] } }

pub fn Tally.add(edit self, mark: Mark) { @counts[Int(mark)] += 1 }

// How often the situation was seen at all. Four counts can't overflow an i128.
pub fn Tally.total(self) -> i128 { i128(@counts[0]) + @marked() }

// How often it was seen with a mark.
pub fn Tally.marked(self) -> i128 { i128(@counts[1]) + i128(@counts[2]) + i128(@counts[3]) }

// The probability of each mark.
pub type Odds { shares: [F64; 4] }

// What's assumed before any sample has been seen.
pub fn Odds.of_typical_prose() -> Odds { Odds { shares: [0.88, 0.06, 0.05, 0.01] } }

// Moves the odds toward a tally. They hold their own against it like `weight` observations, so a
// situation that was seen once or twice moves them only part of the way.
pub fn Odds.updated(self, tally: Tally, weight: F64) -> Odds {
  require weight > 0.0

  var seen = Odds { shares: @shares }
  for i in 0..4 { seen.shares[i] = F64(tally.counts[i]) + weight * @shares[i] }
  seen.normalized()
}

// Combines two estimates that both started from `base`, as if their evidence were independent.
pub fn Odds.combined(self, other: Odds, base: Odds) -> Odds {
  var both = Odds { shares: @shares }
  for i in 0..4 { both.shares[i] *= other.shares[i] / base.shares[i] }
  both.normalized()
}

fn Odds.normalized(self) -> Odds {
  total = @shares[0] + @shares[1] + @shares[2] + @shares[3]
  var shares = @shares
  for edit share in shares { share /= total }
  Odds { shares }
}

pub fn Odds.score(self, mark: Mark) -> Int { score_of(@share(mark) / @share(:nothing)) }

pub fn Odds.scores(self) -> Scores {
  claim result.is_within(log_limit)

  Scores { comma: @score(:comma), period: @score(:period), question: @score(:question) }
}

// Scores just the choice between the two ways to end a sentence.
pub fn Odds.ending_scores(self) -> Scores {
  claim result.is_within(log_limit)

  ending = @share(:period) + @share(:question)
  Scores {
    period: score_of(@share(:period) / ending),
    question: score_of(@share(:question) / ending),
  }
}

// Scores ending a sentence in either way.
pub fn Odds.any_ending_score(self) -> Int {
  score_of((@share(:period) + @share(:question)) / @share(:nothing))
}

// The odds at a gap where a sentence is known to end.
pub fn Odds.given_ending(self) -> Odds {
  Odds { shares: [0.0, 0.0, @share(:period), @share(:question)] }.normalized()
}

fn Odds.share(self, mark: Mark) -> F64 { @shares[Int(mark)] }

fn score_of(ratio: F64) -> Int {
  claim -log_limit <= result <= log_limit

  (1000.0 * ratio.ln()).round().to_int(-log_limit, log_limit) else mark_is_impossible()
}

internal fn mark_is_impossible() -> never { panic("a mark that's scored is never impossible") }
