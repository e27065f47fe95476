// The marks that can follow a word.

pub table Mark | symbol: Str | ends_sentence: Bool {
  nothing      | ""          | false
  comma        | ","         | false
  period       | "."         | true
  question     | "?"         | true
}

// How much the evidence favors each mark over `nothing`, in thousandths of a natural log of the
// odds. They're whole numbers so that a total doesn't depend on the order in which it's added up.
pub data Scores { comma: Int = 0, period: Int = 0, question: Int = 0 }

// No score is further than this from zero, so a few of them can be added without overflow.
pub const score_limit = 10_000_000

// The search copies StartScores for each gap, and is about 4% slower if they hold Ints.
pub type Score = i32 where -score_limit <= it <= score_limit

pub type BoundedScores = Scores where it.is_within(score_limit)

pub fn Scores.is_within(self, limit: Size) -> Bool {
  -limit <= @comma <= limit and -limit <= @period <= limit and -limit <= @question <= limit
}

pub fn Scores.of(self, mark: Mark) -> Int {
  match mark {
    :nothing => 0
    :comma => @comma
    :period => @period
    :question => @question
  }
}

pub fn Scores.plus(self, other: Scores) -> Scores {
  proved require @is_within(3 * score_limit) and other.is_within(3 * score_limit)

  Scores {
    comma: @comma + other.comma,
    period: @period + other.period,
    question: @question + other.question,
  }
}

pub fn Scores.minus(self, other: Scores) -> Scores {
  proved require @is_within(3 * score_limit) and other.is_within(3 * score_limit)

  Scores {
    comma: @comma - other.comma,
    period: @period - other.period,
    question: @question - other.question,
  }
}
