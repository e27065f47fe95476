// The marks that can follow a word.

pub table Mark | symbol: Str | ends_sentence: Bool {
  nothing      | ""          | false
  comma        | ","         | false
  period       | "."         | true
  question     | "?"         | true
}

// How much the evidence favors each mark over `nothing`, in thousandths of a natural log of the
// odds. They're whole numbers so that a total doesn't depend on the order in which it's added up.
pub data Scores { comma: Int = 0, period: Int = 0, question: Int = 0 }

pub fn Scores.of(self, mark: Mark) -> Int {
  match mark {
    :nothing => 0
    :comma => @comma
    :period => @period
    :question => @question
  }
}

pub fn Scores.plus(self, other: Scores) -> Scores {
  Scores {
    comma: @comma + other.comma,
    period: @period + other.period,
    question: @question + other.question,
  }
}

pub fn Scores.minus(self, other: Scores) -> Scores {
  Scores {
    comma: @comma - other.comma,
    period: @period - other.period,
    question: @question - other.question,
  }
}
