// The marks that can follow a word.

pub table Mark | symbol: Str | ends_sentence: Bool {
  nothing      | ""          | false
  comma        | ","         | false
  period       | "."         | true
  question     | "?"         | true
}
