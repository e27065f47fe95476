// Scores a gap by how long the speaker paused there.
import ./marks { Scores }

// How long a speaker usually pauses between sentences.
pub type SentencePause = Duration where it > 0s

// A pause, in percent of the usual one between sentences, and its scores.
data Point { percent: Int, comma: Int, ending: Int }

// Samples are text and have no pauses, so this curve is set by hand. It's straight between its
// points, and flat beyond them. An ending always climbs faster than a comma does.
const curve = [
  Point { percent: 0, comma: -1500, ending: -3500 },
  Point { percent: 35, comma: 3000, ending: 1500 },
  Point { percent: 100, comma: 4000, ending: 7000 },
  Point { percent: 300, comma: 5000, ending: 16_000 },
]

// A pause says nothing about which way a sentence ends. One below zero, as when a recognizer's
// times overlap, counts as no silence.
pub fn pause_scores(pause: Duration, usual: SentencePause) -> Scores {
  claim result.is_within(16_000)

  point = point_at(i128(pause.micros()) * 100 / i128(usual.micros()))
  Scores { comma: point.comma, period: point.ending, question: point.ending }
}

fn point_at(percent: i128) -> Point {
  above = curve.find_where(point => point.percent > percent) else return curve[curve.size - 1]
  if above == 0 { return curve[0] }
  (low, high) = (curve[above - 1], curve[above])
  (done, span) = (Int(percent) - low.percent, high.percent - low.percent)
  Point {
    percent: Int(percent),
    comma: low.comma + (high.comma - low.comma) * done / span,
    ending: low.ending + (high.ending - low.ending) * done / span,
  }
}
