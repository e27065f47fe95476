// Compares learning and scoring with a plain version, which keeps a list of every gap in the
// samples and counts through it for each score. It shares no code or constant with the package, so
// a weight that's changed on purpose has to be changed here too.
import random
import ./helpers { learned }
import ./marks { Mark, Scores }
import ./model { Nearby }

const vocabulary: List<Text> = ["did", "go", "%", "&"]

// A word of a sample, and the mark after it.
data Written { word: Text, mark: Mark }

// Marks are rare in some samples, so that sentences of every length occur. A sample may be empty,
// or stop in the middle of a sentence.
fn draw_samples(edit rng: random.Rng) -> List<List<Written>> {
  var samples = List<List<Written>>()
  for _ in 0..rng.below(6) {
    var sample = List<Written>()
    rarity = [4, 10, 40][rng.below(3)]
    for _ in 0..rng.below([4, 80][rng.below(2)]) {
      mark = Mark.all.get(rng.below(rarity)) else :nothing
      sample.push(Written { word: vocabulary[rng.below(vocabulary.size)], mark })
    }

    if rng.below(2) == 0 {
      sample.push(Written { word: "go", mark: Mark.all[2 + rng.below(2)] })
    }

    samples.push(sample)
  }

  samples
}

// Writes the samples out, with some words in capitals and some marks spaced out.
fn written_out(samples: [List<Written>], edit rng: random.Rng) -> List<Text> {
  var texts = List<Text>()
  for sample in samples {
    var text = ""
    for each in sample {
      text.add(if rng.below(5) == 0 { each.word.upper_ascii() } else { each.word })
      text.add(if rng.below(5) == 0 { " {each.mark.symbol}\n" } else { "{each.mark.symbol} " })
    }

    texts.push(text)
  }

  texts
}

fn draw_word(edit rng: random.Rng) -> Text { vocabulary.get(rng.below(5)) else "unheard" }

// The package rounds each log to a whole thousandth, and a score is made of one or two of them.
fn is_near(actual: Int, expected: F64) -> Bool { (F64(actual) - expected).abs() <= 1.001 }

fn Scores.is_near(self, expected: [F64]) -> Bool {
  [Mark.comma, :period, :question].all(mark => is_near(@of(mark), expected[Int(mark)]))
}

test "the words around a gap score as in the plain version" (seed: Int) {
  var rng = random.new(seed)
  samples = draw_samples(edit rng)
  (trained, gaps) = (learned(written_out(samples, edit rng)), gaps_in(samples))
  for _ in 0..10 {
    words = [draw_word(edit rng), draw_word(edit rng), draw_word(edit rng), draw_word(edit rng)]
    ids = words.map(word => trained.look_up(word).id)
    nearby = Nearby { previous: ids[0], word: ids[1], next: ids[2], second_next: ids[3] }
    expect trained.nearby_scores(nearby).is_near(plain_nearby(gaps, words))
  }
}

test "an opening scores as in the plain version" (seed: Int) {
  var rng = random.new(seed)
  samples = draw_samples(edit rng)
  (trained, gaps) = (learned(written_out(samples, edit rng)), gaps_in(samples))
  for _ in 0..5 {
    (first, second) = (draw_word(edit rng), draw_word(edit rng))
    start = trained.start_scores(trained.look_up(first).id, trained.look_up(second).id)
    expect is_near(start.period, plain_ending(gaps, first, second, :period))
    expect is_near(start.question, plain_ending(gaps, first, second, :question))
    expect start.early.size == 3
    for at, scores in start.early { expect scores.is_near(plain_early(gaps, first, at + 1)) }
  }
}

test "a sentence's length scores as in the plain version" (seed: Int) {
  var rng = random.new(seed)
  samples = draw_samples(edit rng)
  (lengths, gaps) = (learned(written_out(samples, edit rng)).length_scores(), gaps_in(samples))
  expect lengths.size == 24
  for at, score in lengths { expect is_near(score, plain_length(gaps, at + 1)) }
}

// The plain version.

// A gap in a sample. `before` and `after` are the sample's words on either side, and `sentence` is
// the words of its sentence so far.
data Gap { before: List<Text>, after: List<Text>, sentence: List<Text>, mark: Mark }

fn gaps_in(samples: [List<Written>]) -> List<Gap> {
  var gaps = List<Gap>(), last_ending = Mark.period
  for sample in samples {
    last = sample.last() else continue
    words = sample.map(each => each.word)

    // Each sample is taken to follow the last one's ending.
    gaps.push(Gap { before: [], after: words.first_items(2), sentence: [], mark: last_ending })
    if last.mark.ends_sentence { last_ending = last.mark }

    var sentence = List<Text>()
    for at, each in sample {
      if at == sample.size - 1 and each.mark == :nothing { break }
      sentence.push(each.word)
      (before, after) = (words[..=at].last_items(2), words[at + 1..].first_items(2))
      gaps.push(Gap { before, after, sentence, mark: each.mark })
      if each.mark.ends_sentence { sentence.clear() }
    }
  }

  gaps
}

// The probability of each mark, in the order of `Mark.all`.
type Chances = List<F64>

fn summing_to_one(weights: [F64]) -> Chances {
  total = weights[0] + weights[1] + weights[2] + weights[3]
  weights.map(weight => weight / total)
}

// Counts the marks at the gaps that match, along with `weight` imagined ones that follow `prior`.
fn estimate(gaps: [Gap], prior: Chances, weight: F64, matches: fn(Gap) -> Bool) -> Chances {
  var counts = prior.map(chance => weight * chance)
  for gap in gaps {
    if matches(gap) { counts[Int(gap.mark)] += 1.0 }
  }

  summing_to_one(counts)
}

fn overall(gaps: [Gap]) -> Chances {
  estimate(gaps, [0.88, 0.06, 0.05, 0.01], 20.0, gap => not gap.before.is_empty())
}

fn log_odds(chances: Chances) -> List<F64> {
  chances.map(chance => 1000.0 * (chance / chances[0]).ln())
}

// Scores the gap in the middle of four words.
fn plain_nearby(gaps: [Gap], words: [Text]) -> List<F64> {
  base = overall(gaps)
  one_before = estimate(gaps, base, 3.0, gap => gap.before.last() == words[1])
  two_before = estimate(gaps, one_before, 3.0, gap => gap.before == words[..2])
  one_after = estimate(gaps, base, 3.0, gap => gap.after.first() == words[2])
  two_after = estimate(gaps, one_after, 3.0, gap => gap.after == words[2..])
  both = summing_to_one(List.filled_by(4, i => two_before[i] * two_after[i] / base[i]))
  across = estimate(
    gaps,
    both,
    3.0,
    gap => gap.before.last() == words[1] and gap.after.first() == words[2],
  )
  log_odds(across).map(score => score + 400.0)
}

// What its first two words add to the chance that a sentence ends in this mark, given that it ends.
fn plain_ending(gaps: [Gap], first: Text, second: Text, mark: Mark) -> F64 {
  endings = gaps.filter(gap => gap.mark.ends_sentence and gap.sentence.first() == first)
  all = overall(gaps)
  base = summing_to_one([0.0, 0.0, all[2], all[3]])
  by_first = estimate(endings, base, 2.0, _ => true)
  by_both = estimate(endings, by_first, 2.0, gap => gap.sentence.get(1) == second)
  1000.0 * (by_both[Int(mark)] / base[Int(mark)]).ln()
}

// What a first word adds at the gap after `length` words. For endings, the length's own part is
// left out, since it's scored separately.
fn plain_early(gaps: [Gap], first: Text, length: Int) -> List<F64> {
  by_length = at_length(gaps, length)
  by_word =
    estimate(gaps, by_length, 8.0, gap => gap.sentence.size == length and gap.sentence[0] == first)
  var known = log_odds(by_length)
  known[1] = log_odds(overall(gaps))[1]
  List.filled_by(4, i => log_odds(by_word)[i] - known[i])
}

fn plain_length(gaps: [Gap], length: Int) -> F64 {
  log_odds_of_ending(at_length(gaps, length)) - log_odds_of_ending(overall(gaps))
}

fn log_odds_of_ending(chances: Chances) -> F64 {
  1000.0 * ((chances[2] + chances[3]) / chances[0]).ln()
}

const shortest_in_group = [1, 2, 3, 4, 5, 7, 10, 15, 24]

fn at_length(gaps: [Gap], length: Int) -> Chances {
  estimate(gaps, overall(gaps), 100.0, gap => group_of(gap.sentence.size) == group_of(length))
}

fn group_of(length: Int) -> Int { shortest_in_group.count(shortest => shortest <= length) }
