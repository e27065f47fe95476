// Counts where the samples put their marks, and scores a gap by those counts.
import unicode
import ./marks { BoundedScores, Mark, Scores }
import ./odds { Odds, Tally, log_limit }
import ./sentence { LengthScores, StartScores, early_words, long_sentence }
import ./spelling { Form, spelling_of }

pub const english_abbreviations: List<Text> = [
  "mr", "mrs", "ms", "messrs", "dr", "prof", "rev", "hon", "capt", "lt", "sgt", "st", "mt", "jr",
  "sr", "vs", "cf", "viz", "etc",
]

// How many observations a broader estimate is worth, against the counts for a narrower one.
const word_weight = 3.0
const overall_weight = 20.0
const length_weight = 100.0
const early_weight = 8.0
const start_weight = 2.0

// The best sequence has fewer marks than a writer uses, since a mark that's nearly as likely as
// not always loses. This makes up for it.
const mark_bonus = Scores { comma: 400, period: 400, question: 400 }

// A word leads on if it was seen at least this often, and fewer than one in this many had a mark.
const least_seen_to_lead_on = 20
const seen_per_mark_to_lead_on = 50

// The samples' words are numbered from 1. This stands for a word that isn't in them, or isn't
// there.
pub const no_word: WordId = WordId(0)

pub type WordId = distinct Int

// A situation in which marks are counted.
type Cue =
  | anywhere
  | after(WordId)
  | after_two(WordId, WordId)
  | before(WordId)
  | before_two(WordId, WordId)
  | between(WordId, WordId)
  | at_length(group: Int)
  | early(first: WordId, length: Int)
  | ending_after(first: WordId)
  | ending_after_two(first: WordId, second: WordId)

// The words around a gap, which lies between `word` and `next`.
pub data Nearby { previous: WordId, word: WordId, next: WordId, second_next: WordId }

// What the model knows of a word by itself.
pub data Entry { id: WordId, form: Form }

// What has been learned from samples. A copy shares the counts until either one learns more.
pub type Model { counts: Frozen<Counts> }

type Counts {
  abbreviations: Set<Text>,
  ids: Map<Text, WordId>,
  tallies: Map<Cue, Tally>,
  last_ending: Mark = :period,
}

// Returns a model that has learned nothing. The period after one of the `abbreviations` isn't
// taken for the end of a sentence.
pub fn Model.new(abbreviations: [Text] = english_abbreviations) -> Model {
  var keys = Set.of(abbreviations.map(word => spelling_of(word, Set()).key))

  // A blank entry would match the end of any word.
  _ = keys.swap_remove("")
  Model { counts: Frozen.of(Counts { abbreviations: keys, ids: Map(), tallies: Map() }) }
}

// Learns from punctuated text, which may be one sentence or a whole book. It should begin where a
// sentence does.
pub fn Model.learn(edit self, sample: Str) {
  claim terminates

  @counts.edit_value(counts => {
    words = counts.read_sample(sample)
    counts.count_gaps(words)
  })
}

internal fn Model.look_up(self, word: Str) -> Entry {
  spelled = spelling_of(word, @counts.abbreviations)
  Entry { id: @counts.ids.get(spelled.key) else no_word, form: spelled.form }
}

// Whether the samples show that more of the clause nearly always follows this word, as with "the".
internal fn Model.leads_on(self, word: WordId) -> Bool {
  tally = @counts.tallies.get(:after(word)) else return false
  tally.total() >= least_seen_to_lead_on
    and tally.marked() * seen_per_mark_to_lead_on < tally.total()
}

// Scores a gap by the words around it. Each side gives an estimate from its nearest word, and then
// from two, and the pair across the gap has the last say.
internal fn Model.nearby_scores(self, nearby: Nearby) -> Scores {
  claim result.is_within(2 * log_limit)

  Nearby { previous, word, next, second_next } = nearby
  base = @overall_odds()
  left = @refined(@refined(base, :after(word)), :after_two(previous, word))
  right = @refined(@refined(base, :before(next)), :before_two(next, second_next))
  @refined(left.combined(right, base), :between(word, next)).scores().plus(mark_bonus)
}

// Scores a sentence that begins with these two words. Like `length_scores`, it gives only what they
// add to the overall odds, which `nearby_scores` already has.
internal fn Model.start_scores(self, first: WordId, second: WordId) -> StartScores {
  base = @overall_odds()
  by_first = @refined(base.given_ending(), :ending_after(first), start_weight)
  by_both = @refined(by_first, :ending_after_two(first, second), start_weight)
  Scores { period, question, .. } = by_both.ending_scores().minus(base.ending_scores())

  overall_comma = base.score(:comma)
  var early: [BoundedScores; early_words] = [Scores {}; early_words]
  for length in 1..=early_words {
    by_length = @length_odds(base, length)
    by_word = @refined(by_length, :early(first, length), early_weight)

    // What the length says about endings is left to `length_scores`.
    known = Scores {
      comma: overall_comma,
      period: by_length.score(:period),
      question: by_length.score(:question),
    }

    early[length - 1] = by_word.scores().minus(known)
  }

  StartScores { early, period: i32(period), question: i32(question) }
}

internal fn Model.length_scores(self) -> LengthScores {
  base = @overall_odds()
  var scores: LengthScores = [0; long_sentence]
  for length in 1..=long_sentence {
    scores[length - 1] =
      i32(@length_odds(base, length).any_ending_score() - base.any_ending_score())
  }

  scores
}

fn Model.length_odds(self, base: Odds, length: Int) -> Odds {
  @refined(base, :at_length(length_group(length)), length_weight)
}

// Longer sentences are rarer, so their lengths are counted in groups, each named by its shortest.
fn length_group(length: Int) -> Int {
  match length {
    5..=6 => 5
    7..=9 => 7
    10..=14 => 10
    else => if length >= long_sentence { long_sentence } else { min(length, 15) }
  }
}

fn Model.overall_odds(self) -> Odds { @refined(Odds.of_typical_prose(), :anywhere, overall_weight) }

fn Model.refined(self, odds: Odds, cue: Cue, weight: F64 = word_weight) -> Odds {
  require weight > 0.0

  if @counts.tallies.get(cue) is some(tally) { odds.updated(tally, weight) } else { odds }
}

// A sample's word, and the mark after it.
data Marked { id: WordId, mark: Mark }

fn Counts.read_sample(edit self, sample: Str) -> List<Marked> {
  var words = List<Marked>()
  for word in unicode.words(sample) {
    spelled = spelling_of(word, @abbreviations)
    mark: Mark = match spelled.form {
      :word(:given(given)) | :lone_mark(:given(given)) => given
      :word(:exclamation) | :lone_mark(:exclamation) => :period
      else => :nothing
    }

    if not spelled.key.is_empty() {
      words.push(Marked { id: @ids.get_or_insert(spelled.key, WordId(@ids.size + 1)), mark })
    } else if edit words.last() is some(last) and not last.mark.ends_sentence and mark != :nothing {
      last.mark = mark
    }
  }

  words
}

fn Counts.count_gaps(edit self, words: [Marked]) {
  last = words.last() else return

  // The first words are counted as following the last sample's ending. Otherwise samples of one
  // sentence each would never show which words come after one.
  ids = words.map(word => word.id)
  @count_before(ids[0], ids.get(1) else no_word, @last_ending)
  if last.mark.ends_sentence { @last_ending = last.mark }

  // If the sample just stops, there's no telling what belongs after its last word.
  known = if last.mark == :nothing { words[..words.size - 1] } else { words }
  var start = 0
  for at, word in known {
    nearby = Nearby {
      previous: ids.get(at - 1) else no_word,
      word: word.id,
      next: ids.get(at + 1) else no_word,
      second_next: ids.get(at + 2) else no_word,
    }

    @count_nearby(nearby, word.mark)
    @count_in_sentence(ids[start..=at], word.mark)
    if word.mark.ends_sentence { start = at + 1 }
  }
}

fn Counts.count_nearby(edit self, nearby: Nearby, mark: Mark) {
  Nearby { previous, word, next, second_next } = nearby
  @count(:anywhere, mark)
  @count(:after(word), mark)
  if previous != no_word { @count(:after_two(previous, word), mark) }
  if next != no_word {
    @count(:between(word, next), mark)
    @count_before(next, second_next, mark)
  }
}

fn Counts.count_before(edit self, next: WordId, second_next: WordId, mark: Mark) {
  @count(:before(next), mark)
  if second_next != no_word { @count(:before_two(next, second_next), mark) }
}

// Counts the mark after the words of a sentence so far.
fn Counts.count_in_sentence(edit self, ids: [WordId], mark: Mark) {
  require ids.size > 0

  @count(:at_length(length_group(ids.size)), mark)
  if ids.size <= early_words { @count(:early(ids[0], ids.size), mark) }
  if mark.ends_sentence {
    @count(:ending_after(ids[0]), mark)
    if ids.size > 1 { @count(:ending_after_two(ids[0], ids[1]), mark) }
  }
}

fn Counts.count(edit self, cue: Cue, mark: Mark) {
  @tallies.get_or_insert(cue, Tally.new()).add(mark)
}
