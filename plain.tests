// A slow, plain version of a stream, for the words in trials.tests. It takes its scores from the
// package, and nothing else. It keeps only words and released marks, and starts afresh for every
// call, so a word that's taken back can leave no trace.
//
// Its calls release what a stream's should, at the same time. `marks_when_due` chooses the marks a
// second way, with no early release, to show that releasing early doesn't change them.
import ./marks { Mark, Scores }
import ./model { Model, Nearby, WordId, no_word }
import ./pauses { pause_scores }
import ./punctuate { MarkedWord, Options, Passage, Word }
import ./sentence { LengthScores, StartScores, early_words, long_sentence }
import ./trials { Trial, bare, closers }

// `words` are those that stand since the last fresh start, and `released` has the first ones'
// marks.
pub type PlainStream {
  sample: Text,
  model: Model,
  options: Options,
  words: List<Word>,
  released: List<Mark>,
}

// Takes the trial's model and options, but not its words.
pub fn PlainStream.new(trial: Trial, words: [Word] = [], released: [Mark] = []) -> PlainStream {
  PlainStream { sample: trial.sample, model: trial.model, options: trial.options, words, released }
}

pub fn PlainStream.push(edit self, word: Word) -> List<Passage> {
  ended = if @is_ended_before(word) { @finish() } else { [] }
  @words.push(word)
  ended + if ends_itself(word.text) { @finish() } else { @release_settled() }
}

pub fn PlainStream.take_back(edit self, count: Int) -> Int {
  var taken = 0
  while taken < count and @words.size > @released.size {
    _ = @words.pop()
    taken += 1
  }

  taken
}

pub fn PlainStream.report_silence(edit self, silence: Duration) -> List<Passage> {
  if @is_ended_by(silence) { @finish() } else { [] }
}

pub fn PlainStream.draft(self) -> List<Passage> {
  if @released.size == @words.size { return [] }
  @passages(@best_marks(@words.size - 1) + [Mark.nothing], ends_sentence: false)
}

pub fn PlainStream.finish(edit self) -> List<Passage> {
  passages = @passages(@best_marks(@words.size), ends_sentence: true)
  (@words, @released) = ([], [])
  passages
}

// Splits a trial's words where a stream starts afresh: after a word that ends its own sentence, and
// at a pause that ends one.
pub fn runs_of(trial: Trial) -> List<List<Word>> {
  var runs: List<List<Word>> = [[]]
  for word in trial.words {
    if PlainStream.new(trial, runs[runs.size - 1]).is_ended_before(word) { runs.push([]) }
    runs[runs.size - 1].push(word)
    if ends_itself(word.text) { runs.push([]) }
  }

  runs
}

// Gives the first words these marks, and leaves out those that were released. `ends_sentence` says
// that the last of them ends one whatever its mark.
pub fn PlainStream.passages(self, marks: [Mark], ends_sentence: Bool) -> List<Passage> {
  var passages = List<Passage>(), words = List<MarkedWord>()
  for at in @released.size..marks.size {
    added: Mark = if is_bare(@acts_as(at)) { marks[at] } else { :nothing }
    words.push(MarkedWord { text: @words[at].text, added })
    if marks[at].ends_sentence or at == marks.size - 1 {
      passages.push(Passage { words, ends_sentence: marks[at].ends_sentence or ends_sentence })
      words = []
    }
  }

  passages
}

// Reading the words.

pub fn is_bare(word: Text) -> Bool { word == "Zoë" or bare.has(word) }

fn ends_itself(word: Text) -> Bool { word is "end." | "why?" | "wow!" }

pub fn belongs_to_word_before(word: Text) -> Bool { word is "," | "..." or closers.has(word) }

// A closer acts as the last word before it that isn't one. It acts as a blank if there's none, if
// that word can't be given a mark, or if its mark has been released already.
fn PlainStream.acts_as(self, at: Int) -> Text {
  if not closers.has(@words[at].text) { return @words[at].text }
  before = @words[..at].find_last_where(word => not closers.has(word.text)) else return ""
  is_late = any i in before..min(at, @released.size) { @released[i] != :nothing }
  text = @words[before].text
  if not is_late and (is_bare(text) or text is "Dr." | "...") { text } else { "" }
}

fn PlainStream.ids(self) -> List<WordId> {
  List.filled_by(@words.size, at => @model.look_up(@acts_as(at)).id)
}

// Whether a pause after this word is a hesitation. A sample's last word counts only with a mark.
pub fn PlainStream.hesitates_after(self, word: Text) -> Bool {
  written = @sample.words().list()
  unmarked = written.first_items(max(written.size - 1, 0)).count(each => each == word)
  marked = written.count(each => [",", ".", "?"].any(mark => each == word + mark))
  is_bare(word) and unmarked + marked >= 20 and 50 * marked < unmarked + marked
}

// Whether a silence after all of these words ends a sentence.
pub fn PlainStream.is_ended_by(self, silence: Duration) -> Bool {
  last = @words.last() else return false
  limit = @options.silence_limit else return false
  silence >= limit
    and not @hesitates_after(last.text)
    and @acts_as(@words.size - 1) is not "so," | "," | "wh-" | "" | "“" | "end." | "why?" | "wow!"
}

fn PlainStream.is_ended_before(self, word: Word) -> Bool {
  word.pause_before is some(pause) and not belongs_to_word_before(word.text) and @is_ended_by(pause)
}

// The marks that may follow a word, weakest first.
fn PlainStream.allowed(self, at: Int) -> List<Mark> {
  is_last = at == @words.size - 1
  match @acts_as(at) {
    "so," | "," => [:comma]
    "end." => [:period]
    "why?" => [:question]
    "wow!" => [:period, :question]
    "wh-" | "" | "“" => [:nothing]
    else => if not is_last and belongs_to_word_before(@words[at + 1].text) {
      [:nothing]
    } else if is_bare(@acts_as(at)) {
      if is_last { [:period, :question] } else { [:nothing, :comma, :period, :question] }
    } else {
      if is_last { [:period, :question] } else { [:nothing, :period, :question] }
    }
  }
}

// Scoring the gaps.

fn PlainStream.reach(self) -> Int { min(2, @options.lookahead) }

// The scores of each gap, for each word at which its sentence might have begun.
fn PlainStream.score_table(self) -> List<List<Scores>> {
  ids = @ids()
  lengths = @model.length_scores()
  starts = @starts()
  List.filled_by(ids.size, at => {
    var local = @model.nearby_scores(Nearby {
      previous: seen(ids, at - 1, at),
      word: ids[at],
      next: seen(ids, at + 1, at + @reach()),
      second_next: seen(ids, at + 2, at + @reach()),
    })

    if @words.get(at + 1)?.pause_before is some(pause) {
      counted = if @hesitates_after(@words[at].text) { 0s } else { pause }
      local = local.plus(pause_scores(counted, @options.sentence_pause))
    }

    starts[..=at].map(start => local.plus(start.scores_after(at, lengths)))
  })
}

// Where a sentence's first word is, after any opening quotes, and what its first two words say.
data Start { first: Int, scores: StartScores }

// The start of the sentence that would begin at each word.
fn PlainStream.starts(self) -> List<Start> {
  ids = @ids()
  List.filled_by(ids.size, at => {
    var first = at
    while @words.get(first)?.text == "“" { first += 1 }
    scores = @model.start_scores(ids.get(first) else no_word, ids.get(first + 1) else no_word)
    Start { first, scores }
  })
}

fn Start.scores_after(self, at: Int, lengths: LengthScores) -> Scores {
  if at < @first { return Scores {} }
  length = at + 1 - @first
  ending = lengths[min(length, long_sentence) - 1]
  ends = Scores { period: ending + @scores.period, question: ending + @scores.question }
  if length <= early_words { ends.plus(@scores.early[length - 1]) } else { ends }
}

fn seen(ids: [WordId], at: Int, newest: Int) -> WordId {
  if 0 <= at <= newest and at < ids.size { ids[at] } else { no_word }
}

// Choosing the marks with no early release.

// Each mark is the first of the best sequence for the gaps that can be scored when its word is due.
pub fn PlainStream.marks_when_due(self) -> List<Mark> {
  scores = @score_table()
  allowed = List.filled_by(@words.size, at => @allowed(at))
  var chosen = List<Mark>(), start = 0
  for at in 0..@words.size {
    newest = at + @options.lookahead
    is_in_sight = newest >= @words.size or ends_itself(@words[newest].text)
    end = if is_in_sight { @words.size } else { newest - @reach() + 1 }

    // Going backward, `rest` has the most that the later gaps can score, by where the sentence
    // began.
    var rest = List.filled(end + 1, 0)
    for gap in reverse at + 1..end {
      rest = List.filled_by(
        gap + 1,
        began => allowed[gap].map(mark => total(scores, rest, gap, began, mark)).max()
          else panic("no mark"),
      )
    }

    mark = allowed[at].min_by(each => -total(scores, rest, at, start, each)) else panic("no mark")
    chosen.push(mark)
    if mark.ends_sentence { start = at + 1 }
  }

  chosen
}

fn total(scores: [List<Scores>], rest: [Int], gap: Int, began: Int, mark: Mark) -> Int {
  scores[gap][began].of(mark) + rest[if mark.ends_sentence { gap + 1 } else { began }]
}

// Choosing the marks as the words come.

// Releases each sentence that all the ways still in the running agree on. If a word is due and
// there's no such sentence, it releases all that they agree on.
fn PlainStream.release_settled(edit self) -> List<Passage> {
  (from, end) = (@released.size, @words.size - @reach())
  if end <= from { return [] }

  is_due = @words.size - from > @options.lookahead
  ways = @best_ways(if is_due { @best_marks(end)[..=from] } else { @released }, end)
  (starts, lengths) = (@starts(), @model.length_scores())
  settled = shared_marks(
    ways.filter(way => not ways.any(rival => always_beats(rival, way, starts, lengths)))
  )

  var until = if is_due { settled.size } else { from }
  for at in from..settled.size {
    if settled[at].ends_sentence { until = at + 1 }
  }

  passages = @passages(settled[..until], ends_sentence: false)
  @released = settled[..until]
  passages
}

// Marks for a run's first gaps, their total, and the word that began the sentence they leave open.
data Way { marks: List<Mark>, score: Int, began: Int }

fn Way.beats(self, other: Way) -> Bool {
  @score > other.score
    or (@score == other.score and @marks.map(m => Int(m)) < other.marks.map(m => Int(m)))
}

// The best marks for the gaps before `end`, after those that were released.
fn PlainStream.best_marks(self, end: Int) -> List<Mark> {
  ways = @best_ways(@released, end)
  best = ways.first_where(way => not ways.any(rival => rival.beats(way))) else panic("no way")
  best.marks
}

// The best way to mark the gaps before `end` that begins with `fixed`, for each word at which the
// last sentence could have begun.
fn PlainStream.best_ways(self, fixed: [Mark], end: Int) -> List<Way> {
  scores = @score_table()
  var start = 0
  for at, mark in fixed {
    if mark.ends_sentence { start = at + 1 }
  }

  var ways: List<Way> = [Way { marks: fixed, score: 0, began: start }]
  for gap in fixed.size..end {
    var best = Map<Int, Way>()
    for way in ways {
      for mark in @allowed(gap) {
        next = Way {
          marks: way.marks + [mark],
          score: way.score + scores[gap][way.began].of(mark),
          began: if mark.ends_sentence { gap + 1 } else { way.began },
        }

        if not (best.get(next.began) is some(kept) and kept.beats(next)) { best[next.began] = next }
      }
    }

    ways = best.values()
  }

  ways
}

// Whether the rival beats a way whatever marks they're both given from here on.
fn always_beats(rival: Way, way: Way, starts: [Start], lengths: LengthScores) -> Bool {
  if not rival.beats(way) { return false }

  // A sentence whose first word is still to come could score anything.
  if max(starts[way.began].first, starts[rival.began].first) > way.marks.size { return false }

  // Going backward, `gain` is the most that the way can make up from this gap on.
  var gain = 0
  for at in reverse way.marks.size..way.marks.size + long_sentence {
    ours = starts[way.began].scores_after(at, lengths)
    theirs = starts[rival.began].scores_after(at, lengths)
    later = gain
    for mark in Mark.all {
      gain = max(gain, ours.of(mark) - theirs.of(mark) + if mark.ends_sentence { 0 } else { later })
    }
  }

  rival.beats(Way { ..way, score: way.score + gain })
}

fn shared_marks(ways: [Way]) -> List<Mark> {
  var marks = copy ways[0].marks
  while not ways.all(way => way.marks[..marks.size] == marks) { _ = marks.pop() }
  marks
}
