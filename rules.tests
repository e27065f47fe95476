// Tries the rules in NOTES.md on generated streams, and compares the marks with those of a plain
// version that has no early release, drops no reading, and starts afresh for every word.
import random
import ./helpers { learned, shown }
import ./marks { Mark, Scores }
import ./model { Model, Nearby, WordId, no_word }
import ./pauses { pause_scores }
import ./punctuate { MarkedWord, Options, Passage, Stream, Word }
import ./sentence { LengthScores, Opening, early_words, long_sentence }

const bare: List<Text> = ["did", "we", "go", "yes", "but", "home"]
const odd: List<Text> = ["so,", "end.", "why?", "wow!", "Dr.", "wh-", ",", "...", "", "Zoë", "“"]
const closers: List<Text> = ["»", "”", ")", "]’"]

type Lookahead = Int where 1 <= it <= 30

data Trial { sample: Text, model: Model, options: Options, words: List<Word> }

// Marks are rare in some trials, so that sentences outgrow the lookahead and `long_sentence`. In
// some, "but" comes often with no mark after it, so that it may lead on.
fn draw_trial(seed: Int, lookahead: Lookahead) -> Trial {
  var rng = random.new(seed), sample = "", words = List<Word>()
  rarity = [4, 10, 60][rng.below(3)]
  has_leading_word = rng.below(2) == 0
  for _ in 0..rng.below(200) {
    word = bare[rng.below(bare.size)]
    if has_leading_word and (word == "but" or rng.below(4) == 0) {
      sample.add("but ")
      continue
    }

    sample.add(word)
    sample.add([", ", ". ", "? "].get(rng.below(rarity)) else " ")
  }

  (has_pauses, has_closers) = (rng.below(2) == 0, rng.below(2) == 0)
  has_openers = rng.below(3) == 0
  for _ in 0..rng.below(60) {
    text = if rng.below(rarity * 2) == 0 {
      odd[rng.below(odd.size)]
    } else if has_openers and rng.below(3) == 0 {
      "“"
    } else if has_closers and rng.below(5) == 0 {
      closers[rng.below(closers.size)]
    } else {
      bare[rng.below(bare.size)]
    }

    is_measured = has_pauses and rng.below(4) == 0
    words.push(Word {
      text,
      pause_before: if is_measured { Duration.from_ms(rng.below(900) - 50) } else { none },
    })
  }

  sentence_pause = [700ms, 700ms, 300ms, 2s][rng.below(4)]
  var options = Options { lookahead, sentence_pause }
  if rng.below(2) == 0 { options.silence_limit = [100ms, 400ms, 750ms][rng.below(3)] }

  Trial { sample, model: learned([sample]), options, words }
}

fn Trial.passages(self) -> List<Passage> {
  var stream = Stream.new(@model, @options)
  stream.push_all(@words) + stream.finish()
}

test "words come back unchanged and in order, within the lookahead" (
  seed: Int,
  lookahead: Lookahead,
) {
  trial = draw_trial(seed, lookahead)
  var stream = Stream.new(trial.model, trial.options), released = List<Text>()
  for at, word in trial.words {
    for passage in stream.push(word) {
      expect not passage.words.is_empty()

      // Part of a sentence comes out only when its first word can wait no longer.
      expect passage.ends_sentence or at - released.size == lookahead
      released.append(passage.words.map(each => each.text))
    }

    expect stream.waiting() == at + 1 - released.size and stream.waiting() <= lookahead
  }

  for passage in stream.finish() { released.append(passage.words.map(each => each.text)) }
  expect released == trial.words.map(word => word.text)
}

test "any text at all survives, as a sample and as words" (
  sample: Text,
  texts: List<Text>,
  lookahead: Lookahead,
) {
  trial = Trial {
    sample,
    model: learned([sample]),
    options: Options { lookahead },
    words: texts.map(text => Word { text }),
  }

  expect trial.passages().flat_map(passage => passage.words.map(word => word.text)) == texts
}

test "batches make no difference" (seed: Int, lookahead: Lookahead, sizes: List<u8>) {
  trial = draw_trial(seed, lookahead)
  var stream = Stream.new(trial.model, trial.options), passages = List<Passage>(), at = 0
  for size in sizes {
    batch = trial.words[at..].first_items(size % 8)
    passages.append(stream.push_all(batch))
    at += batch.size
  }

  expect passages + stream.push_all(trial.words[at..]) + stream.finish() == trial.passages()
}

test "`text` gives what a stream with the same options does" (seed: Int, lookahead: Lookahead) {
  trial = draw_trial(seed, lookahead)
  texts = trial.words.map(word => word.text).filter(text => not text.is_empty())
  passages = (Trial { ..trial, words: texts.map(text => Word { text }) }).passages()
  expect punctuate.text(trial.model, texts.join("\u{a0} \n"), trial.options)
    == passages.map(passage => passage.text()).join(" ")
}

test "the marks and the sentences are those of the plain version" (
  seed: Int,
  lookahead: Lookahead,
) {
  trial = draw_trial(seed, lookahead)
  expected = trial.runs().flat_map(run => {
    part = Trial { ..trial, words: run }
    part.written(part.plain_marks(), from: 0, ends_sentence: true)
  })

  expect shown(trial.passages()) == shown(expected)
}

test "a sentence is released by the very push that settles its ending" (
  seed: Int,
  lookahead: Lookahead,
) {
  trial = draw_trial(seed, lookahead)
  var stream = Stream.new(trial.model, trial.options)
  var plain = PlainStream { run: Trial { ..trial, words: [] } }
  for word in trial.words { expect stream.push(word) == plain.push(word) }
}

test "reporting silences changes when passages come out, and never what they are" (
  seed: Int,
  lookahead: Lookahead,
) {
  trial = draw_trial(seed, lookahead)
  var stream = Stream.new(trial.model, trial.options), passages = List<Passage>()
  var rng = random.new(seed)
  for word in trial.words {
    if word.pause_before is some(pause) and not belongs_to_word_before(word.text) {
      for _ in 0..rng.below(4) {
        passages.append(stream.report_silence(pause - [0ms, 1ms, 300ms][rng.below(3)]))
      }
    }

    passages.append(stream.push(word))
  }

  expect passages + stream.report_silence(1h) + stream.finish() == trial.passages()
}

test "a reported silence releases what finishing would, or else changes nothing" (
  seed: Int,
  lookahead: Lookahead,
) {
  trial = draw_trial(seed, lookahead)
  var stream = Stream.new(trial.model, trial.options), rng = random.new(seed)
  for run in trial.runs() {
    for at, word in run {
      _ = stream.push(word)
      var reported = copy stream, finished = copy stream
      silence = Duration.from_ms(50 * rng.below(20))
      if (Trial { ..trial, words: run[..=at] }).is_ended_by(silence) {
        expect reported.report_silence(silence) == finished.finish() and reported.waiting() == 0
      } else {
        expect reported.report_silence(silence).is_empty()
        expect reported.finish() == finished.finish()
      }
    }
  }
}

test "a draft has the plain version's best marks for the waiting words, and changes nothing" (
  seed: Int,
  lookahead: Lookahead,
) {
  trial = draw_trial(seed, lookahead)
  var stream = Stream.new(trial.model, trial.options)
  var undrafted = Stream.new(trial.model, trial.options)
  for run in trial.runs() {
    marks = (Trial { ..trial, words: run }).plain_marks()
    for at, word in run {
      expect stream.push(word) == undrafted.push(word)

      so_far = Trial { ..trial, words: run[..=at] }
      expect stream.draft() == so_far.plain_draft(marks[..at + 1 - stream.waiting()])
    }
  }

  expect stream.finish() == undrafted.finish()
}

// Each ends its sentence just where the bare word would, unless that would get a comma. Nothing is
// scored past an exclamation mark, so the stream stops there.
test "an abbreviation's period, an ellipsis or an exclamation mark fits either kind of ending" (
  seed: Int,
) {
  drawn = draw_trial(seed, 1)
  trained = learned([drawn.sample.replace("go.", "go!")], abbreviations: ["dr", "go"])
  var trial = Trial { ..drawn, model: trained, options: Options {} }
  for at, word in drawn.words {
    if word.text != "go" or drawn.hesitates_after("go") { continue }
    for end in [".", "...", "…", "!", "！"] {
      trial.words = if end is "!" | "！" { drawn.words[..=at] } else { drawn.words }
      if closers.has(trial.words.get(at + 1)?.text else "") { continue }

      var expected = trial.passages()
      trial.words[at].text = "go{end}"
      if replace_word(edit expected, at, "go{end}") != :comma {
        expect trial.passages() == expected
      }
    }
  }
}

// Puts a word with no mark in place of another, and returns the mark that the other had.
fn replace_word(edit passages: [Passage], at: Int, text: Str) -> Mark {
  var first = 0
  for edit passage in passages {
    if edit passage.words.get(at - first) is some(word) {
      return replace(edit word, MarkedWord { text, added: :nothing }).added
    }

    first += passage.words.size
  }

  panic("there's no such word")
}

const openers: List<Text> = ["«", "“", "(", "'"]

test "no number of opening quotes and brackets before a sentence changes its marks" (
  seed: Int,
  lookahead: Lookahead,
) {
  trial = draw_trial(seed, lookahead)
  var rng = random.new(seed), stream = Stream.new(trial.model, trial.options)
  for run in trial.runs() {
    var opening = List.filled_by(rng.below([4, 40][rng.below(2)]), _ => Word {
      text: ["“", "«", "‘", "„", "(", "[", "「", "“(", " “\u{200f}"][rng.below(9)],
    })

    if run.is_empty() { continue }
    if rng.below(3) == 0 {
      opening.insert(rng.below(opening.size + 1), Word { text: `"` })
    }

    expect shown(stream.push_all(opening + run) + stream.finish())
      == opening.map(word => "{word.text} ").join("")
        + shown((Trial { ..trial, words: run }).passages())
  }
}

test "no mark is added next to another, or straight after an opening quote" (
  seed: Int,
  lookahead: Lookahead,
) {
  var trial = draw_trial(seed, lookahead), rng = random.new(seed)
  for edit word in trial.words {
    if rng.below(3) == 0 { word.text = (closers + openers + [",", "!"])[rng.below(10)] }
  }

  // Closing quotes and brackets don't keep two marks apart.
  var last = MarkedWord { text: "(", added: :nothing }
  for word in trial.passages().flat_map(passage => passage.words) {
    if closers.has(word.text) {
      if word.added == :nothing { continue }
      expect is_bare(last.text) and last.added == :nothing
    } else if not is_bare(word.text) {
      expect word.added == :nothing
      expect last.added == :nothing or word.text is not "," | "!" | "..."
    }

    last = word
  }
}

const straight_quotes: List<Text> = [`"`, `"`, `"[1]`, " \"\u{200f}"]
const with_quotes: List<Text> = [`"we`, `go"`, `"yes"`, `end."`, `d"i"d"`, `""`, `",`, "'", "end."]

// What a push or a `finish` released, without the words themselves.
fn marks_of(passages: [Passage]) -> List<(List<Mark>, Bool)> {
  passages.map(passage => (passage.words.map(word => word.added), passage.ends_sentence))
}

test "a straight quote on its own behaves as the curly one that pairing gives" (
  seed: Int,
  lookahead: Lookahead,
) {
  trial = draw_trial(seed, lookahead)
  var rng = random.new(seed), since_finish = ""
  var straight = Stream.new(trial.model, trial.options)
  var curly = Stream.new(trial.model, trial.options)
  for word in trial.words {
    text = match rng.below(5) {
      0 => straight_quotes[rng.below(straight_quotes.size)]
      1 => with_quotes[rng.below(with_quotes.size)]
      else => word.text
    }

    paired: Text = if since_finish.count(`"`) % 2 == 1 { "”" } else { "“" }
    curled = Word { ..word, text: if straight_quotes.has(text) { paired } else { text } }
    expect marks_of(straight.push(Word { ..word, text })) == marks_of(curly.push(curled))
    since_finish.add(text)
    if rng.below(8) == 0 {
      expect marks_of(straight.report_silence(1s)) == marks_of(curly.report_silence(1s))
    }

    if rng.below(15) == 0 {
      expect marks_of(straight.finish()) == marks_of(curly.finish())
      since_finish = ""
    }
  }

  expect marks_of(straight.finish()) == marks_of(curly.finish())
}

fn draw_mistake(edit rng: random.Rng, texts: [Text]) -> Word {
  Word {
    text: if rng.below(2) == 0 { bare[rng.below(bare.size)] } else { texts[rng.below(texts.size)] },
    pause_before: if rng.below(3) == 0 { Duration.from_ms(rng.below(900)) } else { none },
  }
}

test "words that released nothing leave no trace once they're taken back" (
  seed: Int,
  lookahead: Lookahead,
) {
  trial = draw_trial(seed, lookahead)
  texts = odd + closers + straight_quotes + with_quotes
  var rng = random.new(seed), corrected = Stream.new(trial.model, trial.options)
  var untouched = Stream.new(trial.model, trial.options)
  for drawn in trial.words {
    word = if rng.below(5) == 0 { draw_mistake(edit rng, straight_quotes) } else { drawn }
    expect corrected.push(word) == untouched.push(word)

    var mistaken = copy corrected, mistakes = List<Word>()
    for _ in 0..rng.below(5) { mistakes.push(draw_mistake(edit rng, texts)) }
    if mistaken.push_all(mistakes).is_empty() {
      first = rng.below(mistakes.size + 1)
      expect mistaken.take_back(first) == first
      for _ in first..mistakes.size { expect mistaken.take_back(1) == 1 }
      corrected = mistaken
    }

    expect corrected.draft() == untouched.draft()
    if rng.below(8) == 0 {
      expect corrected.report_silence(1s) == untouched.report_silence(1s)
    }
  }

  expect corrected.finish() == untouched.finish()
}

test "whatever is taken back, each call answers as the plain version does" (
  seed: Int,
  lookahead: Lookahead,
  is_hasty: Bool,
) {
  // A short lookahead releases the most words that later ones then have to follow.
  trial = draw_trial(seed, if is_hasty { lookahead % 4 + 1 } else { lookahead })
  var stream = Stream.new(trial.model, trial.options), rng = random.new(seed)
  var plain = PlainStream { run: Trial { ..trial, words: [] } }
  for word in trial.words {
    expect without_closers(stream.push(word)) == without_closers(plain.push(word))
    if rng.below(3) == 0 {
      count = [0, 1, 1, 2, 3, 99][rng.below(6)]
      expect stream.take_back(count) == plain.take_back(count)
    }

    expect without_closers(stream.draft()) == without_closers(plain.run.plain_draft(plain.released))
    if rng.below(8) == 0 {
      expect without_closers(stream.report_silence(400ms))
        == without_closers(plain.report_silence(400ms))
    }

    if rng.below(30) == 0 {
      expect without_closers(stream.finish()) == without_closers(plain.finish())
    }
  }
}

// The plain version keeps a blank in place of a closer that comes too late. Their marks are left.
fn without_closers(passages: [Passage]) -> Text {
  var rest = shown(passages)
  for closer in closers { rest = rest.replace(closer, "") }
  rest
}

// The plain version. It takes its scores from the package, and nothing else.

fn is_bare(word: Text) -> Bool { word == "Zoë" or bare.has(word) }

fn ends_itself(word: Text) -> Bool { word is "end." | "why?" | "wow!" }

// Nothing is carried past a word that ends its own sentence, or a pause that ends one.
fn Trial.runs(self) -> List<List<Word>> {
  var runs: List<List<Word>> = [[]]
  for word in @words {
    if word.pause_before is some(pause) and not belongs_to_word_before(word.text) {
      if (Trial { ..self, words: runs[runs.size - 1] }).is_ended_by(pause) { runs.push([]) }
    }

    runs[runs.size - 1].push(word)
    if ends_itself(word.text) { runs.push([]) }
  }

  runs
}

// Whether a silence after all of these words ends a sentence.
fn Trial.is_ended_by(self, silence: Duration) -> Bool {
  last = @words.last() else return false
  limit = @options.silence_limit else return false
  silence >= limit
    and not @hesitates_after(last.text)
    and @acts_as(@words.size - 1) is not "so," | "," | "wh-" | "" | "“" | "end." | "why?" | "wow!"
}

// A closer acts as the last word before it that isn't one. If there's none, or that word's mark is
// already decided, it acts as a blank.
fn Trial.acts_as(self, at: Int) -> Text {
  if not closers.has(@words[at].text) { return @words[at].text }
  before = @words[..at].last_where(word => not closers.has(word.text))?.text else ""
  if is_bare(before) or before is "Dr." | "..." { before } else { "" }
}

fn Trial.ids(self) -> List<WordId> {
  List.filled_by(@words.size, at => @model.token(@acts_as(at)).id)
}

fn belongs_to_word_before(word: Text) -> Bool { word is "," | "..." or closers.has(word) }

// Whether a pause after this word is a hesitation. A sample's last word counts only with a mark.
fn Trial.hesitates_after(self, word: Text) -> Bool {
  written = @sample.words().list()
  unmarked = written.first_items(max(written.size - 1, 0)).count(each => each == word)
  marked = written.count(each => [",", ".", "?"].any(mark => each == word + mark))
  is_bare(word) and unmarked + marked >= 20 and 50 * marked < unmarked + marked
}

// The marks that may follow a word, weakest first.
fn Trial.allowed(self, at: Int) -> List<Mark> {
  is_last = at == @words.size - 1
  match @acts_as(at) {
    "so," | "," => [:comma]
    "end." => [:period]
    "why?" => [:question]
    "wow!" => [:period, :question]
    "wh-" | "" | "“" => [:nothing]
    else => if not is_last and belongs_to_word_before(@words[at + 1].text) {
      [:nothing]
    } else if is_bare(@acts_as(at)) {
      if is_last { [:period, :question] } else { [:nothing, :comma, :period, :question] }
    } else {
      if is_last { [:period, :question] } else { [:nothing, :period, :question] }
    }
  }
}

// The scores of each gap, for each word at which its sentence might have begun.
fn Trial.score_table(self, reach: Int) -> List<List<Scores>> {
  ids = @ids()
  lengths = @model.length_scores()
  starts = @starts()
  List.filled_by(ids.size, at => {
    var local = @model.nearby_scores(Nearby {
      previous: seen(ids, at - 1, at),
      word: ids[at],
      next: seen(ids, at + 1, at + reach),
      second_next: seen(ids, at + 2, at + reach),
    })

    if @words.get(at + 1)?.pause_before is some(pause) {
      counted = if @hesitates_after(@words[at].text) { 0s } else { pause }
      local = local.plus(pause_scores(counted, @options.sentence_pause))
    }

    starts[..=at].map(start => local.plus(start.scores_after(at, lengths)))
  })
}

// Where a sentence's first word is, after any opening quotes, and what its first two words say.
data Start { first: Int, opening: Opening }

// The start of the sentence that would begin at each word.
fn Trial.starts(self) -> List<Start> {
  ids = @ids()
  List.filled_by(ids.size, at => {
    var first = at
    while @words.get(first)?.text == "“" { first += 1 }
    opening = @model.opening(ids.get(first) else no_word, ids.get(first + 1) else no_word)
    Start { first, opening }
  })
}

fn Start.scores_after(self, at: Int, lengths: LengthScores) -> Scores {
  if at < @first { return Scores {} }
  length = at + 1 - @first
  ending = lengths[min(length, long_sentence) - 1]
  scores = Scores { period: ending + @opening.period, question: ending + @opening.question }
  if length <= early_words { scores.plus(@opening.early[length - 1]) } else { scores }
}

fn seen(ids: [WordId], at: Int, newest: Int) -> WordId {
  if 0 <= at <= newest and at < ids.size { ids[at] } else { no_word }
}

// Each mark is the first of the best sequence for the gaps that can be scored when its word is due.
fn Trial.plain_marks(self) -> List<Mark> {
  reach = min(2, @options.lookahead)
  scores = @score_table(reach)
  allowed = List.filled_by(@words.size, at => @allowed(at))
  var chosen = List<Mark>(), start = 0
  for at in 0..@words.size {
    newest = at + @options.lookahead
    is_in_sight = newest >= @words.size or ends_itself(@words[newest].text)
    end = if is_in_sight { @words.size } else { newest - reach + 1 }

    // Going backward, `rest` has the most that the later gaps can score, by where the sentence
    // began.
    var rest = List.filled(end + 1, 0)
    for gap in reverse at + 1..end {
      rest = List.filled_by(
        gap + 1,
        began => allowed[gap].map(mark => total(scores, rest, gap, began, mark)).max()
          else panic("no mark"),
      )
    }

    mark = allowed[at].min_by(each => -total(scores, rest, at, start, each)) else panic("no mark")
    chosen.push(mark)
    if mark.ends_sentence { start = at + 1 }
  }

  chosen
}

fn total(scores: [List<Scores>], rest: [Int], gap: Int, began: Int, mark: Mark) -> Int {
  scores[gap][began].of(mark) + rest[if mark.ends_sentence { gap + 1 } else { began }]
}

// Marks for a run's first gaps, their total, and the word that began the sentence they leave open.
data Way { marks: List<Mark>, score: Int, began: Int }

fn Way.beats(self, other: Way) -> Bool {
  @score > other.score
    or (@score == other.score and @marks.map(m => Int(m)) < other.marks.map(m => Int(m)))
}

// The draft of the words that follow those whose marks were released.
fn Trial.plain_draft(self, released: [Mark]) -> List<Passage> {
  if released.size == @words.size { return [] }
  @written(@best_marks(released, @words.size - 1) + [Mark.nothing], from: released.size)
}

fn Trial.best_marks(self, fixed: [Mark], end: Int) -> List<Mark> {
  ways = @best_ways(@score_table(min(2, @options.lookahead)), fixed, end)
  best = ways.first_where(way => not ways.any(rival => rival.beats(way))) else panic("no way")
  best.marks
}

// The words from `from` on that have these marks. `ends_sentence` says that the last of them ends
// one whatever its mark.
fn Trial.written(self, marks: [Mark], from: Int, ends_sentence: Bool = false) -> List<Passage> {
  var passages = List<Passage>(), words = List<MarkedWord>()
  for at in from..marks.size {
    added: Mark = if is_bare(@acts_as(at)) { marks[at] } else { :nothing }
    words.push(MarkedWord { text: @words[at].text, added })
    if marks[at].ends_sentence or at == marks.size - 1 {
      passages.push(Passage { words, ends_sentence: marks[at].ends_sentence or ends_sentence })
      words = []
    }
  }

  passages
}

// The words that stand since the last fresh start, and the marks of those that were released. It
// keeps nothing else, so a word that's taken back can leave no trace.
type PlainStream { run: Trial, released: List<Mark> = [] }

fn PlainStream.take_back(edit self, count: Int) -> Int {
  var taken = 0
  while taken < count and @run.words.size > @released.size {
    _ = @run.words.pop()
    taken += 1
  }

  taken
}

fn PlainStream.push(edit self, word: Word) -> List<Passage> {
  var ended = List<Passage>()
  if word.pause_before is some(pause) and not belongs_to_word_before(word.text) {
    ended = @report_silence(pause)
  }

  follows_mark = @released.size == @run.words.size and (@released.last() else :nothing) != :nothing
  @run.words.push(if follows_mark and closers.has(word.text) { Word { text: "" } } else { word })
  if ends_itself(word.text) { return ended + @finish() }

  (from, reach) = (@released.size, min(2, @run.options.lookahead))
  end = @run.words.size - reach
  if end <= from { return ended }

  is_due = @run.words.size - from > @run.options.lookahead
  best = @run.best_marks(@released, end)
  ways = @run.best_ways(@run.score_table(reach), best[..from + Int(is_due)], end)
  (starts, lengths) = (@run.starts(), @run.model.length_scores())
  settled = shared_marks(
    ways.filter(way => not ways.any(rival => always_beats(rival, way, starts, lengths)))
  )

  var until = if is_due { settled.size } else { from }
  for at in from..settled.size {
    if settled[at].ends_sentence { until = at + 1 }
  }

  @released = settled[..until]
  ended + @run.written(@released, from)
}

fn PlainStream.report_silence(edit self, silence: Duration) -> List<Passage> {
  if @run.is_ended_by(silence) { @finish() } else { [] }
}

fn PlainStream.finish(edit self) -> List<Passage> {
  marks = @run.best_marks(@released, @run.words.size)
  passages = @run.written(marks, from: @released.size, ends_sentence: true)
  (@run.words, @released) = ([], [])
  passages
}

// The best way to mark the gaps before `end` that begins with `fixed`, for each word at which the
// last sentence could have begun.
fn Trial.best_ways(self, scores: [List<Scores>], fixed: [Mark], end: Int) -> List<Way> {
  var start = 0
  for at, mark in fixed {
    if mark.ends_sentence { start = at + 1 }
  }

  var ways: List<Way> = [Way { marks: fixed, score: 0, began: start }]
  for gap in fixed.size..end {
    var best = Map<Int, Way>()
    for way in ways {
      for mark in @allowed(gap) {
        next = Way {
          marks: way.marks + [mark],
          score: way.score + scores[gap][way.began].of(mark),
          began: if mark.ends_sentence { gap + 1 } else { way.began },
        }

        if not (best.get(next.began) is some(kept) and kept.beats(next)) { best[next.began] = next }
      }
    }

    ways = best.values()
  }

  ways
}

// Whether the rival beats a way whatever marks they're both given from here on.
fn always_beats(rival: Way, way: Way, starts: [Start], lengths: LengthScores) -> Bool {
  if not rival.beats(way) { return false }

  // A sentence whose first word is still to come could score anything.
  if max(starts[way.began].first, starts[rival.began].first) > way.marks.size { return false }

  // Going backward, `gain` is the most that the way can make up from this gap on.
  var gain = 0
  for at in reverse way.marks.size..way.marks.size + long_sentence {
    ours = starts[way.began].scores_after(at, lengths)
    theirs = starts[rival.began].scores_after(at, lengths)
    later = gain
    for mark in Mark.all {
      gain = max(gain, ours.of(mark) - theirs.of(mark) + if mark.ends_sentence { 0 } else { later })
    }
  }

  rival.beats(Way { ..way, score: way.score + gain })
}

fn shared_marks(ways: [Way]) -> List<Mark> {
  var marks = copy ways[0].marks
  while not ways.all(way => way.marks[..marks.size] == marks) { _ = marks.pop() }
  marks
}
