// Laws about several calls. This file is only here for its proofs, and users can't import it.
import ./punctuate {
  Model, Options, Passage, Stream, Word, WordCount, has_odd_quotes, marks_suit_roles, one_by_one,
  roles_of, texts_in,
}

// Some words, and the silence that's reported after them, if one is.
pub data Batch { words: List<Word>, silence: Duration? }

// Whatever the batches and silences, a new stream gives back all the words, and is never more than
// the lookahead behind.
pub fn whole_run(trained: Model, options: Options, batches: [Batch]) -> List<Passage> {
  claim texts_in(result) == batches.flat_map(batch => batch.words.map(word => word.text))

  var stream = Stream.new(trained, options), passages = List<Passage>()
  for at, batch in batches {
    invariant texts_in(passages) + stream.waiting_texts()
      == batches[..at].flat_map(each => each.words.map(word => word.text))

    // This is the law's second half, though the claim above doesn't need it.
    invariant stream.waiting() <= options.lookahead

    passages.append(stream.push_all(batch.words))
    if batch.silence is some(silence) { passages.append(stream.report_silence(silence)) }
  }

  passages + stream.finish()
}

// A batch, and how many words the caller then asks to take back.
pub data Correction { batch: Batch, count: WordCount }

// `kept` is the caller's own record: what it pushed, less as many as it was told were taken back.
pub data CorrectedRun { passages: List<Passage>, kept: List<Text> }

// The same holds with corrections, for the words that weren't taken back.
pub fn corrected_run(trained: Model, options: Options, steps: [Correction]) -> CorrectedRun {
  claim texts_in(result.passages) == result.kept

  var stream = Stream.new(trained, options), passages = List<Passage>(), kept = List<Text>()
  for step in steps {
    invariant texts_in(passages) + stream.waiting_texts() == kept

    // This is the law's second half, though the claim above doesn't need it.
    invariant stream.waiting() <= options.lookahead

    passages.append(stream.push_all(step.batch.words))
    kept.append(step.batch.words.map(word => word.text))
    if step.batch.silence is some(silence) { passages.append(stream.report_silence(silence)) }
    taken = stream.take_back(step.count)
    kept.truncate(kept.size - taken)
  }

  CorrectedRun { passages: passages + stream.finish(), kept }
}

// Taking back words in two goes takes as many as one go does, and leaves the same stream. So does
// taking them one at a time.
pub fn two_take_backs_are_one(stream: Stream, count: WordCount, cut: WordCount) -> ProofOnly<Bool> {
  require cut <= count
  claim result

  var whole = copy stream, split = copy stream
  at_once = whole.take_back(count)
  first = split.take_back(cut)
  rest = split.take_back(count - cut)
  spec gone = stream.waiting_texts()[stream.waiting() - at_once..]
  proof quotes_add_up(gone[..rest], gone[rest..])
  proof_only(at_once == first + rest and identical(whole, split))
}

// From a new stream to its `finish`, the marks suit the roles that the words' texts alone give
// them. `finish` leaves a stream as new, and batches make no difference, so this covers every use
// of one that reports no silence and takes nothing back.
pub fn marked_run(trained: Model, options: Options, words: [Word]) -> List<Passage> {
  claim marks_suit_roles(result, roles_of([], false, false, words.map(word => word.text), trained))

  var stream = Stream.new(trained, options)
  stream.push_all(words) + stream.finish()
}

// Cutting a batch in two changes neither the passages nor the stream that's left. So no number of
// cuts does.
pub fn cut_changes_nothing(stream: Stream, words: [Word], cut: Size) -> ProofOnly<Bool> {
  require cut <= words.size
  claim result

  var whole = copy stream, split = copy stream
  at_once = whole.push_all(words)
  first = split.push_all(words[..cut])
  rest = split.push_all(words[cut..])
  proof runs_join(stream, words[..cut], words[cut..])
  proof_only(at_once == first + rest and identical(whole, split))
}

// A silence that's reported before a word with at least that pause changes neither the passages nor
// the stream that's left. So no number of such reports does.
pub fn report_changes_nothing(stream: Stream, silence: Duration, word: Word) -> ProofOnly<Bool> {
  require word.pause_before is some(pause) and pause >= silence
  claim stream.takes_for_lone_mark(word.text) or result

  var live = copy stream, replayed = copy stream
  early = live.report_silence(silence)
  late = live.push(word)
  at_once = replayed.push(word)
  proof_only(at_once == early + late and identical(live, replayed))
}

// Nor does one before `finish`. So what a silence releases has the marks that finishing would give.
pub fn last_report_changes_nothing(stream: Stream, silence: Duration) -> Bool {
  claim result

  var live = copy stream, replayed = copy stream
  live.report_silence(silence) + live.finish() == replayed.finish()
}

proof fn runs_join(stream: Stream, first: [Word], rest: [Word]) {
  claim if one_by_one(stream, first) is some(a) and one_by_one(a.stream, rest) is some(b) {
    one_by_one(stream, first + rest) is some(both)
      and identical(both.stream, b.stream)
      and both.passages == a.passages + b.passages
  }

  if rest.size > 0 { runs_join(stream, first, rest[..rest.size - 1]) }
}

proof fn quotes_add_up(first: [Text], rest: [Text]) {
  claim has_odd_quotes(first + rest) == (has_odd_quotes(first) != has_odd_quotes(rest))
}
