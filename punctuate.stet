// Adds commas, periods and question marks to a stream of bare words.
//
// Teach a Model with punctuated samples, push words into a Stream, and take the passages that each
// push returns. At the end, call `finish` for the rest.

pub module

// A panic would lose a live stream's waiting words.
must only panic explicitly

part stream/window, stream/gaps, stream/release, stream/terms

import unicode
import ./marks { Scores }
import ./model { Entry, Nearby, WordId, no_word }
import ./odds { mark_is_impossible }
import ./pauses { pause_scores }
import ./search { Choices, Gap, Search, total_is_too_large }
import ./sentence { Sentence, StartScores }
import ./spelling { Form }
import ./token { Kind, Token }

pub type Mark = marks.Mark
pub type Model = model.Model
pub type SentencePause = pauses.SentencePause

// What `Model.new` takes for abbreviations, unless it's given a list.
pub const english_abbreviations: List<Text> = model.english_abbreviations

// A mark can't be chosen until the next word shows that the stream goes on, so the least is 1.
pub type Lookahead = Int where it >= 1

pub type SilenceLimit = Duration where it > 0s

// Unlike a Size, this has no upper limit.
pub type WordCount = Int where it >= 0

pub data Options {
  // A word is released, at the latest, when this many more have been pushed.
  lookahead: Lookahead = 64,

  // How long this speaker usually pauses between sentences. About a third of it suggests a comma.
  sentence_pause: SentencePause = 700ms,

  // A silence this long ends the sentence, unless the last word shows that more is coming.
  silence_limit: SilenceLimit? = none,
}

// `pause_before` is the silence since the last word. Leave it out if it wasn't measured, since a
// pause of zero is evidence against a mark.
pub data Word { text: Text, pause_before: Duration? = none }

// Splits text into words at whitespace.
pub fn words_of(text: Str) -> List<Word> { unicode.words(text).map(word => Word { text: word }) }

// A word as it was pushed, and the mark to write straight after it.
pub data MarkedWord { text: Text, added: Mark }

// Released words. This is a whole sentence, unless its first word came due before its ending was
// settled. Then it comes in several passages, and only the last has `ends_sentence`.
pub data Passage { words: List<MarkedWord>, ends_sentence: Bool }

// The words and their marks, with a space between words.
pub fn Passage.text(self) -> Text {
  @words.map(word => "{word.text}{word.added.symbol}").join(" ")
}

// Punctuates a text that's all at hand, and returns it with a space between words.
pub fn text(trained: Model, bare: Str, options: Options = Options {}) -> Text {
  claim terminates
  claim never panics except [mark_is_impossible, total_is_too_large]

  var stream = Stream.new(trained, options)
  passages = stream.push_all(words_of(bare)) + stream.finish()
  passages.map(passage => passage.text()).join(" ")
}

// Takes words as they come, and releases them in passages once their marks are settled.
pub type Stream {
  options: Options,
  window: Window,

  // This only saves work. Between calls it can be cleared, and its gaps scored again.
  search: Search,
}
  // The search has a gap for each of the first waiting words, but not the last.
  claim @search.gap_count() < max(@window.held.size, 1) and suits(@search, @window.held)
  claim @search.lengths == @window.model.length_scores()

  // No sentence is held back once its ending is settled.
  claim not @search.has_settled_ending()

// The stream keeps the model as it is now, and doesn't see what it learns later.
pub fn Stream.new(trained: Model, options: Options = Options {}) -> Stream {
  claim terminates
  claim never panics except [mark_is_impossible]

  Stream { options, window: Window { model: trained }, search: Search.new(trained.length_scores()) }
}

// The number of words that have been pushed, and not yet released or taken back.
pub fn Stream.waiting(self) -> Size { @window.held.size }

// Takes the next word, and returns the passages that this releases. Its pause acts as a silence
// that was reported just before it.
pub fn Stream.push(edit self, take word: Word) -> List<Passage> {
  spec roles = (old self).roles_with([old word.text])

  claim terminates
  claim never panics except [mark_is_impossible, total_is_too_large]
  claim texts_in(result) + @waiting_texts() == (old self).waiting_texts() + [old word.text]
  claim marks_suit_roles(result, roles) and @holds_rest(result, roles)
  claim @window.is_in_quote == (old @window.is_in_quote != has_odd_quotes([old word.text]))
  claim every passage in result { is_well_formed(passage, @window.model) }
  claim if (old self).waiting() <= @options.lookahead { @waiting() <= @options.lookahead }
  claim @options == old @options and identical(@window.model, old @window.model)

  // Part of a sentence comes out only when its first word can wait no longer.
  claim every passage in result {
    passage.ends_sentence or (result.size == 1 and (old self).waiting() >= @options.lookahead)
  }

  // Every gap that has enough words after it has been scored, so none could settle more.
  claim @scored_count() == max(@waiting() - min(2, @options.lookahead), 0)

  // A pause that ends the sentence does so just as a reported silence does, so nothing that was
  // said before it is left waiting.
  claim if (old self).yields_to_pause(old word) {
    (silent, first) = ended(old self)
    (after, rest) = with_word(silent, old word)
    identical(self, after) and result == first + rest
  } else {
    identical((self, result), with_word(old self, old word))
  }

  claim if @window.model.look_up(old word.text) returns entry {
    if has_own_end(entry.form) { @waiting() == 0 }
  }

  // A mark or closer on its own belongs to the word before, however late it comes.
  if word.pause_before is some(pause)
      and @is_ended_by(pause)
      and not @window.next_token(word.text).belongs_to_word_before() {
    return @end_sentence() + @hold(word)
  }

  @hold(word)
}

// Pushes each word in turn.
pub fn Stream.push_all(edit self, words: [Word]) -> List<Passage> {
  spec texts = words.map(word => word.text)

  claim terminates
  claim never panics except [mark_is_impossible, total_is_too_large]
  claim texts_in(result) + @waiting_texts() == (old self).waiting_texts() + texts
  claim marks_suit_roles(result, (old self).roles_with(texts))
  claim @holds_rest(result, (old self).roles_with(texts))
  claim every passage in result { is_well_formed(passage, @window.model) }
  claim if (old self).waiting() <= @options.lookahead { @waiting() <= @options.lookahead }
  claim @options == old @options and identical(@window.model, old @window.model)
  claim one_by_one(old self, words) is some(run)
    and identical(run.stream, self)
    and run.passages == result

  var passages = List<Passage>()
  for at, word in words {
    invariant one_by_one(old self, words[..at]) is some(run)
      and identical(run.stream, self)
      and run.passages == passages
    invariant marks_suit_roles(passages, (old self).roles_with(texts[..at]))
    invariant @holds_rest(passages, (old self).roles_with(texts[..at]))
    invariant @window.is_in_quote == (old @window.is_in_quote != has_odd_quotes(texts[..at]))

    passages.append(@push(word))
  }

  passages
}

// Takes back the last `count` words, or all that are waiting if those are fewer, and returns how
// many. The stream goes on as if they had never been pushed, but what has been released stands.
pub fn Stream.take_back(edit self, count: WordCount) -> Size {
  spec texts = (old self).waiting_texts()

  claim terminates
  claim never panics
  claim result == min(count, (old self).waiting())
  claim if result == 0 { identical(self, old self) }

  // The other words wait as they were, with their pauses, and nothing that was released changes.
  claim @waiting_texts() == texts[..texts.size - result]
  claim identical(self, Stream {
    ..old self,
    window: Window {
      ..old @window,
      held: (old @window.held)[..texts.size - result],
      is_in_quote: old @window.is_in_quote != has_odd_quotes(texts[texts.size - result..]),
    },
    search: @search,
  })

  // No gap keeps a score that a word which is gone could have had a part in.
  claim result == 0 or @scored_count() == 0

  taken = min(count, @window.held.size)
  if taken == 0 { return 0 }

  @window.take_back(taken)

  // Those words may have ruled out readings that would now be the best.
  @search.clear()
  taken
}

// Takes the time that has passed since the last word, and returns the passages that this releases.
// Call it as often as you like, since reports aren't added up.
pub fn Stream.report_silence(edit self, silence: Duration) -> List<Passage> {
  claim terminates
  claim never panics except [mark_is_impossible, total_is_too_large]
  claim texts_in(result) + @waiting_texts() == (old self).waiting_texts()
  claim marks_suit_roles(result, (old self).waiting_roles())
  claim every passage in result {
    passage.ends_sentence and is_well_formed(passage, @window.model)
  }

  // It starts afresh, apart from an open quotation, or else it changes nothing.
  claim if (old self).yields_to(silence) {
    identical(self, Stream {
      options: old @options,
      window: Window { model: old @window.model, is_in_quote: old @window.is_in_quote },
      search: Search.new(old @search.lengths),
    })
  } else {
    result.is_empty() and identical(self, old self)
  }

  claim if (old self).yields_to(silence) { identical((self, result), ended(old self)) }

  // A speaker who has shown that more is coming is never cut off.
  claim if (old self).waiting_texts().last() is some(last)
      and @window.model.look_up(last) returns entry {
    if shows_more_is_coming(entry, @window.model) { result.is_empty() }
  }

  if @is_ended_by(silence) { @end_sentence() } else { [] }
}

// Ends the sentence that's under way, and releases every word. The stream is then as good as new.
pub fn Stream.finish(edit self) -> List<Passage> {
  claim terminates
  claim never panics except [mark_is_impossible, total_is_too_large]
  claim texts_in(result) == (old self).waiting_texts() and @waiting() == 0
  claim marks_suit_roles(result, (old self).waiting_roles())
  claim every passage in result { is_well_formed(passage, @window.model) }
  claim if Stream.new(old @window.model, old @options) returns fresh { identical(self, fresh) }

  // Since the marks suit the roles, a bare last word gets a period or a question mark.
  claim every passage in result { passage.ends_sentence }

  passages = @end_sentence()
  @window.is_in_quote = false
  passages
}

// The waiting words, with the marks that look best so far. Later words may change any of those. The
// last word gets none, and the last passage doesn't end a sentence.
pub fn Stream.draft(self) -> List<Passage> {
  claim terminates
  claim never panics except [mark_is_impossible, total_is_too_large]
  claim texts_in(result) == @waiting_texts() and marks_suit_roles(result, @waiting_roles())
  claim every at, passage in result {
    not passage.words.is_empty() and passage.ends_sentence == (at < result.size - 1)
  }

  claim if places_in(result).last() is some(place) { place.added == :nothing }

  if @window.held.is_empty() { return [] }

  var scratch = copy @search
  @window.score_gaps(edit scratch, @window.held.size - 1, @options.sentence_pause)
  @window.passages_with(scratch.best_marks() + [Mark.nothing], ends_sentence: false)
}
