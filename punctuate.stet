// Adds commas, periods and question marks to a stream of bare words.
//
// Teach a Model with punctuated samples, push words into a Stream, and take the passages that each
// push returns. At the end, call `finish` for the rest.

pub module

import unicode
import ./marks { Scores }
import ./model { Nearby, Token, WordId, no_word }
import ./pauses { pause_scores }
import ./search { Choices, Gap, Search }

pub type Mark = marks.Mark
pub type Model = model.Model
pub type SentencePause = pauses.SentencePause

// What `Model.new` takes for abbreviations, unless it's given a list.
pub const english_abbreviations: List<Text> = model.english_abbreviations

// A mark can't be chosen until the next word shows that the stream goes on, so the least is 1.
pub type Lookahead = Int where it >= 1

pub data Options {
  // A word is released, at the latest, when this many more have been pushed.
  lookahead: Lookahead = 64,

  // How long this speaker usually pauses between sentences. About a third of it suggests a comma.
  sentence_pause: SentencePause = 700ms,
}

// `pause_before` is the silence since the last word. Leave it out if it wasn't measured, since a
// pause of zero is evidence against a mark.
pub data Word { text: Text, pause_before: Duration? = none }

// Splits text into words at whitespace.
pub fn words_of(text: Str) -> List<Word> { unicode.words(text).map(word => Word { text: word }) }

// A word as it was pushed, and the mark to write straight after it.
pub data MarkedWord { text: Text, added: Mark }

// Released words. This is a whole sentence, unless the sentence outlasted the lookahead. Then it
// comes in several passages, and only the last has `ends_sentence`.
pub data Passage { words: List<MarkedWord>, ends_sentence: Bool }

// The words and their marks, with a space between words.
pub fn Passage.text(self) -> Text {
  @words.map(word => "{word.text}{word.added.symbol}").join(" ")
}

// Punctuates a text that's all at hand, and returns it with a space between words.
pub fn text(trained: Model, bare: Str, options: Options = Options {}) -> Text {
  var stream = Stream.new(trained, options)
  passages = stream.push_all(words_of(bare)) + stream.finish()
  passages.map(passage => passage.text()).join(" ")
}

type Held { word: Word, token: Token }

// The search has a gap for each of the first held words, and is none until one has been scored.
// `previous` is the word before the held ones.
pub type Stream {
  model: Model,
  options: Options,
  held: List<Held> = [],
  search: Search? = none,
  previous: WordId = no_word,
}
  claim if @search is some(found) { found.gap_count() <= @held.size }
  claim every each in @held { each.token == @model.token(each.word.text) }

// The stream keeps the model as it is now, and doesn't see what it learns later.
pub fn Stream.new(trained: Model, options: Options = Options {}) -> Stream {
  Stream { model: trained, options }
}

// The number of words that have been pushed and not yet released.
pub fn Stream.waiting(self) -> Size { @held.size }

// Takes the next word, and returns the passages that this releases.
pub fn Stream.push(edit self, take word: Word) -> List<Passage> {
  claim texts_in(result) + @waiting_texts() == (old self).waiting_texts() + [old word.text]
  claim adds_only_to_bare_words(result, @model)
  claim if (old self).waiting() <= @options.lookahead { @waiting() <= @options.lookahead }
  claim @options == old @options and identical(@model, old @model)

  token = @model.token(word.text)
  @held.push(Held { word, token })
  if token.ending is :given(mark) and mark.ends_sentence { return @finish() }

  @score_gaps(@held.size - @reach())
  edit found = @search else return []
  is_due = @held.size > @options.lookahead
  if is_due { found.settle_first() }

  settled = found.settled_marks()
  count = if settled.find_last_where(mark => mark.ends_sentence) is some(last) {
    last + 1
  } else if is_due {
    settled.size
  } else {
    0
  }

  if count == 0 { return [] }
  chosen = copy settled[..count]
  found.drop_first(count)
  @previous = @held[count - 1].token.id
  release(edit @held, chosen, is_last: false)
}

// Pushes each word in turn.
pub fn Stream.push_all(edit self, words: [Word]) -> List<Passage> {
  claim texts_in(result) + @waiting_texts()
    == (old self).waiting_texts() + words.map(word => word.text)
  claim adds_only_to_bare_words(result, @model)
  claim if (old self).waiting() <= @options.lookahead { @waiting() <= @options.lookahead }
  claim @options == old @options and identical(@model, old @model)
  claim one_by_one(old self, words) is some(run)
    and identical(run.stream, self)
    and run.passages == result

  var passages = List<Passage>()
  for at, word in words {
    invariant one_by_one(old self, words[..at]) is some(run)
      and identical(run.stream, self)
      and run.passages == passages

    passages.append(@push(word))
  }

  passages
}

// Ends the sentence that's under way, and releases every word. The stream is then as good as new.
pub fn Stream.finish(edit self) -> List<Passage> {
  claim texts_in(result) == (old self).waiting_texts() and @waiting() == 0
  claim adds_only_to_bare_words(result, @model)
  claim @options == old @options and identical(@model, old @model)

  @score_gaps(@held.size)
  found = @search.take() else return []
  @previous = no_word
  release(edit @held, found.best_marks(), is_last: true)
}

// How many of the words after a gap are used to score it.
fn Stream.reach(self) -> Int { min(2, @options.lookahead) }

// Gives the search the gaps after the first `count` held words, apart from those that it has.
fn Stream.score_gaps(edit self, count: Int) {
  if count <= 0 { return }
  var found =
    @search.take() else Search.new(@model.opening(@id_at(0), @id_at(1)), @model.length_scores())
  for at in found.gap_count()..count { found.add(@gap_after(at)) }
  @search = found
}

fn Stream.gap_after(self, at: Int) -> Gap {
  nearby = Nearby {
    previous: if at == 0 { @previous } else { @id_at(at - 1) },
    word: @id_at(at),
    next: @id_at(at + 1),
    second_next: @id_at(at + 2),
  }

  Gap {
    choices: choices_between(@held[at].token, @held.get(at + 1)?.token),
    scores: @model.nearby_scores(nearby).plus(@pause_scores_before(at + 1)),
    next_opening: @model.opening(nearby.next, nearby.second_next),
  }
}

fn Stream.pause_scores_before(self, at: Int) -> Scores {
  pause = @held.get(at)?.word.pause_before else return Scores {}
  pause_scores(pause, @options.sentence_pause)
}

fn Stream.id_at(self, at: Int) -> WordId { @held.get(at)?.token.id else no_word }

// `next` is none after the last word.
fn choices_between(word: Token, next: Token?) -> Choices {
  if word.ending is :given(mark) { return :only(mark) }
  is_bare = word.ending == :bare
  following = next else return if is_bare { :any_ending } else { :only(:period) }
  if following.is_lone_mark {
    :only(:nothing)
  } else if is_bare {
    :any_mark
  } else {
    :period_or_nothing
  }
}

// Takes a word for each mark, and splits them into passages at the ends of sentences.
fn release(edit held: List<Held>, chosen: [Mark], is_last: Bool) -> List<Passage> {
  require chosen.size <= held.size
  claim held == (old held)[chosen.size..]
  claim every passage in result {
    every word in passage.words { word.added == :nothing or has_bare(old held, word.text) }
  }

  claim texts_in(result) == (old held)[..chosen.size].map(each => each.word.text)

  var passages = List<Passage>(), words = List<MarkedWord>()
  for at, mark in chosen {
    invariant texts_in(passages) + words.map(word => word.text)
      == held[..at].map(each => each.word.text)

    added: Mark = if held[at].token.ending == :bare { mark } else { :nothing }
    words.push(MarkedWord { text: held[at].word.text, added })
    if mark.ends_sentence {
      passages.push(Passage { words: replace(edit words, []), ends_sentence: true })
    }
  }

  if not words.is_empty() { passages.push(Passage { words, ends_sentence: is_last }) }
  held.remove_range(0, chosen.size)
  passages
}

// The claims are written in these terms.

pub spec fn texts_in(passages: [Passage]) -> [Text] {
  passages.flat_map(passage => passage.words.map(word => word.text))
}

pub spec fn Stream.waiting_texts(self) -> [Text] { @held.map(each => each.word.text) }

spec fn adds_only_to_bare_words(passages: [Passage], trained: Model) -> Bool {
  every passage in passages {
    every word in passage.words {
      if trained.token(word.text) returns token { word.added == :nothing or token.ending == :bare }
    }
  }
}

spec fn has_bare(held: [Held], spelled: Str) -> Bool {
  any each in held { each.word.text == spelled and each.token.ending == :bare }
}

internal spec data Run { stream: Stream, passages: List<Passage> }

// What comes of pushing words one at a time. It's none if a push doesn't return.
internal spec fn one_by_one(stream: Stream, words: [Word]) -> Run? {
  last = words.last() else return Run { stream, passages: [] }
  before = try one_by_one(stream, words[..words.size - 1])
  (after, passages) = try pushed(before.stream, last)
  Run { stream: after, passages: before.passages + passages }
}

fn pushed(stream: Stream, word: Word) -> (Stream, List<Passage>)? {
  var after = copy stream
  passages = after.push(word)
  (after, passages)
}
