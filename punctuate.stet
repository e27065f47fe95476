// Adds commas, periods and question marks to a stream of bare words.
//
// Teach a Model with punctuated samples, push words into a Stream, and take the passages that each
// push returns. At the end, call `finish` for the rest.

pub module

// A panic would lose a live stream's waiting words.
must only panic explicitly

import unicode
import ./marks { Scores }
import ./model { Nearby, Token, WordId, no_word }
import ./odds { mark_is_impossible }
import ./pauses { pause_scores }
import ./search { Choices, Gap, Search, total_is_too_large }
import ./sentence { StartScores }

pub type Mark = marks.Mark
pub type Model = model.Model
pub type SentencePause = pauses.SentencePause

// What `Model.new` takes for abbreviations, unless it's given a list.
pub const english_abbreviations: List<Text> = model.english_abbreviations

// A mark can't be chosen until the next word shows that the stream goes on, so the least is 1.
pub type Lookahead = Int where it >= 1

pub type SilenceLimit = Duration where it > 0s

// Unlike a Size, this has no upper limit.
pub type WordCount = Int where it >= 0

pub data Options {
  // A word is released, at the latest, when this many more have been pushed.
  lookahead: Lookahead = 64,

  // How long this speaker usually pauses between sentences. About a third of it suggests a comma.
  sentence_pause: SentencePause = 700ms,

  // A silence this long ends the sentence, unless the last word shows that more is coming.
  silence_limit: SilenceLimit? = none,
}

// `pause_before` is the silence since the last word. Leave it out if it wasn't measured, since a
// pause of zero is evidence against a mark.
pub data Word { text: Text, pause_before: Duration? = none }

// Splits text into words at whitespace.
pub fn words_of(text: Str) -> List<Word> { unicode.words(text).map(word => Word { text: word }) }

// A word as it was pushed, and the mark to write straight after it.
pub data MarkedWord { text: Text, added: Mark }

// Released words. This is a whole sentence, unless its first word came due before its ending was
// settled. Then it comes in several passages, and only the last has `ends_sentence`.
pub data Passage { words: List<MarkedWord>, ends_sentence: Bool }

// The words and their marks, with a space between words.
pub fn Passage.text(self) -> Text {
  @words.map(word => "{word.text}{word.added.symbol}").join(" ")
}

// Punctuates a text that's all at hand, and returns it with a space between words.
pub fn text(trained: Model, bare: Str, options: Options = Options {}) -> Text {
  claim terminates
  claim never panics except [mark_is_impossible, total_is_too_large]

  var stream = Stream.new(trained, options)
  passages = stream.push_all(words_of(bare)) + stream.finish()
  passages.map(passage => passage.text()).join(" ")
}

type Held { word: Word, token: Token }

data Released { token: Token, mark: Mark }

// The search has a gap for each of the first held words, but not the last. It's none if their
// sentence's start is yet to be scored. `previous` is the word before the held ones, unless they
// start afresh. It's only the last word of all if every later one was taken back.
// `is_in_quote` says that the words since the last `finish` hold an odd number of `"` characters.
pub type Stream {
  model: Model,
  options: Options,
  held: List<Held> = [],
  search: Search? = none,
  previous: Released? = none,
  is_in_quote: Bool = false,
}
  claim if @search is some(found) {
    found.gap_count() < max(@held.size, 1) and suits(found, @held)
  }

  // No sentence is held back once its ending is settled.
  claim if @search is some(found) { not found.has_settled_ending() }
  claim every each in @held { stands_for(each.token, @model.token(each.word.text)) }

// The stream keeps the model as it is now, and doesn't see what it learns later.
pub fn Stream.new(trained: Model, options: Options = Options {}) -> Stream {
  Stream { model: trained, options }
}

// The number of words that have been pushed, and not yet released or taken back.
pub fn Stream.waiting(self) -> Size { @held.size }

// Takes the next word, and returns the passages that this releases. Its pause acts as a silence
// that was reported just before it.
pub fn Stream.push(edit self, take word: Word) -> List<Passage> {
  spec roles = (old self).roles_with([old word.text])

  claim terminates
  claim never panics except [mark_is_impossible, total_is_too_large]
  claim texts_in(result) + @waiting_texts() == (old self).waiting_texts() + [old word.text]
  claim marks_suit_roles(result, roles) and @holds_rest(result, roles)
  claim @is_in_quote == (old @is_in_quote != has_odd_quotes([old word.text]))
  claim every passage in result { is_well_formed(passage, @model) }
  claim if (old self).waiting() <= @options.lookahead { @waiting() <= @options.lookahead }
  claim @options == old @options and identical(@model, old @model)

  // Part of a sentence comes out only when its first word can wait no longer.
  claim every passage in result {
    passage.ends_sentence or (result.size == 1 and (old self).waiting() >= @options.lookahead)
  }

  // Every gap that has enough words after it has been scored, so none could settle more.
  claim @scored_count() == max(@waiting() - min(2, @options.lookahead), 0)

  // Nothing that was said before a pause that ends its sentence is left waiting.
  claim if (old self).yields_to_pause(old word) { @waiting() <= 1 }

  // Such a pause ends the sentence just as a reported silence does.
  claim if (old self).yields_to_pause(old word) {
    (silent, first) = ended(old self)
    (after, rest) = with_word(silent, old word)
    identical(self, after) and result == first + rest
  } else {
    identical((self, result), with_word(old self, old word))
  }

  claim if @model.token(old word.text) returns token {
    if has_own_end(token) { @waiting() == 0 }
  }

  // A mark or closer on its own belongs to the word before, however late it comes.
  if word.pause_before is some(pause)
      and @is_ended_by(pause)
      and not @next_token(word.text).is_lone_mark {
    return @end_sentence() + @hold(word)
  }

  @hold(word)
}

// Puts a word after those that are waiting, and releases what that settles or makes due.
fn Stream.hold(edit self, take word: Word) -> List<Passage> {
  spec roles = (old self).roles_with([old word.text])

  claim texts_in(result) + @waiting_texts() == (old self).waiting_texts() + [old word.text]
  claim marks_suit_roles(result, roles) and @holds_rest(result, roles)
  claim every passage in result { is_well_formed(passage, @model) }
  claim if (old self).waiting() <= @options.lookahead { @waiting() <= @options.lookahead }
  claim @options == old @options and identical(@model, old @model)
  claim @is_in_quote == (old @is_in_quote != has_odd_quotes([old word.text]))
  claim @waiting() <= (old self).waiting() + 1
  claim every passage in result {
    passage.ends_sentence or (result.size == 1 and (old self).waiting() >= @options.lookahead)
  }

  claim @scored_count() == max(@waiting() - min(2, @options.lookahead), 0)
  claim if @model.token(old word.text) returns token {
    if has_own_end(token) { @waiting() == 0 }
  }

  token = @next_token(word.text)
  if word.text.count(`"`) % 2 == 1 { @is_in_quote = not @is_in_quote }
  @held.push(Held { word, token })

  // The prover is slow to find this by itself.
  prove @waiting_roles() == roles

  if token.ending is :given(:period | :question) | :exclamation { return @end_sentence() }
  if @held.size <= @reach() { return [] }

  var found = @take_search(@held.size - @reach())
  is_due = @held.size > @options.lookahead
  if is_due { found.settle_first() }

  settled = found.settled_marks()
  count = if settled.find_last_where(mark => mark.ends_sentence) is some(last) {
    last + 1
  } else if is_due {
    settled.size
  } else {
    0
  }

  var passages = List<Passage>()
  if count > 0 {
    passages = @release(settled[..count])
    found.drop_first(count)
  }

  // With a lookahead of 1, the gap before a sentence's first word is scored before its second has
  // come. A new search will see both of those words.
  is_between_sentences = found.gap_count() == 0 and found.words_before() == 0
  if not is_between_sentences { @search = found }

  passages
}

// Pushes each word in turn.
pub fn Stream.push_all(edit self, words: [Word]) -> List<Passage> {
  spec texts = words.map(word => word.text)

  claim terminates
  claim never panics except [mark_is_impossible, total_is_too_large]
  claim texts_in(result) + @waiting_texts() == (old self).waiting_texts() + texts
  claim marks_suit_roles(result, (old self).roles_with(texts))
  claim @holds_rest(result, (old self).roles_with(texts))
  claim every passage in result { is_well_formed(passage, @model) }
  claim if (old self).waiting() <= @options.lookahead { @waiting() <= @options.lookahead }
  claim @options == old @options and identical(@model, old @model)
  claim one_by_one(old self, words) is some(run)
    and identical(run.stream, self)
    and run.passages == result

  var passages = List<Passage>()
  for at, word in words {
    invariant one_by_one(old self, words[..at]) is some(run)
      and identical(run.stream, self)
      and run.passages == passages
    invariant marks_suit_roles(passages, (old self).roles_with(texts[..at]))
    invariant @holds_rest(passages, (old self).roles_with(texts[..at]))
    invariant @is_in_quote == (old @is_in_quote != has_odd_quotes(texts[..at]))

    passages.append(@push(word))
  }

  passages
}

// Takes back the last `count` words, or all that are waiting if those are fewer, and returns how
// many. The stream goes on as if they had never been pushed, but what has been released stands.
pub fn Stream.take_back(edit self, count: WordCount) -> Size {
  spec texts = (old self).waiting_texts()

  claim terminates
  claim never panics
  claim result == min(count, (old self).waiting())
  claim if result == 0 { identical(self, old self) }

  // The other words wait as they were, with their pauses, and nothing that was released changes.
  claim @waiting_texts() == texts[..texts.size - result]
  claim identical(self, Stream {
    ..old self,
    held: (old @held)[..texts.size - result],
    search: @search,
    is_in_quote: old @is_in_quote != has_odd_quotes(texts[texts.size - result..]),
  })

  // No gap keeps a score that a word which is gone could have had a part in.
  claim result == 0 or @scored_count() == 0

  taken = min(count, @held.size)
  if taken == 0 { return 0 }

  kept = @held.size - taken
  for each in @held[kept..] {
    if each.word.text.count(`"`) % 2 == 1 { @is_in_quote = not @is_in_quote }
  }

  @held.truncate(kept)

  // Those words may have ruled out readings that would now be the best, so the gaps have to be
  // scored afresh. So does the sentence's start, if it has lost one of its two words.
  if @search is some(found) and found.words_before() + kept < 2 { @search = none }
  if edit @search is some(found) { found.rewind() }

  taken
}

// Takes the time that has passed since the last word, and returns the passages that this releases.
// Call it as often as you like, since reports aren't added up.
pub fn Stream.report_silence(edit self, silence: Duration) -> List<Passage> {
  claim terminates
  claim never panics except [mark_is_impossible, total_is_too_large]
  claim texts_in(result) + @waiting_texts() == (old self).waiting_texts()
  claim marks_suit_roles(result, (old self).waiting_roles())
  claim every passage in result { passage.ends_sentence and is_well_formed(passage, @model) }

  // It starts afresh, apart from an open quotation, or else it changes nothing.
  claim if (old self).yields_to(silence) {
    identical(self, Stream {
      model: old @model,
      options: old @options,
      is_in_quote: old @is_in_quote,
    })
  } else {
    result.is_empty() and identical(self, old self)
  }

  claim if (old self).yields_to(silence) { identical((self, result), ended(old self)) }

  // A speaker who has shown that more is coming is never cut off.
  claim if (old self).waiting_texts().last() is some(last) and @model.token(last) returns token {
    if token.ending is :given(_) | :exclamation | :opener
        or (token.ending == :bare and not token.is_lone_mark and @model.leads_on(token.id)) {
      result.is_empty()
    }
  }

  if @is_ended_by(silence) { @end_sentence() } else { [] }
}

// Ends the sentence that's under way, and releases every word. The stream is then as good as new.
pub fn Stream.finish(edit self) -> List<Passage> {
  claim terminates
  claim never panics except [mark_is_impossible, total_is_too_large]
  claim texts_in(result) == (old self).waiting_texts() and @waiting() == 0
  claim marks_suit_roles(result, (old self).waiting_roles())
  claim every passage in result { is_well_formed(passage, @model) }
  claim identical(self, Stream.new(old @model, old @options))

  // Since the marks suit the roles, a bare last word gets a period or a question mark.
  claim every passage in result { passage.ends_sentence }

  passages = @end_sentence()
  @is_in_quote = false
  passages
}

// The waiting words, with the marks that look best so far. Later words may change any of those. The
// last word gets none, and the last passage doesn't end a sentence.
pub fn Stream.draft(self) -> List<Passage> {
  claim terminates
  claim never panics except [mark_is_impossible, total_is_too_large]
  claim texts_in(result) == @waiting_texts() and marks_suit_roles(result, @waiting_roles())
  claim every at, passage in result {
    not passage.words.is_empty() and passage.ends_sentence == (at < result.size - 1)
  }

  claim if places_in(result).last() is some(place) { place.added == :nothing }

  if @held.is_empty() { return [] }

  var scratch = copy self
  found = scratch.take_search(@held.size - 1)
  @passages_with(found.best_marks() + [Mark.nothing], ends_sentence: false)
}

// Whether a silence after the last word ends its sentence.
fn Stream.is_ended_by(self, silence: Duration) -> Bool {
  limit = @options.silence_limit else return false
  last = @last_token() else return false
  silence >= limit and last.ending is :bare | :dots and not @is_hesitation_after(last)
}

fn Stream.last_token(self) -> Token? { @held.last()?.token else @previous?.token }

// Releases every word. A quotation may go on into the next sentence.
fn Stream.end_sentence(edit self) -> List<Passage> {
  // Words may have been taken back, and left a sentence under way with none waiting.
  if @held.is_empty() {
    (@search, @previous) = (none, none)
    return []
  }

  found = @take_search(@held.size)
  @release(found.best_marks())
}

// Reads a word that's about to be held. A closing quote or bracket on its own stands in for the
// word before it, and takes the mark that would have gone there.
fn Stream.next_token(self, word: Str) -> Token {
  claim if @model.token(word) returns own { stands_for(result, own) }
  claim role_of_token(result) == @next_role(word)

  token = paired(@model.token(word), @is_in_quote)
  if token.ending != :closer { return token }
  if @last_token() is some(before) and before.ending is :bare | :dots and not @is_last_marked() {
    return Token { ..token, id: before.id, ending: before.ending }
  }

  Token { ..token, ending: :given(:nothing) }
}

// Whether the last word has been released with a mark, which a closer mustn't get again.
fn Stream.is_last_marked(self) -> Bool {
  @held.is_empty() and @previous is some(last) and last.mark != :nothing
}

// Reads a straight quote on its own as `”` inside a quotation, and as `“` outside one.
fn paired(token: Token, is_in_quote: Bool) -> Token {
  if token.ending != :straight_quote { return token }
  Token { ..token, ending: if is_in_quote { :closer } else { :opener }, is_lone_mark: is_in_quote }
}

// How many of the words after a gap are used to score it.
fn Stream.reach(self) -> Int { min(2, @options.lookahead) }

// Takes the search out, and gives it the gaps after the first `count` held words, apart from those
// that it has.
fn Stream.take_search(edit self, count: Int) -> Search {
  proved require 0 <= count <= @held.size and not @held.is_empty()
  proved require if @search is some(found) { found.gap_count() <= count }
  claim result.gap_count() == count and suits(result, @held)
  claim identical(self, Stream { ..old self, search: none })

  var found = @search.take() else @new_search()
  for at in found.gap_count()..count { found.add(@gap_after(at)) }

  found
}

// The sentence begins with the held words, unless its first was released and its second taken back.
// An opener is never that first word.
fn Stream.new_search(self) -> Search {
  before =
    Int(@previous is some(last) and not last.mark.ends_sentence and last.token.ending != :opener)
  Search.new(@start_at(-before), @model.length_scores(), before)
}

// Scores a sentence whose first word is this one. It's none for an opener, which can't be.
fn Stream.start_at(self, at: Int) -> StartScores? {
  proved require -1 <= at <= @held.size

  if @held.get(at)?.token.ending == :opener { return none }
  @model.start_scores(@id_at(at), @id_at(at + 1))
}

fn Stream.gap_after(self, at: Int) -> Gap {
  proved require 0 <= at < @held.size
  claim every mark: Mark {
    if result.choices.allows(mark) { may_follow(@held, at, mark) }
  }

  // Only a word's own plain period rules out a question where a statement could end.
  claim if result.choices.allows(:period) and @held[at].token.ending != :given(:period) {
    result.choices.allows(:question)
  }

  nearby = Nearby {
    previous: @id_at(at - 1),
    word: @id_at(at),
    next: @id_at(at + 1),
    second_next: @id_at(at + 2),
  }

  Gap {
    choices: choices_between(@held[at].token, @held.get(at + 1)?.token),
    scores: @model.nearby_scores(nearby).plus(@pause_scores_after(at)),
    next_start: @start_at(at + 1),
  }
}

fn Stream.pause_scores_after(self, at: Int) -> Scores {
  proved require 0 <= at < @held.size

  pause = @held.get(at + 1)?.word.pause_before else return Scores {}
  is_hesitation = pause > 0s and @is_hesitation_after(@held[at].token)
  pause_scores(if is_hesitation { 0s } else { pause }, @options.sentence_pause)
}

// Whether a speaker who pauses here is only hunting for the next word. A closer has the id of the
// word that it stands in for, but doesn't lead on as that word does.
fn Stream.is_hesitation_after(self, token: Token) -> Bool {
  token.ending == :bare and not token.is_lone_mark and @model.leads_on(token.id)
}

// The word before the held ones is at -1.
fn Stream.id_at(self, at: Int) -> WordId {
  if at == -1 { @previous?.token.id else no_word } else { @held.get(at)?.token.id else no_word }
}

// `next` is none after the last word.
fn choices_between(word: Token, next: Token?) -> Choices {
  if word.ending is :given(mark) { return :only(mark) }
  if word.ending == :opener { return :only(:nothing) }
  if word.ending == :exclamation { return :any_ending }
  following = next else return :any_ending
  if following.is_lone_mark {
    :only(:nothing)
  } else if word.ending == :bare {
    :any_mark
  } else {
    :ending_or_nothing
  }
}

// Takes a held word for each mark. The last word of all ends a sentence whatever its mark.
fn Stream.release(edit self, chosen: [Mark]) -> List<Passage> {
  proved require @search is none and 0 < chosen.size <= @held.size
  proved require every at, mark in chosen { may_follow(@held, at, mark) }
  claim @held == (old @held)[chosen.size..] and @search is none
  claim if @held.is_empty() { @previous is none }
  claim @options == old @options and identical(@model, old @model)
  claim texts_in(result) == (old @held)[..chosen.size].map(each => each.word.text)
  claim marks_suit_roles(result, (old self).waiting_roles())
  claim places_in(result).size == chosen.size and @is_in_quote == old @is_in_quote
  claim every passage in result { is_well_formed(passage, @model) }
  claim if @held.is_empty() or chosen[chosen.size - 1].ends_sentence {
    every passage in result { passage.ends_sentence }
  }

  claim if every mark in chosen { not mark.ends_sentence } { result.size == 1 }

  is_last = chosen.size == @held.size
  passages = @passages_with(chosen, ends_sentence: is_last)
  last = Released { token: @held[chosen.size - 1].token, mark: chosen[chosen.size - 1] }
  @previous = if is_last { none } else { last }
  @held.remove_range(0, chosen.size)
  passages
}

// Gives each of the first held words its mark, and splits them into passages at the ends of
// sentences. `ends_sentence` says that the last of them ends one whatever its mark.
fn Stream.passages_with(self, chosen: [Mark], ends_sentence: Bool) -> List<Passage> {
  // A draft's last word has no mark, whatever a release would have to give it.
  spec is_release = ends_sentence == (chosen.size == @held.size)
    and every at, mark in chosen { may_follow(@held, at, mark) }

  proved require 0 < chosen.size <= @held.size
  claim texts_in(result) == @held[..chosen.size].map(each => each.word.text)
  claim places_in(result).size == chosen.size and every at, place in places_in(result) {
    place.ends_sentence == (chosen[at].ends_sentence or (ends_sentence and at == chosen.size - 1))
      and place.added == if @held[at].token.ending == :bare { chosen[at] } else { :nothing }
  }

  claim every at, passage in result {
    not passage.words.is_empty()
      and passage.ends_sentence
        == (at < result.size - 1 or ends_sentence or chosen[chosen.size - 1].ends_sentence)
  }

  claim if is_release {
    every passage in result { is_well_formed(passage, @model) }
  }

  claim if every mark in chosen { not mark.ends_sentence } { result.size == 1 }

  var passages = List<Passage>(), words = List<MarkedWord>()
  for at, mark in chosen {
    invariant texts_in(passages) + words.map(word => word.text)
      == @held[..at].map(each => each.word.text)
    invariant every passage in passages {
      passage.ends_sentence
        and not passage.words.is_empty()
        and if is_release { is_well_formed(passage, @model) }
    }

    invariant at == 0 or words.is_empty() == chosen[at - 1].ends_sentence

    spec so_far = places_in(passages) + places_of(words, ends_sentence: false)

    invariant so_far.size == at and every i in 0..at {
      so_far[i].ends_sentence == chosen[i].ends_sentence
        and so_far[i].added == if @held[i].token.ending == :bare { chosen[i] } else { :nothing }
    }

    added: Mark = if @held[at].token.ending == :bare { mark } else { :nothing }
    words.push(MarkedWord { text: @held[at].word.text, added })
    if mark.ends_sentence {
      passages.push(Passage { words: replace(edit words, []), ends_sentence: true })
    }
  }

  if not words.is_empty() { passages.push(Passage { words, ends_sentence }) }
  passages
}

// The claims are written in these terms.

pub spec fn texts_in(passages: [Passage]) -> [Text] {
  passages.flat_map(passage => passage.words.map(word => word.text))
}

pub spec fn Stream.waiting_texts(self) -> [Text] { @held.map(each => each.word.text) }

spec fn Stream.scored_count(self) -> Int {
  if @search is some(found) { found.gap_count() } else { 0 }
}

// Whether a silence reaches the limit, after a word that a sentence can end with.
spec fn Stream.yields_to(self, silence: Duration) -> Bool {
  @options.silence_limit is some(limit)
    and silence >= limit
    and (if @held.last() is some(held) { held.token } else { @previous?.token }) is some(last)
    and match last.ending {
      :bare => last.is_lone_mark or not @model.leads_on(last.id)
      :dots => true
      else => false
    }
}

spec fn Stream.yields_to_pause(self, word: Word) -> Bool {
  word.pause_before is some(pause) and @yields_to(pause) and not @takes_for_lone_mark(word.text)
}

// Whether this would be a mark, closing quote or closing bracket on its own, if it came next.
internal spec fn Stream.takes_for_lone_mark(self, word: Str) -> Bool {
  @next_role(word).is_lone_mark
}

spec fn Stream.next_role(self, word: Str) -> Role {
  role_after(@follows_bare(), @is_in_quote, word, @model)
}

// Whether the last word is bare, and has no mark yet.
spec fn Stream.follows_bare(self) -> Bool {
  if @held.last() is some(last) { return last.token.ending == :bare }
  @previous is some(last) and last.token.ending == :bare and last.mark == :nothing
}

// What a word is taken for, given the words before it. A closer that stands in for a bare word is
// bare, and is a lone mark too.
internal spec data Role { is_bare: Bool, is_lone_mark: Bool }

spec fn role_after(follows_bare: Bool, is_in_quote: Bool, word: Str, trained: Model) -> Role {
  if not (trained.token(word) returns _) { return Role { is_bare: false, is_lone_mark: false } }
  token = trained.token(word)
  match token.ending {
    :closer => Role { is_bare: follows_bare, is_lone_mark: token.is_lone_mark }
    :straight_quote => Role { is_bare: is_in_quote and follows_bare, is_lone_mark: is_in_quote }
    else => Role { is_bare: token.ending == :bare, is_lone_mark: token.is_lone_mark }
  }
}

// The roles of some first words, and then those of the texts that follow them. The two flags say
// how things stand before the first text.
internal spec fn roles_of(
  first: [Role],
  follows_bare: Bool,
  is_in_quote: Bool,
  texts: [Text],
  trained: Model,
) -> [Role] {
  last = texts.last() else return first
  earlier = texts[..texts.size - 1]
  before = roles_of(first, follows_bare, is_in_quote, earlier, trained)
  is_after_bare = if earlier.is_empty() { follows_bare } else { before.last()?.is_bare == true }
  before + [role_after(is_after_bare, is_in_quote != has_odd_quotes(earlier), last, trained)]
}

internal spec fn has_odd_quotes(texts: [Text]) -> Bool {
  texts.sum(text => text.count(`"`)) % 2 == 1
}

spec fn role_of_token(token: Token) -> Role {
  Role { is_bare: token.ending == :bare, is_lone_mark: token.is_lone_mark }
}

spec fn Stream.waiting_roles(self) -> [Role] { @held.map(each => role_of_token(each.token)) }

// The roles of the waiting words, and then of these.
spec fn Stream.roles_with(self, texts: [Text]) -> [Role] {
  roles_of(@waiting_roles(), @follows_bare(), @is_in_quote, texts, @model)
}

// Whether the waiting words have the roles that are left after the passages. A bare word is never
// released before the next has come, since that may be a closer or a mark.
spec fn Stream.holds_rest(self, passages: [Passage], roles: [Role]) -> Bool {
  released = places_in(passages).size
  released <= roles.size
    and @waiting_roles() == roles[released..]
    and (released < roles.size or roles.last()?.is_bare != true)
    and (roles.is_empty() or @follows_bare() == (roles.last()?.is_bare == true))
}

// The mark that a released word got, and whether its passage says that a sentence ends there.
spec data Place { added: Mark, ends_sentence: Bool }

spec fn places_of(words: [MarkedWord], ends_sentence: Bool) -> [Place] {
  range_list(0, words.size).map(at => Place {
    added: words[at].added,
    ends_sentence: ends_sentence and at == words.size - 1,
  })
}

spec fn places_in(passages: [Passage]) -> [Place] {
  passages.flat_map(passage => places_of(passage.words, passage.ends_sentence))
}

// Only a bare word gets a mark, and never before a lone mark. One that ends a sentence gets a
// period or a question mark. `roles` begins at the passages' first word.
internal spec fn marks_suit_roles(passages: [Passage], roles: [Role]) -> Bool {
  every at, place in places_in(passages) {
    roles.get(at) is some(role)
      and (place.added == :nothing or role.is_bare)
      and (place.added == :nothing or roles.get(at + 1)?.is_lone_mark != true)
      and if role.is_bare and place.ends_sentence { place.added is :period | :question }
  }
}

// A passage has a word, and no sentence ends before its last. If one ends there, it says so. If it
// says so and that word is bare, the word gets a period or a question mark.
spec fn is_well_formed(passage: Passage, trained: Model) -> Bool {
  last = passage.words.last() else return false
  (every at in 0..passage.words.size - 1 { goes_on(passage.words[at], trained) })
    and (passage.ends_sentence or goes_on(last, trained))
    and if trained.token(last.text) returns token {
      if passage.ends_sentence and token.ending == :bare { last.added is :period | :question }
    }
}

// Whether neither the word's own punctuation nor its added mark ends a sentence.
spec fn goes_on(word: MarkedWord, trained: Model) -> Bool {
  word.added is :nothing | :comma
    and if trained.token(word.text) returns token { not has_own_end(token) }
}

// Whether a held token is right for a word that's read as `own` by itself.
spec fn stands_for(held: Token, own: Token) -> Bool {
  if own.ending is not :closer | :straight_quote { return held == own }
  (own.ending == :straight_quote or held.is_lone_mark == own.is_lone_mark)
    and held.ending is :bare | :dots | :opener | :given(:nothing)
}

spec fn has_own_end(token: Token) -> Bool {
  token.ending is :given(:period | :question) | :exclamation
}

// Whether the search gives its gaps only marks that may follow these words.
spec fn suits(found: Search, held: [Held]) -> Bool {
  every at in 0..found.gap_count() {
    every mark: Mark {
      if found.allows(at, mark) { may_follow(held, at, mark) }
    }
  }
}

spec fn may_follow(held: [Held], at: Int, mark: Mark) -> Bool {
  if not (0 <= at < held.size) { return false }
  if held[at].token.ending is :given(own) { return mark == own }
  if held[at].token.ending == :opener { return mark == :nothing }
  if at == held.size - 1 or held[at].token.ending == :exclamation { return mark.ends_sentence }
  mark == :nothing or not held[at + 1].token.is_lone_mark
}

internal spec data Run { stream: Stream, passages: List<Passage> }

// What comes of pushing words one at a time. It's none if a push doesn't return.
internal spec fn one_by_one(stream: Stream, words: [Word]) -> Run? {
  last = words.last() else return Run { stream, passages: [] }
  before = try one_by_one(stream, words[..words.size - 1])
  (after, passages) = try pushed(before.stream, last)
  Run { stream: after, passages: before.passages + passages }
}

// A claim can't call a method that edits, so these three call one on a copy.
fn pushed(stream: Stream, word: Word) -> (Stream, List<Passage>)? {
  var after = copy stream
  passages = after.push(word)
  (after, passages)
}

fn ended(stream: Stream) -> (Stream, List<Passage>) {
  var after = copy stream
  passages = after.end_sentence()
  (after, passages)
}

fn with_word(stream: Stream, word: Word) -> (Stream, List<Passage>) {
  var after = copy stream
  passages = after.hold(word)
  (after, passages)
}
