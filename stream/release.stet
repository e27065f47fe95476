// Decides which of the waiting words to release, and makes passages of them.
part of punctuate

// Puts a word after those that are waiting, and releases what that settles or makes due.
fn Stream.hold(edit self, take word: Word) -> List<Passage> {
  spec roles = (old self).roles_with([old word.text])

  claim texts_in(result) + @waiting_texts() == (old self).waiting_texts() + [old word.text]
  claim marks_suit_roles(result, roles) and @holds_rest(result, roles)
  claim every passage in result { is_well_formed(passage, @window.model) }
  claim if (old self).waiting() <= @options.lookahead { @waiting() <= @options.lookahead }
  claim @options == old @options and identical(@window.model, old @window.model)
  claim @window.is_in_quote == (old @window.is_in_quote != has_odd_quotes([old word.text]))
  claim @waiting() <= (old self).waiting() + 1
  claim every passage in result {
    passage.ends_sentence or (result.size == 1 and (old self).waiting() >= @options.lookahead)
  }

  claim @scored_count() == max(@waiting() - min(2, @options.lookahead), 0)
  claim if @window.model.look_up(old word.text) returns entry {
    if has_own_end(entry.form) { @waiting() == 0 }
  }

  token = @window.push(word)

  // The prover is slow to find this by itself.
  prove @waiting_roles() == roles

  if token.ending() is some(:given(:period | :question) | :exclamation) { return @end_sentence() }
  @release_settled()
}

// Scores the gaps that have enough words after them, and releases the sentences that this settles.
// If there are none and a word is due, it releases the part of a sentence that's settled.
fn Stream.release_settled(edit self) -> List<Passage> {
  proved require @search.gap_count() <= max(@waiting() - @reach(), 0)
  claim marks_suit_roles(result, (old self).waiting_roles())

  (waiting, reach) = (@waiting(), @reach())
  if waiting <= reach { return [] }

  @window.score_gaps(edit @search, waiting - reach, @options.sentence_pause)
  is_due = waiting > @options.lookahead
  if is_due and @search.settled_marks().is_empty() {
    @search.settle_first(@window.first_sentence())
  }

  settled = @search.settled_marks()
  whole = size_of_whole_sentences(settled)
  count = if is_due and whole == 0 { settled.size } else { whole }
  if count == 0 { return [] }

  passages = @window.release(settled[..count])
  @search.drop_first(count)
  passages
}

// How many of the words after a gap are used to score it.
fn Stream.reach(self) -> Int { min(2, @options.lookahead) }

// How many of these marks come up to and including the last that ends a sentence.
fn size_of_whole_sentences(chosen: [Mark]) -> Size {
  if chosen.find_last_where(mark => mark.ends_sentence) is some(last) { last + 1 } else { 0 }
}

// Whether a silence after the last word ends its sentence.
fn Stream.is_ended_by(self, silence: Duration) -> Bool {
  limit = @options.silence_limit else return false
  last = @window.last_token() else return false
  silence >= limit and last.ending() is some(:bare | :dots) and not last.leads_on(@window.model)
}

// Releases every word, and starts afresh.
fn Stream.end_sentence(edit self) -> List<Passage> {
  claim marks_suit_roles(result, (old self).waiting_roles())
  claim places_in(result).size == (old self).waiting()

  // Words may have been taken back, and left a sentence under way with none waiting.
  var passages = List<Passage>()
  if not @window.held.is_empty() {
    @window.score_gaps(edit @search, @window.held.size, @options.sentence_pause)
    passages = @window.passages_with(@search.best_marks(), ends_sentence: true)
  }

  @window.start_afresh()
  @search.clear()
  passages
}

// Takes a held word for each mark, and leaves at least one.
fn Window.release(edit self, chosen: [Mark]) -> List<Passage> {
  proved require 0 < chosen.size < @held.size
  proved require every at, mark in chosen { may_follow(@held, at, mark) }
  claim @held == (old @held)[chosen.size..] and identical(@model, old @model)
  claim texts_in(result) == (old @held)[..chosen.size].map(each => each.word.text)
  claim marks_suit_roles(result, (old self).roles())
  claim places_in(result).size == chosen.size and @is_in_quote == old @is_in_quote
  claim every passage in result { is_well_formed(passage, @model) }
  claim if chosen[chosen.size - 1].ends_sentence {
    every passage in result { passage.ends_sentence }
  }

  claim if every mark in chosen { not mark.ends_sentence } { result.size == 1 }

  passages = @passages_with(chosen, ends_sentence: false)
  whole = size_of_whole_sentences(chosen)
  if whole > 0 { @progress = :no_words }
  for each in @held[whole..chosen.size] { @progress = @progress.after(each.token, @model) }

  @previous = Released { token: @held[chosen.size - 1].token, mark: chosen[chosen.size - 1] }
  @held.remove_range(0, chosen.size)
  passages
}

// Gives each of the first held words its mark, and splits them into passages at the ends of
// sentences. `ends_sentence` says that the last of them ends one whatever its mark.
fn Window.passages_with(self, chosen: [Mark], ends_sentence: Bool) -> List<Passage> {
  // A draft's last word has no mark, whatever a release would have to give it.
  spec is_release = ends_sentence == (chosen.size == @held.size)
    and every at, mark in chosen { may_follow(@held, at, mark) }

  proved require 0 < chosen.size <= @held.size
  claim texts_in(result) == @held[..chosen.size].map(each => each.word.text)
  claim places_in(result).size == chosen.size and every at, place in places_in(result) {
    place.ends_sentence == (chosen[at].ends_sentence or (ends_sentence and at == chosen.size - 1))
      and place.added == if is_bare(@held[at].token) { chosen[at] } else { :nothing }
  }

  claim every at, passage in result {
    not passage.words.is_empty()
      and passage.ends_sentence
        == (at < result.size - 1 or ends_sentence or chosen[chosen.size - 1].ends_sentence)
  }

  claim if is_release {
    every passage in result { is_well_formed(passage, @model) }
  }

  claim if every mark in chosen { not mark.ends_sentence } { result.size == 1 }

  var passages = List<Passage>(), words = List<MarkedWord>()
  for at, mark in chosen {
    invariant texts_in(passages) + words.map(word => word.text)
      == @held[..at].map(each => each.word.text)
    invariant every passage in passages {
      passage.ends_sentence
        and not passage.words.is_empty()
        and if is_release { is_well_formed(passage, @model) }
    }

    invariant at == 0 or words.is_empty() == chosen[at - 1].ends_sentence

    spec so_far = places_in(passages) + places_of(words, ends_sentence: false)

    invariant so_far.size == at and every i in 0..at {
      so_far[i].ends_sentence == chosen[i].ends_sentence
        and so_far[i].added == if is_bare(@held[i].token) { chosen[i] } else { :nothing }
    }

    added: Mark = if @held[at].token.ending() == :bare { mark } else { :nothing }
    words.push(MarkedWord { text: @held[at].word.text, added })
    if mark.ends_sentence {
      passages.push(Passage { words: replace(edit words, []), ends_sentence: true })
    }
  }

  if not words.is_empty() { passages.push(Passage { words, ends_sentence }) }
  passages
}
