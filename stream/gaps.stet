// Scores the gaps between the waiting words, for the search.
part of punctuate

// How many of the words after a gap are used to score it.
fn Stream.reach(self) -> Int { min(2, @options.lookahead) }

// Takes the search out, and gives it the gaps after the first `count` held words, apart from those
// that it has.
fn Stream.take_search(edit self, count: Int) -> Search {
  proved require 0 <= count <= @window.held.size and not @window.held.is_empty()
  proved require if @search is some(found) { found.gap_count() <= count }
  claim result.gap_count() == count and suits(result, @window.held)
  claim identical(self, Stream { ..old self, search: none })

  var found = @search.take() else @new_search()
  for at in found.gap_count()..count { found.add(@window.gap_after(at, @options.sentence_pause)) }

  found
}

// The sentence begins with the held words, unless its first was released and its second taken back.
// An opener is never that first word.
fn Stream.new_search(self) -> Search {
  before = Int(
    @window.previous is some(last) and not last.mark.ends_sentence and last.token.ending != :opener
  )
  Search.new(@window.start_at(-before), @window.model.length_scores(), before)
}

// Scores a sentence whose first word is this one. It's none for an opener, which can't be.
fn Window.start_at(self, at: Int) -> StartScores? {
  proved require -1 <= at <= @held.size

  if @held.get(at)?.token.ending == :opener { return none }
  @model.start_scores(@id_at(at), @id_at(at + 1))
}

fn Window.gap_after(self, at: Int, usual: SentencePause) -> Gap {
  proved require 0 <= at < @held.size
  claim every mark: Mark {
    if result.choices.allows(mark) { may_follow(@held, at, mark) }
  }

  // Only a word's own plain period rules out a question where a statement could end.
  claim if result.choices.allows(:period) and @held[at].token.ending != :given(:period) {
    result.choices.allows(:question)
  }

  nearby = Nearby {
    previous: @id_at(at - 1),
    word: @id_at(at),
    next: @id_at(at + 1),
    second_next: @id_at(at + 2),
  }

  Gap {
    choices: choices_between(@held[at].token, @held.get(at + 1)?.token),
    scores: @model.nearby_scores(nearby).plus(@pause_scores_after(at, usual)),
    next_start: @start_at(at + 1),
  }
}

fn Window.pause_scores_after(self, at: Int, usual: SentencePause) -> Scores {
  proved require 0 <= at < @held.size

  pause = @held.get(at + 1)?.word.pause_before else return Scores {}
  is_hesitation = pause > 0s and @is_hesitation_after(@held[at].token)
  pause_scores(if is_hesitation { 0s } else { pause }, usual)
}

// The word before the held ones is at -1.
fn Window.id_at(self, at: Int) -> WordId {
  if at == -1 { @previous?.token.id else no_word } else { @held.get(at)?.token.id else no_word }
}

// `next` is none after the last word.
fn choices_between(word: Token, next: Token?) -> Choices {
  if word.ending is :given(mark) { return :only(mark) }
  if word.ending == :opener { return :only(:nothing) }
  if word.ending == :exclamation { return :any_ending }
  following = next else return :any_ending
  if following.is_lone_mark {
    :only(:nothing)
  } else if word.ending == :bare {
    :any_mark
  } else {
    :ending_or_nothing
  }
}
