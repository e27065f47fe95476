// Scores the gaps between the waiting words, for the search.
part of punctuate

// Gives the search the gaps after the first `count` held words, apart from those that it has.
fn Window.score_gaps(self, edit search: Search, count: Int, usual: SentencePause) {
  proved require search.gap_count() <= count <= @held.size and suits(search, @held)
  claim search.gap_count() == count and suits(search, @held)

  for at in search.gap_count()..count {
    if at == 0 { search.begin_in(@first_sentence()) }
    search.add(@gap_after(at, usual))
  }
}

// The sentence that the first held word is in, as far as it has got before that word. It's none for
// an opener that comes before the sentence's first word.
fn Window.first_sentence(self) -> Sentence? {
  match @progress {
    :no_words => @start_at(0).map(start => Sentence { start })
    :one_word(first) => Sentence { start: @model.start_scores(first, @id_at(0)), length: 1 }
    :more(sentence) => sentence
  }
}

// Scores a sentence whose first word is this one. It's none for an opener, which can't be.
fn Window.start_at(self, at: Int) -> StartScores? {
  proved require 0 <= at <= @held.size

  if @held.get(at)?.token.kind == :opener { return none }
  @model.start_scores(@id_at(at), @id_at(at + 1))
}

fn Window.gap_after(self, at: Int, usual: SentencePause) -> Gap {
  proved require 0 <= at < @held.size
  claim every mark: Mark {
    if result.choices.allows(mark) { may_follow(@held, at, mark) }
  }

  // Only a word's own plain period rules out a question where a statement could end.
  claim if result.choices.allows(:period) and own_mark(@held[at].token.kind) != :period {
    result.choices.allows(:question)
  }

  nearby = Nearby {
    previous: if at == 0 { @previous?.token.id else no_word } else { @id_at(at - 1) },
    word: @id_at(at),
    next: @id_at(at + 1),
    second_next: @id_at(at + 2),
  }

  Gap {
    choices: choices_between(@held[at].token, @held.get(at + 1)?.token),
    scores: @model.nearby_scores(nearby).plus(@pause_scores_after(at, usual)),
    next_start: @start_at(at + 1),
  }
}

fn Window.pause_scores_after(self, at: Int, usual: SentencePause) -> Scores {
  proved require 0 <= at < @held.size

  pause = @held.get(at + 1)?.word.pause_before else return Scores {}
  is_hesitation = pause > 0s and @held[at].token.leads_on(@model)
  pause_scores(if is_hesitation { 0s } else { pause }, usual)
}

fn Window.id_at(self, at: Int) -> WordId { @held.get(at)?.token.id else no_word }

// `next` is none after the last word.
fn choices_between(word: Token, next: Token?) -> Choices {
  ending = word.ending() else return :only(:nothing)
  match ending {
    :given(mark) => :only(mark)
    :unfinished => :only(:nothing)
    :exclamation => :any_ending
    :bare | :dots => {
      following = next else return :any_ending
      if following.belongs_to_word_before() { return :only(:nothing) }
      if ending == :bare { :any_mark } else { :ending_or_nothing }
    }
  }
}
