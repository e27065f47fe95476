// Keeps the waiting words, each as it's read in the light of those before it.
part of punctuate

// The waiting words, and what they need to know of the released ones.
type Window {
  model: Model,
  held: List<Held> = [],

  // The word before the held ones, unless they start afresh. It's only the last word of all if
  // every later one was taken back.
  previous: Released? = none,

  // How far the released words have taken the sentence that the held ones go on with.
  progress: Progress = :no_words,

  // Whether the words since the last `finish` hold an odd number of `"` characters.
  is_in_quote: Bool = false,
}
  claim every each in @held { stands_for(each.token, @model.look_up(each.word.text)) }

type Held { word: Word, token: Token }

data Released { token: Token, mark: Mark }

// A sentence's start is scored for good only once its first two words have been released. Until
// then the second may be yet to come, or be taken back.
type Progress = no_words | one_word(WordId) | more(Sentence)

fn Progress.after(self, word: Token, trained: Model) -> Progress {
  match self {
    :no_words => if word.kind == :opener { :no_words } else { :one_word(word.id) }
    :one_word(first) => :more(Sentence { start: trained.start_scores(first, word.id), length: 2 })
    :more(sentence) => :more(sentence.extended())
  }
}

// Returns how the word was read.
fn Window.push(edit self, take word: Word) -> Token {
  token = @next_token(word.text)
  @count_quotes(word.text)
  @held.push(Held { word, token })
  token
}

fn Window.take_back(edit self, count: Size) {
  proved require count <= @held.size

  kept = @held.size - count
  for each in @held.split_off(kept) { @count_quotes(each.word.text) }
}

// Only odd or even matters, so counting a word's quotes a second time takes them back.
fn Window.count_quotes(edit self, text: Str) {
  if text.count(`"`) % 2 == 1 { @is_in_quote = not @is_in_quote }
}

// Forgets every word, but a quotation may go on into the next sentence.
fn Window.start_afresh(edit self) {
  @held.clear()
  (@previous, @progress) = (none, :no_words)
}

// Reads a word that's about to be held.
fn Window.next_token(self, word: Str) -> Token {
  claim if @model.look_up(word) returns own { stands_for(result, own) }
  claim role_of_token(result) == @next_role(word)

  is_last_marked = @held.is_empty() and @previous is some(last) and last.mark != :nothing
  Token.new(@model.look_up(word), if is_last_marked { none } else { @last_token() }, @is_in_quote)
}

fn Window.last_token(self) -> Token? { @held.last()?.token else @previous?.token }
