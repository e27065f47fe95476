// Reads a word in the light of those before it.
part of punctuate

type Held { word: Word, token: Token }

data Released { token: Token, mark: Mark }

fn Stream.last_token(self) -> Token? { @held.last()?.token else @previous?.token }

// Reads a word that's about to be held. A closing quote or bracket on its own stands in for the
// word before it, and takes the mark that would have gone there.
fn Stream.next_token(self, word: Str) -> Token {
  claim if @model.token(word) returns own { stands_for(result, own) }
  claim role_of_token(result) == @next_role(word)

  token = paired(@model.token(word), @is_in_quote)
  if token.ending != :closer { return token }
  if @last_token() is some(before) and before.ending is :bare | :dots and not @is_last_marked() {
    return Token { ..token, id: before.id, ending: before.ending }
  }

  Token { ..token, ending: :given(:nothing) }
}

// Whether the last word has been released with a mark, which a closer mustn't get again.
fn Stream.is_last_marked(self) -> Bool {
  @held.is_empty() and @previous is some(last) and last.mark != :nothing
}

// Reads a straight quote on its own as `”` inside a quotation, and as `“` outside one.
fn paired(token: Token, is_in_quote: Bool) -> Token {
  if token.ending != :straight_quote { return token }
  Token { ..token, ending: if is_in_quote { :closer } else { :opener }, is_lone_mark: is_in_quote }
}

// Whether a silence after the last word ends its sentence.
fn Stream.is_ended_by(self, silence: Duration) -> Bool {
  limit = @options.silence_limit else return false
  last = @last_token() else return false
  silence >= limit and last.ending is :bare | :dots and not @is_hesitation_after(last)
}

// Whether a speaker who pauses here is only hunting for the next word. A closer has the id of the
// word that it stands in for, but doesn't lead on as that word does.
fn Stream.is_hesitation_after(self, token: Token) -> Bool {
  token.ending == :bare and not token.is_lone_mark and @model.leads_on(token.id)
}
