// Reads a word in the light of those before it, which decide what a quote or bracket does.
import ./model { Entry, Model, WordId }
import ./spelling/endings { Ending, MarkEnding }

// A word in its place in a stream.
pub data Token { id: WordId, kind: Kind }

// The endings after which a sentence may go on or end.
pub type OpenEnding = Ending where it is :bare | :dots

// This is a Form, once straight quotes have been paired and closers have been placed.
pub type Kind =
  | word(Ending)
  | lone_mark(MarkEnding)
  | stand_in(OpenEnding)  // A closer that has the id, ending and mark of the word before it.
  | idle_closer           // A closer that came too late, or after a word that can't get a mark.
  | opener
  | filler

// `before` is the word before this one. It's none if there's no such word, or if that word has been
// released with a mark, which a closer mustn't get again.
pub fn Token.new(entry: Entry, before: Token?, is_in_quote: Bool) -> Token {
  kind: Kind = match entry.form {
    :word(ending) => :word(ending)
    :lone_mark(ending) => :lone_mark(ending)
    :opener => :opener
    :filler => :filler
    :closer => return closer_after(before, entry.id)
    :straight_quote => if is_in_quote { return closer_after(before, entry.id) } else { :opener }
  }

  Token { id: entry.id, kind }
}

fn closer_after(before: Token?, own_id: WordId) -> Token {
  if before is some(word) and word.ending() is some(ending) and ending is :bare | :dots {
    return Token { id: word.id, kind: :stand_in(ending) }
  }

  Token { id: own_id, kind: :idle_closer }
}

// The ending that decides which marks may follow. It's none for a kind that never takes one.
pub fn Token.ending(self) -> Ending? {
  match @kind {
    :word(ending) => ending
    :lone_mark(ending) => ending
    :stand_in(ending) => ending
    :idle_closer | :opener | :filler => none
  }
}

// No mark goes between such a token and the word before, and its pause ends no sentence.
pub fn Token.belongs_to_word_before(self) -> Bool {
  @kind is :lone_mark(_) | :stand_in(_) | :idle_closer
}

// Whether a speaker who pauses after this is only hunting for the next word.
pub fn Token.leads_on(self, trained: Model) -> Bool {
  @kind == :word(:bare) and trained.leads_on(@id)
}
