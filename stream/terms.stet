// The terms in which the claims are written. The running package uses none of this.
part of punctuate

pub spec fn texts_in(passages: [Passage]) -> [Text] {
  passages.flat_map(passage => passage.words.map(word => word.text))
}

pub spec fn Stream.waiting_texts(self) -> [Text] { @window.held.map(each => each.word.text) }

spec fn Stream.scored_count(self) -> Int { @search.gap_count() }

// Whether a silence reaches the limit, after a word that a sentence can end with.
spec fn Stream.yields_to(self, silence: Duration) -> Bool {
  @options.silence_limit is some(limit)
    and silence >= limit
    and (if @window.held.last() is some(held) { held.token } else { @window.previous?.token })
      is some(last)
    and match last.kind {
      :word(:bare) => not @window.model.leads_on(last.id)
      :word(:dots) | :lone_mark(:dots) | :stand_in(_) => true
      else => false
    }
}

// A word that ends its own sentence counts too, since it leaves nothing for a silence to end.
spec fn shows_more_is_coming(last: Entry, trained: Model) -> Bool {
  match last.form {
    :word(:bare) => trained.leads_on(last.id)
    :word(:dots) | :lone_mark(:dots) | :closer | :straight_quote => false
    else => true
  }
}

spec fn Stream.yields_to_pause(self, word: Word) -> Bool {
  word.pause_before is some(pause) and @yields_to(pause) and not @takes_for_lone_mark(word.text)
}

// Whether this would be a mark, closing quote or closing bracket on its own, if it came next.
internal spec fn Stream.takes_for_lone_mark(self, word: Str) -> Bool {
  @window.next_role(word).is_lone_mark
}

spec fn Window.next_role(self, word: Str) -> Role {
  role_after(@follows_bare(), @is_in_quote, word, @model)
}

// Whether the last word is bare, and has no mark yet.
spec fn Window.follows_bare(self) -> Bool {
  if @held.last() is some(last) { return is_bare(last.token) }
  @previous is some(last) and is_bare(last.token) and last.mark == :nothing
}

// What a word is taken for, given the words before it. A closer that stands in for a bare word is
// bare, and is a lone mark too.
internal spec data Role { is_bare: Bool, is_lone_mark: Bool }

spec fn role_after(follows_bare: Bool, is_in_quote: Bool, word: Str, trained: Model) -> Role {
  if not (trained.look_up(word) returns _) { return Role { is_bare: false, is_lone_mark: false } }
  match trained.look_up(word).form {
    :word(ending) => Role { is_bare: ending == :bare, is_lone_mark: false }
    :lone_mark(_) => Role { is_bare: false, is_lone_mark: true }
    :closer => Role { is_bare: follows_bare, is_lone_mark: true }
    :straight_quote => Role { is_bare: is_in_quote and follows_bare, is_lone_mark: is_in_quote }
    :opener | :filler => Role { is_bare: false, is_lone_mark: false }
  }
}

// The roles of some first words, and then those of the texts that follow them. The two flags say
// how things stand before the first text.
internal spec fn roles_of(
  first: [Role],
  follows_bare: Bool,
  is_in_quote: Bool,
  texts: [Text],
  trained: Model,
) -> [Role] {
  last = texts.last() else return first
  earlier = texts[..texts.size - 1]
  before = roles_of(first, follows_bare, is_in_quote, earlier, trained)
  is_after_bare = if earlier.is_empty() { follows_bare } else { before.last()?.is_bare == true }
  before + [role_after(is_after_bare, is_in_quote != has_odd_quotes(earlier), last, trained)]
}

internal spec fn has_odd_quotes(texts: [Text]) -> Bool {
  texts.sum(text => text.count(`"`)) % 2 == 1
}

spec fn role_of_token(token: Token) -> Role {
  Role { is_bare: is_bare(token), is_lone_mark: is_lone_mark(token) }
}

spec fn is_bare(token: Token) -> Bool { token.kind is :word(:bare) | :stand_in(:bare) }

spec fn is_lone_mark(token: Token) -> Bool {
  token.kind is :lone_mark(_) | :stand_in(_) | :idle_closer
}

spec fn Window.roles(self) -> [Role] { @held.map(each => role_of_token(each.token)) }

spec fn Stream.waiting_roles(self) -> [Role] { @window.roles() }

// The roles of the waiting words, and then of these.
spec fn Stream.roles_with(self, texts: [Text]) -> [Role] {
  roles_of(@waiting_roles(), @window.follows_bare(), @window.is_in_quote, texts, @window.model)
}

// Whether the waiting words have the roles that are left after the passages. A bare word is never
// released before the next has come, since that may be a closer or a mark.
spec fn Stream.holds_rest(self, passages: [Passage], roles: [Role]) -> Bool {
  released = places_in(passages).size
  released <= roles.size
    and @waiting_roles() == roles[released..]
    and (released < roles.size or roles.last()?.is_bare != true)
    and (roles.is_empty() or @window.follows_bare() == (roles.last()?.is_bare == true))
}

// The mark that a released word got, and whether its passage says that a sentence ends there.
spec data Place { added: Mark, ends_sentence: Bool }

spec fn places_of(words: [MarkedWord], ends_sentence: Bool) -> [Place] {
  range_list(0, words.size).map(at => Place {
    added: words[at].added,
    ends_sentence: ends_sentence and at == words.size - 1,
  })
}

spec fn places_in(passages: [Passage]) -> [Place] {
  passages.flat_map(passage => places_of(passage.words, passage.ends_sentence))
}

// Only a bare word gets a mark, and never before a lone mark. One that ends a sentence gets a
// period or a question mark. `roles` begins at the passages' first word.
internal spec fn marks_suit_roles(passages: [Passage], roles: [Role]) -> Bool {
  every at, place in places_in(passages) {
    roles.get(at) is some(role)
      and (place.added == :nothing or role.is_bare)
      and (place.added == :nothing or roles.get(at + 1)?.is_lone_mark != true)
      and if role.is_bare and place.ends_sentence { place.added is :period | :question }
  }
}

// A passage has a word, and no sentence ends before its last. If one ends there, it says so. If it
// says so and that word is bare, the word gets a period or a question mark.
spec fn is_well_formed(passage: Passage, trained: Model) -> Bool {
  last = passage.words.last() else return false
  (every at in 0..passage.words.size - 1 { goes_on(passage.words[at], trained) })
    and (passage.ends_sentence or goes_on(last, trained))
    and if trained.look_up(last.text) returns entry {
      if passage.ends_sentence and entry.form == :word(:bare) { last.added is :period | :question }
    }
}

// Whether neither the word's own punctuation nor its added mark ends a sentence.
spec fn goes_on(word: MarkedWord, trained: Model) -> Bool {
  word.added is :nothing | :comma
    and if trained.look_up(word.text) returns entry { not has_own_end(entry.form) }
}

// Whether a held token is right for a word that's read as `own` by itself.
spec fn stands_for(held: Token, own: Entry) -> Bool {
  match own.form {
    :word(ending) => held.id == own.id and held.kind == :word(ending)
    :lone_mark(ending) => held.id == own.id and held.kind == :lone_mark(ending)
    :opener => held.id == own.id and held.kind == :opener
    :filler => held.id == own.id and held.kind == :filler
    :closer => held.kind is :stand_in(_) | :idle_closer
    :straight_quote => held.kind is :stand_in(_) | :idle_closer | :opener
  }
}

spec fn has_own_end(form: Form) -> Bool {
  form is :word(:given(:period | :question) | :exclamation)
    or form is :lone_mark(:given(:period | :question) | :exclamation)
}

// The only mark that can follow a word, if its own spelling decides that.
spec fn own_mark(kind: Kind) -> Mark? {
  match kind {
    :word(:given(own)) | :lone_mark(:given(own)) => own
    :word(:unfinished) | :idle_closer | :opener | :filler => Mark.nothing
    else => none
  }
}

// Whether the search gives its gaps only marks that may follow these words.
spec fn suits(found: Search, held: [Held]) -> Bool {
  every at in 0..found.gap_count() {
    every mark: Mark {
      if found.allows(at, mark) { may_follow(held, at, mark) }
    }
  }
}

spec fn may_follow(held: [Held], at: Int, mark: Mark) -> Bool {
  if not (0 <= at < held.size) { return false }
  kind = held[at].token.kind
  if own_mark(kind) is some(own) { return mark == own }
  if at == held.size - 1 or kind is :word(:exclamation) | :lone_mark(:exclamation) {
    return mark.ends_sentence
  }

  mark == :nothing or not is_lone_mark(held[at + 1].token)
}

internal spec data Run { stream: Stream, passages: List<Passage> }

// What comes of pushing words one at a time. It's none if a push doesn't return.
internal spec fn one_by_one(stream: Stream, words: [Word]) -> Run? {
  last = words.last() else return Run { stream, passages: [] }
  before = try one_by_one(stream, words[..words.size - 1])
  (after, passages) = try pushed(before.stream, last)
  Run { stream: after, passages: before.passages + passages }
}

// A claim can't call a method that edits, so these three call one on a copy.
fn pushed(stream: Stream, word: Word) -> (Stream, List<Passage>)? {
  var after = copy stream
  passages = after.push(word)
  (after, passages)
}

fn ended(stream: Stream) -> (Stream, List<Passage>) {
  var after = copy stream
  passages = after.end_sentence()
  (after, passages)
}

fn with_word(stream: Stream, word: Word) -> (Stream, List<Passage>) {
  var after = copy stream
  passages = after.hold(word)
  (after, passages)
}
