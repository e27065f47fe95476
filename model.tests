import ./helpers { learned }

// Scores the gap in the middle of four words.
fn Model.scores_in(self, words: Str) -> Scores {
  [previous, word, next, second_next] =
    words.words().map(each => @look_up(each).id) else panic("four words")
  @nearby_scores(Nearby { previous, word, next, second_next })
}

fn Model.mark_in(self, words: Str) -> Mark {
  scores = @scores_in(words)
  Mark.all.max_by(mark => scores.of(mark)) else panic("there are marks")
}

test "with no samples, a gap is left empty" {
  expect learned(["", " ", ", ?"]).mark_in("a b c d") == :nothing
}

test "the word on either side of a gap is evidence" {
  model = learned([
    "We tried it, but it broke. It was late, but we ran. We saw it, but it hid. ".repeat(3),
  ])
  expect model.mark_in("x x but x") == :comma
  expect model.mark_in("x broke x x") == :period
  expect model.mark_in("x but x x") == :nothing
}

test "the second word on either side tells uses of the nearest apart" {
  model = learned(["I thank you. So you know that, as if we do it as well then. ".repeat(5)])
  expect model.mark_in("thank you x x") == :period and model.mark_in("so you x x") == :nothing
  expect model.mark_in("x x as if") == :comma and model.mark_in("x x as well") == :nothing
}

test "samples of one sentence each teach which words follow an ending" {
  model = learned(["We ran home.", "We sat down.", "We ate it.", "We got up."])
  expect model.mark_in("x x we x") == :period
}

test "a mark that's spaced out counts for the word before it" {
  spaced = learned(["Well , is it ? It is ... fine . - Yes ."])
  expect spaced.counts.tallies == learned(["Well, is it? It is... fine. Yes."]).counts.tallies
}

test "a quote or bracket that's spaced out teaches what an attached one does" {
  (open, close) = each(("«", "»"), ("“", "”"), ("(", ")"), ("\"", "\""))
  sample = each("So, < we go. > It is.", "< Is it > ? No.", "< Is it >? No.", "< < No ! > > So.")
  spaced = sample.replace("<", open).replace(">", close)
  attached = sample.replace("< ", open).replace(" >", close)
  expect learned([spaced]).counts.tallies == learned([attached]).counts.tallies
}

test "an ellipsis on its own doesn't undo the comma before it" {
  expect learned(["Well, ... yes."]).counts.tallies == learned(["Well, yes."]).counts.tallies
}

test "an exclamation mark teaches what a period does" {
  expect learned(["Did it! It did !"]).counts.tallies == learned(["Did it. It did."]).counts.tallies
}

test "a sample is split at any kind of space" {
  expect learned(["Yes,\u{a0}we\u{3000}do."]).counts.tallies
    == learned(["Yes, we do."]).counts.tallies
}

test "an abbreviation doesn't teach an ending" {
  expect learned(["Ask Dr. Lee now. ".repeat(5)]).mark_in("ask dr lee now") == :nothing

  german = learned(["Frag Hr. Lee jetzt. ".repeat(5)], abbreviations: ["Hr."])
  expect german.mark_in("frag hr lee jetzt") == :nothing
}

test "nothing is learned about the gap where a sample stops short" {
  model = learned(["It ends here"])
  expect model.scores_in("ends here x x") == model.scores_in("x x x x")
}

test "a copy doesn't see what's learned later" {
  var model = Model.new()
  before = model
  model.learn("Stop. Stop. Stop.")
  expect before.mark_in("stop stop stop stop") == :nothing
  expect model.mark_in("stop stop stop stop") == :period
}

fn Model.start_of(self, first: Str, second: Str) -> StartScores {
  @start_scores(@look_up(first).id, @look_up(second).id)
}

test "an opening says whether a question is coming" {
  model = learned(["Did it work? Do you see it? Do it now. It works. ".repeat(3)])
  expect model.start_of("did", "x").question > 0 > model.start_of("did", "x").period
  expect model.start_of("it", "x").period > 0 > model.start_of("it", "x").question
  expect model.start_of("do", "you").question > 0 > model.start_of("do", "it").question
  expect model.start_of("x", "x").question == 0
}

test "an opening says where an early comma goes" {
  model =
    learned(["Well, it went well today. For example, we won it. It is all for us. ".repeat(5)])
  expect model.start_of("well", "x").early.map(scores => scores.comma > 0) == [true, false, false]
  expect model.start_of("for", "x").early.map(scores => scores.comma > 0) == [false, true, false]
}

test "an ending scores best at the lengths that the samples have" {
  lengths = learned(["One two three four. ".repeat(30)]).length_scores()
  expect lengths[3] > 0 and lengths[..3].all(score => score < 0)
  expect learned([]).length_scores().all(score => score == 0)
}

fn Model.has_leading(self, word: Str) -> Bool { @leads_on(@look_up(word).id) }

test "a word leads on once it's been seen 20 times" {
  expect not learned(["We saw the sea. ".repeat(19)]).has_leading("the")
  model = learned(["We saw the sea. ".repeat(19), "“THE end.”"])
  expect model.has_leading("The") and not model.has_leading("sea") and not model.has_leading("x")
}

test "a word leads on only if fewer than one in fifty has a mark of any kind" {
  marked = "We saw the{each(",", ".", "?", ";", " —", ".[1]")} sea."
  expect not learned(["We saw the sea. ".repeat(49), marked]).has_leading("the")
  expect learned(["We saw the sea. ".repeat(50), marked]).has_leading("the")
}

test "the word where a sample stops short doesn't count toward leading on" {
  expect not learned(["We saw the sea. ".repeat(19), "We saw the"]).has_leading("the")
}
