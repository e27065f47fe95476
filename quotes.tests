// Quotes and brackets that are pushed as words of their own.
import random
import ./helpers {
  chars_in, demo_model, demo_sample, do_you_or_do_not, emptied, go_on, hasty, heard, learned,
  read_word, shown, small_talk_model, spoken, waiting_with, with_report,
}
import ./plain { runs_of }
import ./punctuate { Mark, Model, Options, Passage, Stream, Word, text, words_of }
import ./trials { Lookahead, Trial, draw_trial, straight_quotes, with_quotes }

// Closing ones.

test "nothing is piled on a mark that's spaced apart from its quote or bracket" {
  given = each("« good morning ! »", "she said \" thank you . \"", "( did you sleep well ) ?")
  expect text(small_talk_model(), given) == given
}

test "a mark goes after a closing quote or bracket that stands alone" {
  expect text(small_talk_model(), "« thank you » did you sleep ( well ) ”")
    == "« thank you ». did you sleep ( well ) ”?"
  expect heard(Model.new(), "at ( five p.m. ) 2000ms we left", other_pauses: 0s)
    == "at ( five p.m. ) | we left. |"
}

test "a closer gets its sentence's ending, however short the lookahead" {
  var stream = Stream.new(Model.new(), Options { lookahead: each(1, 2) })
  passages =
    stream.push_all(spoken("( we left ) 2000ms it rained", other_pauses: 0s)) + stream.finish()
  expect passages.size > 2
  expect shown(passages) == "( we left ). | it rained. |"
}

test "a closer gets the mark that the samples put after the word before it" {
  trained = learned(["We left. ".repeat(10)])
  expect heard(trained, "( we left ) tom ran") == "( we left ). | tom ran. |"
}

test "a closer stands in for a released word, unless that word got a mark" {
  (script, released, expected) = each(
    ("( we left it", "( we left", "). |"),
    ("( we left 300ms it", "( we left,", ") |"),
    ("( we left 1000ms it", "( we left. |", ") |"),
  )
  var stream = emptied(Model.new(), script, hasty, released)
  expect go_on(edit stream, ")") == expected
}

test "a closer after a word that ends its own sentence begins the next passage" {
  expect heard(Model.new(), "« bonjour ! » 2000ms il pleut") == "« bonjour ! | » il pleut. |"
}

// Opening ones.

test "every opening quote or bracket on its own is an opener, unless it's closed again" {
  for c in chars_in("Ps") + chars_in("Pi") {
    expect ["{c}", "{c}{c}", "\"{c}", " {c}\u{200f}"].all(word => read_word(word).form == :opener)
    expect read_word("{c})").form == :closer
  }
}

test "an opening quote or bracket on its own doesn't spoil the sentence that it opens" {
  question = each(
    "“ where did you leave the car ”",
    "( did you sleep well )",
    `" did you sleep well "`,
    "“ ( did you sleep well ) ”",
  )
  expect heard(demo_model(), question) == "{question}? |"
}

test "nor does it spoil a later sentence" {
  expect heard(demo_model(), "we are ready 2000ms “ did you sleep well ”")
    == "we are ready. | “ did you sleep well ”? |"
}

test "a quote that isn't known to open is its sentence's first word" {
  expect heard(demo_model(), "“ where did you leave the car") == "“ where did you leave the car? |"
  expect heard(demo_model(), "' where did you leave the car")
    == "' where. | did you leave the car? |"
}

test "a closer that comes too late is its sentence's first word" {
  expect heard(demo_model(), "we left. “ did you sleep well ”")
    == "we left. | “ did you sleep well ”? |"
  expect heard(demo_model(), `" we left. " “ did you sleep well ”`)
    == `" we left. | " “ did you sleep well ”. |`
}

test "the demo's sentences come out in spaced quotes as well as README.md says" {
  var quoted = List<Text>(), sentence = "“"
  for word in demo_sample.utf8_lossy().lower_ascii().words() {
    bare = word.trim_chars(ascii_set(".?"))
    sentence.add(" {bare}")
    if bare != word {
      quoted.push(replace(edit sentence, "“") + " ”" + word.last_bytes(1))
    }
  }

  spoken = quoted.map(each => each.replace(",", "").replace(".", "").replace("?", ""))
  expect quoted.size == 33
  expect spoken.map(each => heard(demo_model(), each)) == quoted.map(each => "{each} |")

  together = heard(demo_model(), spoken.join(" ")).split('|').map(each => each.trim())
  expect quoted.count(each => together.has(each)) == 31
}

test "a quote that opens a sentence stays out of its opening when words are taken back" {
  var stream = Stream.new(do_you_or_do_not(), Options { lookahead: each(1, 2, 64) })

  var passages = stream.push_all(words_of("“ ( oops"))
  expect stream.take_back(1) == 1
  passages.append(stream.push_all(words_of("do not")))
  expect stream.take_back(1) == 1
  passages.append(stream.push_all(words_of("you see it")) + stream.finish())
  expect shown(passages) == "“ ( do you see it? |"
}

test "the pause of an opening quote triggers the silence limit" {
  var stream = waiting_with(Model.new(), "we left")
  expect shown(stream.push_all(spoken("1500ms " + each("“", `"`)))) == "we left. |"
}

test "no number of opening quotes and brackets before a sentence changes its marks" (
  seed: Int,
  lookahead: Lookahead,
) {
  trial = draw_trial(seed, lookahead)
  var rng = random.new(seed), stream = Stream.new(trial.model, trial.options)
  for run in runs_of(trial) {
    var opening = List.filled_by(rng.below([4, 40][rng.below(2)]), _ => Word {
      text: ["“", "«", "‘", "„", "(", "[", "「", "“(", " “\u{200f}"][rng.below(9)],
    })

    if run.is_empty() { continue }
    if rng.below(3) == 0 {
      opening.insert(rng.below(opening.size + 1), Word { text: `"` })
    }

    expect shown(stream.push_all(opening + run) + stream.finish())
      == opening.map(word => "{word.text} ").join("")
        + shown((Trial { ..trial, words: run }).passages())
  }
}

// Straight ones.

test "a straight quote on its own closes a quotation that's open" {
  expect heard(Model.new(), `she said " thank you " 2500ms we left`, other_pauses: 0s)
    == `she said " thank you ". | we left. |`
  expect heard(Model.new(), `she said "thank you "`, other_pauses: 0s) == `she said "thank you ". |`
  expect heard(Model.new(), `she said " we left 2000ms " ?`, other_pauses: 0s)
    == `she said " we left " ? |`
}

test "straight quotes are paired across sentences" {
  expect heard(Model.new(), `" we left. it rained " 2000ms so`, other_pauses: 0s)
    == `" we left. | it rained ". | so. |`
}

test "`finish` forgets an open quotation, even with no word waiting" {
  var stream = Stream.new(Model.new())
  _ = stream.push_all(spoken(each(`" we left`, `" we left.`), other_pauses: 0s)) + stream.finish()
  expect shown(
    stream.push_all(spoken(`we left 2000ms " thank you "`, other_pauses: 0s)) + stream.finish()
  ) == `we left. | " thank you ". |`
}

test "other straight quotes on their own take no mark, and close nothing" {
  quote = each("'", "\"\"", "\u{ff02}")
  expect heard(
    Model.new(),
    "\"so {quote} we left 2000ms {quote} 2000ms it rained",
    other_pauses: 0s,
  ) == "\"so {quote} we left. | {quote} it rained. |"
}

test "a quotation stays open across a silence" {
  expect with_report(`" we left`, 1500ms, `it rained "`) == `" we left. | it rained ". |`
}

test "a straight quote that's taken back no longer counts in the pairing" {
  (script, count) = each((`she said " we`, 2), (`she said "we`, 1), (`she said "we" " so"`, 3))
  var stream = waiting_with(Model.new(), script, Options {})
  expect stream.take_back(count) == count
  expect go_on(edit stream, `" we left "`) == `she said " we left ". |`
}

// What a push or a `finish` released, without the words themselves.
fn marks_of(passages: [Passage]) -> List<(List<Mark>, Bool)> {
  passages.map(passage => (passage.words.map(word => word.added), passage.ends_sentence))
}

test "a straight quote on its own behaves as the curly one that pairing gives" (
  seed: Int,
  lookahead: Lookahead,
) {
  trial = draw_trial(seed, lookahead)
  var rng = random.new(seed), since_finish = ""
  var straight = Stream.new(trial.model, trial.options)
  var curly = Stream.new(trial.model, trial.options)
  for word in trial.words {
    written = match rng.below(5) {
      0 => straight_quotes[rng.below(straight_quotes.size)]
      1 => with_quotes[rng.below(with_quotes.size)]
      else => word.text
    }

    paired: Text = if since_finish.count(`"`) % 2 == 1 { "”" } else { "“" }
    curled = Word { ..word, text: if straight_quotes.has(written) { paired } else { written } }
    expect marks_of(straight.push(Word { ..word, text: written })) == marks_of(curly.push(curled))
    since_finish.add(written)
    if rng.below(8) == 0 {
      expect marks_of(straight.report_silence(1s)) == marks_of(curly.report_silence(1s))
    }

    if rng.below(15) == 0 {
      expect marks_of(straight.finish()) == marks_of(curly.finish())
      since_finish = ""
    }
  }

  expect marks_of(straight.finish()) == marks_of(curly.finish())
}
