// Examples of captioning live speech: hesitations, silences, drafts and corrections.
import ./helpers {
  demo_model, do_you_or_do_not, emptied, go_on, hasty, heard, learned, live, shown, spoken,
  waiting_with, with_report,
}
import ./punctuate { Model, Options, Stream, Word }

test "a long pause after a word that leads on is a hesitation" {
  expect heard(demo_model(), "did you call the 1500ms hotel") == "did you call the hotel? |"
}

test "a hesitation counts against a mark as a pause of zero does, unless it wasn't measured" {
  // "so" leads on, but the words after it just outweigh that.
  trained = learned(["It is so big. ".repeat(20) + "Go. Then we left. ".repeat(5)])
  expect heard(trained, "say so then we left") == "say so. | then we left. |"
  expect heard(trained, "say so {each(0, 300, 5000)}ms then we left") == "say so then we left. |"
}

test "even a short hesitation is scored as a pause of exactly zero" {
  // These words call for an ending so strongly that 50 ms wouldn't count enough against it.
  trained = learned(["It is so big. ".repeat(20) + "Go. Then we left. ".repeat(12)])
  expect heard(trained, "say so then we left") == "say so. | then we left. |"
  expect heard(trained, "say so {each(50, 5000)}ms then we left") == "say so then we left. |"
}

test "a pause after an abbreviation, or a closer on its own, is never a hesitation" {
  trained = learned(["We saw the sea. Ask Dr. Lee. ".repeat(20)])
  expect heard(trained, "ask dr 5000ms lee") == "ask dr lee. |"
  expect heard(trained, "ask Dr. 5000ms lee") == "ask Dr. | lee. |"
  expect heard(trained, "( we saw the) 5000ms sea") == "( we saw the) sea. |"
  expect heard(trained, "( we saw the ) 5000ms sea") == "( we saw the ). | sea. |"
  expect heard(trained, `" we saw the " 5000ms sea`) == `" we saw the ". | sea. |`
}

test "a silence ends the sentence when it reaches the limit, and reports aren't added up" {
  var stream = waiting_with(Model.new(), "we left")
  expect stream.report_silence(1000ms).is_empty() and stream.report_silence(1499ms).is_empty()
  expect shown(stream.report_silence(1500ms)) == "we left. |" and stream.waiting() == 0
  expect stream.report_silence(4000ms).is_empty()
}

test "with no limit, a silence releases nothing" {
  var stream = waiting_with(Model.new(), "we left", Options {})
  expect stream.report_silence(each(60_000ms, Duration.from_ms(Int.max_value()))).is_empty()
}

test "the shortest limit isn't reached by no silence, or by less" {
  var stream = waiting_with(Model.new(), "we left", Options { silence_limit: 1us })
  expect stream.report_silence(each(0s, -1h, Duration.from_ms(Int.min_value()))).is_empty()
  expect shown(stream.report_silence(1us)) == "we left. |"
}

test "a silence releases the rest of a sentence that came in parts" {
  var stream = waiting_with(Model.new(), "we", Options { ..live, lookahead: 1 })
  expect shown(stream.push(Word { text: "left" })) == "we"
  expect shown(stream.report_silence(1500ms)) == "left. |"
}

test "a hesitation ends nothing, however long it is" {
  var stream = waiting_with(demo_model(), "did you call the")
  expect stream.report_silence(3000ms).is_empty()
  expect stream.push_all(spoken("3000ms hotel")).is_empty()
  expect shown(stream.report_silence(1500ms)) == "did you call the hotel? |"
}

test "a silence ends nothing after a comma, or a word that takes no mark" {
  script = each("we left,", "we wh-", "she said “", `she said "`, "we left —", "( we left, )", ")")
  var stream = waiting_with(Model.new(), script)
  expect stream.report_silence(1500ms).is_empty()
}

test "a silence ends the sentence after an abbreviation, an ellipsis or a closer" {
  (script, expected) = each(
    ("ask Dr.", "ask Dr. |"),
    ("we left…", "we left… |"),
    ("we left ...", "we left ... |"),
    ("( ask Dr. )", "( ask Dr. ) |"),
    ("( we left )", "( we left ). |"),
    ("( we saw the )", "( we saw the ). |"),
  )
  trained = each(Model.new(), learned(["We saw the sea with Dr. Lee. ".repeat(20)]))
  var stream = waiting_with(trained, script)
  expect shown(stream.report_silence(1500ms)) == expected
}

test "a mark or closer on its own is too late once a silence has ended the sentence" {
  expect with_report("we left", 2000ms, "2000ms ?") == "we left. | ? |"
  expect with_report("( we left", 2000ms, "2000ms )") == "( we left. | ) |"
}

test "a report that ends nothing isn't taken for the next word's pause" {
  expect with_report("we left", 1499ms, "it rained") == "we left it rained. |"
}

test "a pushed pause that reaches the limit ends the sentence at once" {
  var stream = waiting_with(Model.new(), "we left")
  expect shown(stream.push_all(spoken("1500ms it"))) == "we left. |" and stream.waiting() == 1
}

test "a pushed pause ends a sentence just when it reaches the limit" {
  options = Options { silence_limit: 200ms }
  expect heard(Model.new(), "we left 200ms it rained", options) == "we left. | it rained. |"
  expect heard(Model.new(), "we left 199ms it rained", options) == "we left it rained. |"
}

test "one push can end a sentence by its pause, and another by its own mark" {
  var stream = waiting_with(Model.new(), "we left")
  expect shown(stream.push_all(spoken("1500ms why?"))) == "we left. | why? |"
}

test "a pushed pause ends the sentence unless the samples show that its word leads on" {
  (times, last, expected) = each(
    (19, "", "we saw the. | sea. |"),
    (20, "", "we saw the sea. |"),
    (49, "We saw the, sea.", "we saw the. | sea. |"),
    (50, "We saw the, sea.", "we saw the sea. |"),
  )
  trained = learned(["We saw the sea. ".repeat(times) + last])
  expect heard(trained, "we saw the 5000ms sea", live) == expected
}

test "the pause of a mark or closer on its own never triggers the limit" {
  expect heard(Model.new(), "we left 2000ms ?", live) == "we left ? |"
  expect heard(Model.new(), "( we left 2000ms )", live) == "( we left ). |"
  expect heard(Model.new(), `" we left 2000ms "`, live) == `" we left ". |`
}

fn draft_after(trained: Model, script: Str) -> Text {
  shown(waiting_with(trained, script, Options {}).draft())
}

test "with no word waiting, the draft is empty" {
  var stream = Stream.new(Model.new(), live)
  expect stream.draft().is_empty()
  _ = stream.push_all(spoken("we left")) + stream.report_silence(1500ms)
  expect stream.draft().is_empty()
}

test "a draft marks the gaps between the waiting words, and not the one after them" {
  expect draft_after(Model.new(), "we") == "we"
  expect draft_after(Model.new(), "we left") == "we left"
  expect draft_after(Model.new(), "we left 300ms it") == "we left, it"
  expect draft_after(Model.new(), "we left 2000ms it") == "we left. | it"
  expect draft_after(demo_model(), "did you sleep well") == "did you sleep well"
  expect draft_after(demo_model(), "did you sleep well yes") == "did you sleep well? | yes"
}

test "a draft keeps to the punctuation that's there" {
  expect draft_after(Model.new(), "we left 2000ms ,") == "we left ,"
  expect draft_after(Model.new(), "( we left 2000ms )") == "( we left )"
  expect draft_after(Model.new(), "( we left ) 2000ms it") == "( we left ). | it"
  expect draft_after(Model.new(), "ask Dr.") == "ask Dr."
  expect draft_after(Model.new(), "ask Dr. 2000ms it") == "ask Dr. | it"
}

test "a word that's taken back is no longer waiting, and a count of zero changes nothing" {
  var stream = waiting_with(Model.new(), "we left it", Options {})
  expect stream.take_back(0) == 0 and stream.waiting() == 3
  expect stream.take_back(1) == 1 and stream.waiting() == 2
  expect shown(stream.draft()) == "we left"
  expect shown(stream.finish()) == "we left. |"
}

test "the right word can be pushed in place of the wrong ones" {
  var stream = waiting_with(demo_model(), "did you call the whole tell", Options {})
  expect stream.take_back(2) == 2 and shown(stream.draft()) == "did you call the"
  expect go_on(edit stream, "hotel") == "did you call the hotel? |"
}

test "a word's pause is taken back with it" {
  var stream = waiting_with(Model.new(), "we left 2000ms it", Options {})
  expect shown(stream.draft()) == "we left. | it"
  expect stream.take_back(1) == 1 and shown(stream.draft()) == "we left"
  expect go_on(edit stream, "300ms and ran") == "we left, and ran. |"
}

test "a mark goes with the words that called for it, whether they go at once or one at a time" {
  var stream = waiting_with(Model.new(), "we left 300ms it rained all day", Options {})
  expect shown(stream.draft()) == "we left, it rained all day"
  count = each(4, 1)
  for _ in 0..4 / count { expect stream.take_back(count) == count }
  expect go_on(edit stream, "early") == "we left early. |"
}

test "a mark or closer on its own is taken back as a word" {
  (script, rest, expected) = each(
    ("we left ,", "2000ms it rained", "we left. | it rained. |"),
    ("( we left )", "", "( we left. |"),
  )
  var stream = waiting_with(Model.new(), script, Options {})
  expect stream.take_back(1) == 1 and go_on(edit stream, rest) == expected
}

test "a blank word is taken back as a word" {
  var stream = waiting_with(Model.new(), "we left", Options {})
  expect stream.push(Word { text: "" }).is_empty()
  expect stream.take_back(1) == 1 and shown(stream.finish()) == "we left. |"
}

test "a silence is judged by the word that's last once others are taken back" {
  var stream = waiting_with(demo_model(), "did you call the hotel")
  expect stream.take_back(1) == 1 and stream.report_silence(3000ms).is_empty()
  expect stream.take_back(1) == 1 and shown(stream.report_silence(1500ms)) == "did you call? |"
}

test "a count that's too large takes back as many words as can be" {
  var stream = Stream.new(Model.new())
  expect stream.take_back(3) == 0
  expect stream.push_all(spoken("we left")).is_empty()
  expect stream.take_back(each(5, Int.max_value())) == 2
  expect stream.draft().is_empty() and stream.waiting() == 0 and stream.finish().is_empty()
}

test "words that were released can't be taken back, and their marks stand" {
  (script, options) = each(
    ("we left. it rained", Options {}),
    ("we left 2000ms it rained", Options {}),
    ("we left 2000ms it rained", live),
  )
  var stream = Stream.new(Model.new(), options)
  expect shown(stream.push_all(spoken(script))) == "we left. |"
  expect stream.take_back(3) == 2 and stream.take_back(1) == 0
  expect go_on(edit stream, "early") == "early. |"
}

test "a sentence's opening is scored by the words that replace those taken back" {
  trained = do_you_or_do_not()
  var stream = waiting_with(trained, "do not see", Options {})
  expect stream.take_back(2) == 2 and go_on(edit stream, "you see it") == "do you see it? |"
}

test "a sentence goes on from its released words when the rest are taken back" {
  trained = do_you_or_do_not()
  var stream = emptied(trained, "do you not", hasty, released: "do you")
  expect go_on(edit stream, "see it") == "see it? |"
}

test "an opening takes a new second word even if its first has been released" {
  trained = do_you_or_do_not()
  (script, lookahead) = each(("do not", 1), ("do not see", 2))
  var stream = emptied(trained, script, Options { lookahead }, released: "do")
  expect go_on(edit stream, "you see it") == "you see it? |"
}

test "a mark on its own is too late once the word before it has been released" {
  var stream = emptied(Model.new(), "we left 2000ms it rained", Options {}, released: "we left. |")
  expect go_on(edit stream, "?") == "? |"
}

test "a silence is judged by a released word if none is waiting" {
  trained = learned(["Did you see the sea? We saw the sea. ".repeat(20)])
  (script, released, expected) = each(
    ("did you swim it", "did you swim", "sea. |"),
    ("did you see the sky", "did you see the", "sea? |"),
  )
  var stream = emptied(trained, script, hasty, released)
  expect stream.report_silence(1500ms).is_empty() and go_on(edit stream, "sea") == expected
}

test "`finish` forgets a sentence whose waiting words were all taken back" {
  trained = do_you_or_do_not()
  var stream = emptied(trained, "do you not", hasty, released: "do you")
  expect stream.finish().is_empty() and go_on(edit stream, "do not see it") == "do not see it. |"
}
