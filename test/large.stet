// Runs a million words through the package, as a program that imports it would.
import punctuate { Model, Options, Stream, Word }

const sample: [u8] = embed "../demo/sample.txt"

fn main() {
  var model = Model.new()
  model.learn(sample.utf8_lossy())

  actual = punctuate.text(model, "did you pack the key yes it is in the blue bag ".repeat(84_000))
  expected = "did you pack the key? yes, it is in the blue bag. ".repeat(84_000)
  if actual != expected.trim_end() { panic("a long text was punctuated wrongly") }

  // Nothing here suggests an ending, so the lookahead has to push every word out.
  var stream = Stream.new(model, Options { lookahead: 200 }), released = 0
  for pushed in 1..=1_000_000 {
    for passage in stream.push(Word { text: "unheard" }) {
      if passage.ends_sentence { panic("an endless sentence was cut off") }
      released += passage.words.size
    }

    if pushed - released > 200 { panic("a word waited too long") }
  }

  if released + stream.finish().sum(passage => passage.words.size) != 1_000_000 {
    panic("words were lost")
  }

  caption_live(model)
  correct_each_word(model)
  read_long_words()

  quotes = "“ ( ".repeat(500_000)
  if punctuate.text(model, "good morning {quotes}did you sleep")
      != "good morning. {quotes}did you sleep?" {
    panic("opening quotes spoiled a sentence")
  }
}

// If each join were tried against all the rest of its word, this would take hours.
fn read_long_words() {
  for part in ["a-", "a.-", "5a.", "dr/"] {
    word = part.repeat(1_000_000) + "cat."
    var stream = Stream.new(Model.new())
    if stream.push(Word { text: word }).size != 1 { panic("a long word didn't end its sentence") }
  }
}

// Asks for a draft and reports a silence after every word. If either one's cost grew with the words
// already released, this would take hours.
fn caption_live(model: Model) {
  words = punctuate.words_of("did you call the hotel")
  var stream = Stream.new(model, Options { silence_limit: 1500ms }), released = 0
  for _ in 0..200_000 {
    for word in words {
      if not stream.push(word).is_empty() { panic("a sentence was released too soon") }
      if stream.draft().sum(passage => passage.words.size) != stream.waiting() {
        panic("a draft hasn't the waiting words")
      }

      for passage in stream.report_silence(if word.text is "the" | "hotel" { 2s } else { 1s }) {
        if passage.text() != "did you call the hotel?" { panic("a caption is wrong") }
        released += 1
      }
    }
  }

  if released != 200_000 { panic("captions were lost") }
}

// Mishears every word of one endless sentence, so the stream never starts afresh. If the cost of a
// correction grew with the words already released, this would take hours.
fn correct_each_word(model: Model) {
  var stream = Stream.new(model, Options { lookahead: 8 }), released = List<Text>()
  for _ in 0..500_000 {
    var passages = stream.push(Word { text: "misheard" })
    if stream.take_back(1) != 1 { panic("a waiting word wasn't taken back") }
    passages.append(stream.push(Word { text: "unheard" }))
    released.append(passages.flat_map(passage => passage.words.map(word => word.text)))
  }

  if released.any(text => text != "unheard") { panic("a word that was taken back came out") }
  if released.size + stream.waiting() != 500_000 { panic("corrected words were lost") }
}
