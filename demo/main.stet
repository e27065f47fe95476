// Punctuates what a speech recognizer heard, and shows when each sentence is released.
import punctuate { Model, Stream, Word }

const sample: [u8] = embed "sample.txt"

// A number is a silence in milliseconds. The speaker hesitates once, before "hotel".
const recording = """
  did you call the 280 hotel 900 yes 200 they have a room 260 but it is cold 1100
  where is the boat 850 it is behind the market 1300 we should leave now 240 because the sea is calm
  """

fn recognized_words() -> List<Word> {
  var words = List<Word>(), silence = 0s
  for part in recording.words() {
    if part.to_int() is some(ms) {
      silence = Duration.from_ms(ms)
    } else {
      words.push(Word { text: part, pause_before: silence })
      silence = 0s
    }
  }

  words
}

fn main() {
  var model = Model.new()
  model.learn(sample.utf8_lossy())

  var stream = Stream.new(model)
  for at, word in recognized_words() {
    for passage in stream.push(word) { Console.print("after word {at + 1}: {passage.text()}") }
  }

  for passage in stream.finish() { Console.print("at the end: {passage.text()}") }
}
