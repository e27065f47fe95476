// Captions live speech. Settled text is printed for good, and the draft shows what's still waiting.
import punctuate { Model, Options, Stream, Word }

const sample: [u8] = embed "sample.txt"

// What a recognizer sends: a word, the words to put in place of its last few, or from a timer, the
// time since the last word.
type Event = heard(Word) | corrected(wrong: Size, right: List<Word>) | quiet(Duration)

fn events() -> List<Event> {
  all = punctuate.words_of("did you call the").map(word => Event.heard(word))
  all + [
    Event.quiet(1500ms),
    :heard(Word { text: "whole", pause_before: 1800ms }),
    :heard(Word { text: "tell" }),
    :corrected(wrong: 2, right: [Word { text: "hotel", pause_before: 1800ms }]),
    :quiet(1000ms),
    :quiet(1500ms),
    :heard(Word { text: "yes", pause_before: 2s }),
    :heard(Word { text: "they", pause_before: 200ms }),
  ]
}

fn main() {
  var model = Model.new()
  model.learn(sample.utf8_lossy())

  var stream = Stream.new(model, Options { silence_limit: 1500ms })
  for event in events() {
    released = match event {
      :heard(word) => stream.push(word)
      :corrected(wrong, right) => {
        if stream.take_back(wrong) < wrong { Console.print("too late to correct a caption") }
        stream.push_all(right)
      }
      :quiet(since_last_word) => stream.report_silence(since_last_word)
    }

    for passage in released { Console.print("caption: {passage.text()}") }
    Console.print("draft: {stream.draft().map(passage => passage.text()).join(" ")}")
  }

  for passage in stream.finish() { Console.print("caption: {passage.text()}") }
}
