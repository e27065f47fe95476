# punctuate
A Stet package that adds commas, periods and question marks to bare words, such as a speech recognizer's. It learns from punctuated samples that you supply, weighs any pauses that you measured, and releases each sentence as soon as its ending is settled.

Add it to a program with `stet add PATH/TO/THIS/FOLDER local/punctuate`, and then:

```stet
import local/punctuate { Model, Stream, Word }

fn main() {
  var model = Model.new()
  model.learn("Did you sleep well? Yes, I slept well. Did you eat? No, I was late.")

  // All at once. This prints "did you eat? yes, i was late."
  Console.print(punctuate.text(model, "did you eat yes i was late"))

  // Or as the words arrive. This prints "did you sleep?" and then "no, i read."
  var stream = Stream.new(model)
  heard = [
    Word { text: "did" }, Word { text: "you" }, Word { text: "sleep" },
    Word { text: "no", pause_before: 900ms }, Word { text: "i" }, Word { text: "read" },
  ]
  for word in heard {
    for passage in stream.push(word) { Console.print(passage.text()) }
  }
  for passage in stream.finish() { Console.print(passage.text()) }
}
```

demo/main.stet shows when each sentence of some speech is released. demo/filter.stet learns from a file and punctuates standard input: build it with `stet build demo/filter.stet -o tmp/filter`, and try `echo did you pack the key yes it is in the blue bag | tmp/filter demo/sample.txt`.

| Call | What it does |
|-|-|
| `Model.new(abbreviations)` | Makes an empty model. The list is optional, and is `english_abbreviations` by default. |
| `model.learn(sample)` | Learns from a sentence or a whole book. Call it as often as you like. |
| `Stream.new(model, options)` | Starts a stream. Many streams can share one model, without copying its counts. |
| `stream.push(word)`, `push_all(words)` | Takes words, and returns the passages that they release. `words_of(text)` splits a text into words. |
| `stream.finish()` | Ends the sentence and releases the rest. Call it at the end, or when the speaker falls silent. The stream can then be used again. |
| `stream.waiting()` | Counts the words that haven't been released. |
| `passage.text()` | Joins a passage's words and marks. `passage.words` has them one by one. |

A passage is a whole sentence, unless the sentence outlasts the lookahead. Then it comes in parts, and only the last has `ends_sentence`.

| Option | Default | Meaning |
|-|-|-|
| `lookahead` | 64 | A word is released, at the latest, when this many more have been pushed. The least is 1. |
| `sentence_pause` | 700ms | How long the speaker usually pauses between sentences. About a third of it suggests a comma. |

## How it chooses
Each gap is scored by the two words on either side, the pause, and its sentence's first two words and length so far. The marks are the sequence with the best total. An ending is settled when no later words could make a rival sequence win. After a long pause that usually takes two more words, and with no pauses about sixteen. If a word comes due first, it gets its mark from the best sequence so far.

Counts only go so far, so use plenty of samples that resemble your input. With no pauses, and 40,000 to 150,000 words of samples from a book or from manuals, it found about half of the sentence endings in unseen text of the same kind, and about two thirds of those that it chose were right. It found 30 to 60% of the commas, and about half of its commas were right. With 15,000 words of Newton's long sentences it does worse, as quality.tests measures: it finds 31% of the endings, 22% of the question marks and 55% of the commas, and is right in 47%, 25% and 53% of those that it adds. The weights for pauses were set by hand, and haven't been tried on recorded speech.

It punctuates about a million words a second, and learns a few million. A stream's memory, and its work for each word, grow with the number of words that are waiting, and not with the length of the input.

## What's proved
These hold for every call that returns:
- The passages have exactly the words that were pushed, unchanged, once each and in order. A word that has been released is never released again, so it can't be revised.
- No word waits for more later words than the lookahead, and none waits after `finish`.
- Cutting a batch in two changes neither the passages nor the state of the stream.
- No mark is added to a word that was found to end in punctuation. Finding that punctuation is only tested.

These are only tested:
- The marks are the best sequence within the lookahead, and releasing early doesn't change them. They're compared with trying every sequence, and with a plain version that always waits.
- Part of a sentence is released only when its first word can wait no longer.
- Learning, the scores, and joining words into text.
- That no call panics or runs forever. Some indexes and sums are checked at run time.
