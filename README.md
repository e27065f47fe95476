# punctuate
This Stet package adds commas, periods and question marks to words that have none, such as those from a speech recognizer or an old record. It learns from punctuated samples that you supply, weighs any pauses that you measured, and releases each sentence as soon as its ending is settled. It never changes a word, so it capitalizes nothing, and it keeps the punctuation that's already there.

## Getting started
To try it, run these commands in this folder. They build a filter that learns from a file and punctuates standard input.

```sh
stet build demo/filter.stet -o tmp/filter
echo did you pack the key yes it is in the blue bag | tmp/filter demo/sample.txt
```
```text
did you pack the key?
yes, it is in the blue bag.
```

To use it in your own program, run `stet add PATH/TO/THIS/FOLDER local/punctuate` in that program's folder, and then import it.

```stet
import local/punctuate { Model, Stream, Word }

fn main() {
  var model = Model.new()
  model.learn("Did you sleep well? Yes, I slept well. Did you eat? No, I was late.")

  // All at once. This prints "did you eat? yes, i was late."
  Console.print(punctuate.text(model, "did you eat yes i was late"))

  // Or as the words arrive. This prints "did you sleep?" and then "no, i read."
  var stream = Stream.new(model)
  heard = [
    Word { text: "did" }, Word { text: "you" }, Word { text: "sleep" },
    Word { text: "no", pause_before: 900ms }, Word { text: "i" }, Word { text: "read" },
  ]
  for word in heard {
    for passage in stream.push(word) { Console.print(passage.text()) }
  }
  for passage in stream.finish() { Console.print(passage.text()) }
}
```

A model with no samples works too, and goes by the pauses alone. `stet run demo/main.stet` shows when each sentence of some speech is released.

## Calls and options
| Call | What it does |
|-|-|
| `Model.new(abbreviations)` | Makes an empty model. The list is optional, and is `english_abbreviations` by default. |
| `model.learn(sample)` | Learns from a sentence or a whole book. Call it as often as you like. |
| `text(model, bare, options)` | Punctuates a text that's all at hand, and returns it with a space between words. |
| `Stream.new(model, options)` | Starts a stream, which keeps the model as it is now. Many streams can share one model, without copying its counts. |
| `stream.push(word)`, `push_all(words)` | Takes words, and returns the passages that they release. `words_of(text)` splits a text into words. |
| `stream.take_back(count)` | Takes back the last `count` words, or all that are waiting if those are fewer, and returns how many. It releases nothing. |
| `stream.report_silence(duration)` | Takes the time since the last word, and returns the passages that this releases. Call it as often as you like, since reports aren't added up. |
| `stream.draft()` | Returns the waiting words as passages, with the marks that look best so far. It changes nothing. |
| `stream.finish()` | Ends the sentence and releases the rest. Call it at the end. The stream can then be used again. |
| `stream.waiting()` | Counts the words that haven't been released or taken back. |
| `passage.text()` | Joins a passage's words and marks. `passage.words` has them one by one. |

A passage is a whole sentence, unless its first word comes due before its ending is settled. Then it comes in parts, no period is forced, and only the last part has `ends_sentence`. That can happen to a sentence that's much shorter than the lookahead, so go by `ends_sentence`.

| Option | Default | Meaning |
|-|-|-|
| `lookahead` | 64 | A word is released, at the latest, when this many more have been pushed. The least is 1. |
| `sentence_pause` | 700ms | How long the speaker usually pauses between sentences. About a third of it suggests a comma. |
| `silence_limit` | none | A silence this long ends the sentence. It can be any length of time above zero. |

The lookahead counts words, and not time, since the package has no clock. To go by time too, set a silence limit and report silences.

## Live captions
Push each word as it's heard, take back those that the recognizer changes its mind about, report the silence from a timer, and show the draft after the text that has been released. This loop is from demo/captions.stet, where `events()` stands for your recognizer and timer.

```stet
type Event = heard(Word) | corrected(wrong: Size, right: List<Word>) | quiet(Duration)
```
```stet
var stream = Stream.new(model, Options { silence_limit: 1500ms })
for event in events() {
  released = match event {
    :heard(word) => stream.push(word)
    :corrected(wrong, right) => {
      if stream.take_back(wrong) < wrong { Console.print("too late to correct a caption") }
      stream.push_all(right)
    }
    :quiet(since_last_word) => stream.report_silence(since_last_word)
  }

  for passage in released { Console.print("caption: {passage.text()}") }
  Console.print("draft: {stream.draft().map(passage => passage.text()).join(" ")}")
}

for passage in stream.finish() { Console.print("caption: {passage.text()}") }
```

- **A hesitation** is a measured pause after a bare word that *leads on*, such as "the". The samples have such a word at least 20 times, and fewer than one in fifty of those has a mark after it. A hesitation is scored as a pause of zero, with or without a silence limit. A pause after an abbreviation, or after a closing quote or bracket on its own, is never one.
- **A silence** that reaches the limit releases every waiting word, with the marks that `finish` would give, but a quotation stays open. It changes nothing if it's a hesitation, or if the last word's own punctuation counts as a comma, or that word takes no mark, as with `wh-` or `“`. Those words wait for the next word, or for `finish`.
- **A word's pause** acts as a silence that was reported just before it, so a recording replays as it was captioned live. For that, give each word a pause that's at least the silence that you reported before it. The exception is a mark, closing quote or closing bracket on its own, whose pause never triggers the limit.
- **The draft** has exactly the waiting words. Its last word gets no mark, and its last passage doesn't end a sentence. Later words may change its marks. Its cost grows with the words that are waiting, and not with those already released.
- **Taking back** words leaves the stream as if they had never been pushed, along with their pauses and their straight quotes. A blank word, or a mark or quote on its own, counts as a word. Only waiting words can be taken back, and what has been released stands, so look at the count that's returned. Its cost doesn't grow with the words already released.

## Limits
The limits that most users meet come first. In the examples, a bar separates sentences.

### Accuracy
- Counts only go so far, so use plenty of samples that resemble your input. With no pauses, and 40,000 to 150,000 words of samples from a book or from manuals, it found about half of the sentence endings in unseen text of the same kind, and about two thirds of those that it chose were right. It found 30 to 60% of the commas, and about half of its commas were right.
- With 15,000 words of Newton's long sentences it does worse, as quality.tests measures. It finds 31% of the endings, 22% of the question marks and 55% of the commas, and is right in 47%, 25% and 53% of those that it adds.
- The weights for pauses were set by hand, and haven't been tried on recorded speech.

### Splitting text into words
- Samples need spaces between their words. `你好吗？我很好，谢谢。` is one word, and teaches nothing about the marks inside it.
- Samples, `text` and `words_of` split at any whitespace, even a no-break space. So `10 000`, written with one, becomes two words and comes back with a plain space.
- Leave blank words out. A blank word takes no mark, so there can be a mark on each side of it, and a stream that ends in one may get no last period.

### Abbreviations, initials and ellipses
- In a stream, an ellipsis or the period of an abbreviation may or may not end a sentence. In a sample it never does, so `etc. They` teaches that `etc they` has no ending.
- So a sample's sentence that ends in an abbreviation can take the next one's question mark. Learning `We left at 5 p.m. Did you sleep?` makes `we left early` a question. In the same way `etc` can come to lead on, and then no silence after it ends the sentence.
- One letter with a period is an initial, in upper or lower case, as in `john f. kennedy`. So `plan b.` may or may not end a sentence in a stream, and never does in a sample. `I.`, `i.` and `ı.` always end one, and so does a letter that has no case, such as `네.`
- A listed abbreviation can't contain a space. For `et al.`, list `al.`
- `. . .` is three periods, in samples too. Write an ellipsis as `...` or `…`.
- A listed abbreviation, or initials with two or more periods, also counts when it ends a word after a hyphen, dash or slash, as in `him—Mr.`, `non-U.S.` and `U.K./U.S.` After a digit only such initials count, as in `10:30a.m.` So `1st.` and `USB-C.` always end a sentence. An abbreviation with a hyphen after it, such as `U.S.-`, takes no mark and ends nothing, like any word that ends in a hyphen.

### Silences and corrections
- A release can't be undone by taking back the words that led to it. `we left`, a pause of 2 s and `it rained` release `we left.`, and the period stays if both later words are taken back. A word that ends its own sentence, such as `left.`, is released at once, so it can never be taken back.
- The caption loop above shows both versions of a correction that comes too late. If `we left.` has been released, correcting `left it rained` to `went it rained`, with the same pause, gives `we left.` | `went.` | `it rained.`
- A mark, closing quote or closing bracket on its own is too late once a reported silence has ended the sentence. It begins the next passage, as it does after `finish`. So `we left`, a report of 2 s and `?` give `we left.` | `?`, where a replay with no reports gives `we left ?`. A mark on its own is also too late once every waiting word has been taken back.
- If part of a sentence has been released and all the rest is taken back, a silence or `finish` has no word to release. That sentence then gets no last mark, and no passage with `ends_sentence`.

### Quotes and brackets on their own
- Attach an opening quote to its word if you can, since the gaps near one on its own see it as an unknown word. In one stream with no pauses, 31 of the demo's 33 sentences come out right in spaced quotes, and all do in attached ones.
- An opening quote or bracket on its own takes no mark. So there can be a mark on each side of it, as in `key? “ ?`, and a stream that ends in one may get no last period.
- A closing quote or bracket on its own takes the mark that would have followed the word before it. But if that word ends its own sentence, it begins the next passage, so `« bonjour ! » il pleut` gives `« bonjour !` | `» il pleut.`
- A `"` on its own closes a quotation if the words before it hold an odd number of `"` characters, attached or not, and otherwise opens one. They're counted across sentences, so a stray `"`, as in `12"`, upsets the pairing until you call `finish`. Other straight quotes on their own, such as `'`, take no mark.

### Footnotes, emoji and other symbols
- A footnote is digits 0 to 9 in square brackets, or superscript digits. Any number of them may follow a word's punctuation, as in `left.[2][13]` or `left?”¹²`, and the word is read as if they weren't there. `left[1]` and `m²` are bare.
- Any other letter, digit or symbol after a mark makes that mark part of the word, as in `3.5`, `!=`, `left.</i>` and `left.[1,2]`. Such a word is bare, and may get a second mark. Most emoji hide no mark, but a keycap does, as in `left.1️⃣`.
- The last mark in a word is the one that counts, so some words are misread. `left.¹,²` and `:)` count as commas, and `1820(?)` ends a question.

### Other languages
- German quotes on their own are read backward, so the last word of `„ komm “` is taken for an opening quote, and no sentence ends there.
- Greek's question mark, when it's typed as `;`, counts as a comma.
- For matching words, `i`, `ı`, `I` and `İ` are one letter, whatever the language. So Turkish words match in any case, but `sır` and `sir` aren't told apart.

### Speed
- It punctuates nearly a million words of prose a second, or a third to a half of that with a draft after each word, and it learns a few million. After words are taken back, the waiting ones are scored again, so with a correction after each word it does about 40,000 a second.
- A stream's memory, and its work for each word, grow with the number of words that are waiting, and not with the length of the input. Any lookahead is allowed, but one in the thousands can be very slow where endings don't settle.
- One word over and over, as from a recognizer that's stuck, can be far slower than prose. With test/opticks.txt learned, 5,000 of `it` take 1.6 s with the default lookahead. With a lookahead of 1,000 they take 50 s, which is 100 words a second.
- With no limit on the lookahead and no endings, time grows with the square of the input, and 40,000 unknown words take about 2.5 s. Each correction then costs more than the last, too. With one after every word, 1,000 words take 0.4 s, 2,000 take 2.4 s and 4,000 take about 14 s.

## How it chooses
Each gap is scored by the two words on either side, the pause, and its sentence's first two words and length so far. Opening quotes and brackets on their own that begin a sentence aren't counted in those last two. The marks are the sequence with the best total. An ending is settled when each sequence that disagrees with it trails another that it could never overtake, so that no later words could make it win. After a long pause that usually takes two more words, and with no pauses about sixteen. If a word comes due first, it gets its mark from the best sequence so far.

## What's proved
It's proved that your words come out unchanged and in order, that none waits longer than the lookahead, that batching makes no difference, and that marks are added only where they may go. Which marks are chosen, and how a word's own punctuation is read, are only tested.

The rules below are proved for any model, options, words, pauses, reported silences and corrections. In them, a *bare* word is one that may be given a mark, since it has none of its own, and a *closer* is a closing quote or bracket on its own.

They all take three things on trust, which are only tested:
- How a word is read: whether it's bare, has its own mark, or is an abbreviation, an opening quote or bracket, a closer or a word that leads on. So a word that's misread can get a second mark, or end a sentence too soon.
- Whether a closer stands in for an abbreviation or an ellipsis before it.
- What's remembered of the last released word. Once every waiting word has been taken back, the next closer or silence is judged by that.

**Your words**
- The passages have exactly the words that were pushed and not taken back, unchanged, once each and in order. A word is never released twice, so it can't be revised.
- Cutting a batch in two changes neither the passages nor the stream.
- `Stream.new`, `push`, `push_all`, `take_back`, `report_silence`, `draft`, `finish` and `text` always come to an end, and never panic unless memory runs out or one of the first two checks below fails. `learn` always comes to an end too.

**Marks**
- A mark is added only to a bare word, or to a closer that stands in for one. A closer does so if only other closers come between them, and no `finish` or silence has ended the sentence.
- No mark is added to a waiting word once a closer, or a mark on its own, has been pushed straight after it.
- A `"` on its own is a closer just when the words since the last `finish` hold an odd number of `"` characters. Otherwise it gets no mark.
- A released passage has at least one word, and no period, question mark or exclamation mark ends a sentence before its last. If its last word has or gets one that does, the passage has `ends_sentence`.
- If a passage with `ends_sentence` ends in a bare word, or in a closer that stands in for one, that word gets a period or a question mark.
- A gap that's offered the end of a statement is offered the end of a question too, unless its word has a plain period of its own. So a question can end in an abbreviation, an ellipsis or an exclamation mark, and nothing is added after it. Which ending is chosen is only tested.

**When words are released**
- No more words are ever waiting than the lookahead. Part of a sentence is released only by a push that would go over it, even if that word is later taken back.
- A bare word waits until another has been pushed, unless `finish` or a reported silence ends the sentence. A word that ends its own sentence is released at once.
- A push releases a sentence if all the sequences of marks that are still in the running agree on it. Which ones are still in the running is only tested.
- `finish` releases every waiting word, in passages that all have `ends_sentence`, and leaves the stream as a new one is.

**Silences**
- A reported silence that reaches the limit ends the sentence if the last word is an abbreviation, an ellipsis, a bare word that doesn't lead on, or a closer that stands in for a word. It then does just what `finish` would, except that a quotation stays open. Any other report changes nothing.
- A word's pause ends the sentence just as a report would, unless the word is a closer or a mark on its own. Before any other word, reporting a silence that's no longer than its pause changes only when the passages come out.

**Drafts and corrections**
- A draft has exactly the waiting words, in passages that aren't empty. All but the last passage have `ends_sentence`, the last word gets no mark, and the rules above on which words may get one hold for it too. Asking for it changes nothing.
- `take_back` takes as many words as were asked for, or all that are waiting if those are fewer, and returns that number. The others wait as they were, with their pauses, and the `"` characters of those that went no longer count. That the others get the marks they'd have had is only tested.
- Taking back no words changes nothing, and two calls leave the same stream as one call for their sum.

These are checked at run time, and panic if they fail. What's proved above says nothing of such a call.
- No mark's probability is rounded to zero. Tests with the largest possible counts don't come near that.
- A stream's total score stays within 2^61, which would take over fifty billion words with no `finish` to pass.
- In `learn`, a count fits in 64 bits.

## What's only tested
Several of these are compared with a *plain version*, which is slow, simple code in the tests that follows the same rules.
- The marks are the best sequence within the lookahead, and releasing early doesn't change them. They're compared with trying every sequence, and with the marks that the plain version chooses when it always waits.
- A draft's marks are the best sequence for the words that have come, and a hesitation is scored as a pause of zero. Both are compared with the plain version. A draft's cost is tested by asking for one after each of a million words.
- After words are taken back, the marks are those that the rest would have had. Where the words released nothing, the stream is compared with one that never had them. Otherwise it's compared with the plain version, which also covers what's remembered of the last released word. The cost is tested by correcting each of half a million words.
- A sequence is dropped as soon as it's beaten for good. The plain version says which push should release each word.
- Learning and the scores are compared with a plain version that counts through the samples afresh for each score. The scores for pauses are tested by examples.
- How well unseen prose is punctuated is measured on one text with no pauses.
- A word's own punctuation is found for every mark that Unicode lists as terminal, and for examples of the rest.
- Joined abbreviations are tried on generated words. Initials and matching in any case are tried on every letter in Unicode.
- The opening quotes and brackets which begin a sentence stay out of its first two words and its length. That's compared with the plain version, and with the same words unquoted.
- A word is read without its footnotes, which is tried on generated words, and it matches the samples with emoji around it.
- The mark that a closing quote or bracket on its own gets is compared with the plain version, and a `"` on its own is scored as `”` or `“` is.
- Text is split into words and joined again as described above, and `text` gives what a stream would.
- No sample makes the Unicode routines that `learn` calls panic.

## Working on the package
`stet test` runs the tests, and `stet prove` proves the claims. NOTES.md has the rules that a change has to keep.

| Where | What's there |
|-|-|
| punctuate.stet | The public types and calls, with their claims. proved.stet has the laws about several calls. |
| stream/ | The rest of that module, which keeps the waiting words, scores their gaps, releases them, and defines the claims' terms. |
| spelling.stet, spelling/ | How a word is read by itself. token.stet then reads it after the words before it. |
| model.stet, odds.stet, pauses.stet, sentence.stet | What's learned from samples, and the scores. |
| search.stet | The search for the best marks. |
| helpers.tests, trials.tests, plain.tests | What the other tests share: helpers, generated streams, and the plain version of a stream. |
