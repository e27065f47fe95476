# Notes

## Rules that must always hold
1. The words that weren't taken back come out exactly as they were given, once each and in order. Text that has been released is never revised, or taken back.
2. Punctuation that was already there is kept, and no mark is piled on top of it. A mark on its own that comes after the word before it was released is too late to count. That takes a `finish`, a reported silence that ends the sentence, or taking back every waiting word, and there may be no other exception.
3. No word waits for more later words than the lookahead, not counting those that were taken back. A sentence is released by the very push that settles its ending, or by the silence that ends it. Part of one is released only when its first word can wait no longer.
4. The result is the same however the words are batched.
5. The marks are the best-scoring sequence that the lookahead can see, and releasing a sentence early never changes them. A released mark was the best for the words that stood when it was released.
6. A passage is never empty, and never runs past the end of a sentence. One that reaches an ending has `ends_sentence`, and if its last word is bare, or is a closing quote or bracket that stands in for a bare word, that word gets a period or a question mark.
7. No words, pauses, silences or samples make a stream or its draft panic or hang, which would lose the words that are waiting.
8. Reporting silences changes when passages come out, and never what they are, so long as each word's pause is at least the silence reported before it, and no mark, closing quote or closing bracket on its own comes too late, nor any call to take back words that a report has released.
9. Asking for a draft changes nothing that's released, or when.
10. Taking back words releases nothing, and is the same whether they go at once or one at a time. The stream then goes on as if they had never been pushed, except that what was released stands, and so does an ending that a silence or a pause made.
11. The cost of a draft, or of taking back, doesn't grow with the words already released.

## Other rules that a user would notice
These are the rules that neither SPEC.md nor README.md gives.

### Reading a word
- Words match the samples whatever their case, and whatever punctuation or emoji other than keycaps are around them. A sign on its own, such as `%`, `&` or an emoji, is a word like any other.
- `;`, `:` and dashes count as commas, and in a sample `!` counts as a period. Other scripts' marks are recognized too, including all that Unicode lists as terminal punctuation, but only `,`, `.` and `?` are added.
- A word's own mark counts if only punctuation, spaces, invisible characters, footnotes or emoji other than keycaps follow it.
- The punctuation that a footnote may follow, in streams and samples, includes a closing quote or bracket, a hyphen and any straight quote, so `"[1]"` is read as `""`. With no punctuation before it, or only an opening quote or bracket, a footnote is part of the word, so `left[1]` doesn't match `left`.
- A quote or bracket may come between a hyphen, dash or slash and the abbreviation that it joins, as in `said—“Mr.`
- `dr` with no period is a bare word, and so is `the)`. Both can lead on. An added mark goes straight after a word, even after its closing quote or bracket.
- A `"` is still on its own with spaces or invisible characters around it, or a footnote after it, but `""` isn't paired.

### Learning
- Each sample is taken to begin a sentence, and to follow the last sample's ending. If it stops with no mark, nothing is learned about its last gap, and its last word isn't counted toward leading on.

### Choosing the marks
- A pause belongs to the gap before its word. One that's left out is no evidence, one of zero or less counts against a mark, and one before a stream's first word is ignored.
- Where two sequences score the same, the one with the weaker mark at the first difference wins: nothing, then comma, period, question mark.
- Settling an ending errs toward waiting. A sequence stays open even if no real words could give it the marks that it needs, or if each future would see it beaten by a different rival.
- With a lookahead of 1, a gap is scored by only one word after it. Its sentence's first two words still count.
- Opening quotes and brackets on their own always count for the lookahead, and in the middle of a sentence they count for the sentence's first two words and its length too. So do `'`, `¿`, a blank word and a closer that came too late, wherever they are.
- If opening quotes or brackets on their own begin a sentence, an ending before them that's chosen by its score waits for the first two words after them, as far as the lookahead allows.
- After a word that ends its own sentence, or a silence that ends one, what follows is scored as a new stream would be, except that a quotation stays open.

### Silences, drafts and corrections
- An ellipsis, a dash or a closing `"` on its own belongs to the word before, so its pause never triggers the silence limit. The pause of an opening quote or a blank word does.
- A silence changes nothing after a closing quote or bracket on its own that follows a comma, or a word that takes no mark.
- A draft doesn't score the gap after its last word, even if that word has a comma of its own.
- When every waiting word has been taken back, the last released word is the last word. Its sentence goes on, and if it was that sentence's first word, the next is the second. A closing quote or bracket on its own stands in for it only if it was released with no mark. A silence is judged by it as it was pushed, and can end the sentence though there's nothing to release.
