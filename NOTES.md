# Notes

## Rules that must always hold
1. The words that I didn't take back come out exactly as I gave them, once each and in order.
2. Punctuation that was already there is kept, and no mark is piled on top of it. A mark on its own that comes after the word before it was released is too late to count. That takes a `finish`, a reported silence that ends the sentence, or taking back every waiting word, and there may be no other exception.
3. Text that has been released is never revised, or taken back.
4. No word waits for more later words than the lookahead, not counting those that were taken back.
5. I get the same result however I batch the words.
6. The marks are the best-scoring sequence that the lookahead can see, and releasing a sentence early never changes them. A released mark was the best for the words that stood when it was released.
7. A sentence is released by the very push that settles its ending, or by the silence that ends it. Part of one is released only when its first word can wait no longer.
8. A passage is never empty, and never runs past the end of a sentence. One that reaches an ending has `ends_sentence`, and if its last word is bare, or is a closing quote or bracket that stands in for a bare word, that word gets a period or a question mark.
9. No words, pauses, silences or samples make a stream or its draft panic or hang, which would lose the words that are waiting.
10. Reporting silences changes when passages come out, and never what they are, so long as each word's pause is at least the silence reported before it, and no mark, closing quote or closing bracket on its own comes too late, nor any call to take back words that a report has released.
11. Asking for a draft changes nothing that's released, or when, and its cost doesn't grow with the words already released.
12. After words are taken back, the stream goes on as if they had never been pushed, except that what was released stands, and so does an ending that a silence or a pause made.
13. Taking back releases nothing, and its cost doesn't grow with the words already released. Taking back several words at once is the same as taking them back one at a time.

## Other rules that a user would notice
- An ending is settled once every sequence that disagrees up to that ending trails one other sequence, and would go on trailing it whatever marks came next. That errs toward waiting: a sequence stays open even if no real words could give it the marks that it needs, or if each future would see it beaten by a different rival.
- A sentence comes in parts if its ending isn't settled when its first word comes due. No period is forced, and only the last part is marked as its end.
- The lookahead counts words, and not time. Any lookahead from 1 up is allowed, even one that's slow.
- Nothing is capitalized. Words match the samples whatever their case, and whatever punctuation or emoji are around them.
- An added mark goes straight after the word, even after its closing quote or bracket.
- `;`, `:` and dashes count as commas, and in a sample `!` counts as a period. Other scripts' marks are recognized too, including all that Unicode lists as terminal punctuation, but only `,`, `.` and `?` are added.
- A word's own mark counts if only punctuation, spaces, invisible characters, footnotes or emoji other than keycaps follow it.
- In streams and samples, a word is read as if the footnotes that follow its own punctuation weren't there. That includes a closing quote or bracket, a hyphen and any straight quote, so `"[1]"` is read as `""`. With no punctuation before it, or only an opening quote or bracket, a footnote is part of the word, so "left[1]" doesn't match "left".
- A word that already ends a sentence is released at once, with all the words before it. What follows is scored as a new stream would be, except that a quotation stays open.
- An ellipsis, or the period of an abbreviation or of initials ("Dr.", "p.m.", "J."), may or may not end a sentence in a stream. In a sample it never ends one. An ellipsis is `…` or periods with no space between them, so `. . .` isn't one.
- In a stream, those and an exclamation mark can end a question as well as a statement, and nothing is added after them. A word's own plain period ends a statement.
- A quote or bracket may come between a hyphen, dash or slash and the abbreviation that it joins, as in `said—“Mr.`
- A sign on its own, such as `%`, `&` or an emoji, is a word like any other.
- A mark that's pushed as a word of its own stays a word of its own, and the word before it gets no mark.
- So does a closing quote or bracket on its own, and it takes the mark that would have followed that word. If that word ended its own sentence, or a reported silence did, the quote or bracket begins the next passage.
- A `"` on its own behaves as `”` if the words before it hold an odd number of `"` characters, attached or not, and otherwise as `“`. They're counted across sentences, from when the stream began or the caller last called `finish`. It's still on its own with spaces or invisible characters around it, or a footnote after it, but `'` and `""` aren't paired.
- A blank word, a word that ends in a hyphen, and an opening bracket or any other quote on its own are passed through and get no mark. Each is still a word, so marks on either side of it aren't piled on each other.
- The opening quotes and brackets on their own that begin a sentence, including a `"` that opens, count for the lookahead, though not for its first two words or its length. After any other word they count for all three. So do `'`, `¿`, a blank word and a closer that came too late, wherever they are.
- An ending that's chosen by its score waits for the first two words after such quotes, as far as the lookahead allows.
- `finish` gives the last word a period or a question mark, unless it has punctuation of its own or takes no mark. Either way the sentence counts as ended.
- A pause belongs to the gap before its word. One that's left out is no evidence, one of zero or less counts against a mark, and one before a stream's first word is ignored.
- Where a sample stops with no mark, its last word isn't counted toward leading on, just as nothing else is learned about that gap.
- "dr" with no period is a bare word, and so is "the)". Both can lead on.
- What follows a silence that ends a sentence is scored as a new stream would be, except that a quotation stays open. A report that ends nothing isn't remembered as the next word's pause.
- A silence changes nothing after a closing quote or bracket on its own that follows a comma, or a word that takes no mark.
- An ellipsis, a dash or a closing `"` on its own belongs to the word before, so its pause never triggers the silence limit. The pause of an opening quote or a blank word does.
- A draft has the best-scoring marks for the gaps between the waiting words. The gap after the last word isn't scored, even if that word has a comma of its own.
- Any waiting word can be taken back, even if a release has relied on it, and what was released stands. So a mark on its own is too late once every waiting word has been taken back, and a sentence that was released in part may be left with no ending.
- When every waiting word has been taken back, the last released word is the last word. Its sentence goes on, and if it was that sentence's first word, the next is the opening's second. A closing quote or bracket on its own stands in for it only if it was released with no mark.
- A silence is then judged by that word as it was pushed. One that ends the sentence has nothing to release, but what follows is scored as a new stream would be.
- Where two sequences score the same, the one with the weaker mark at the first difference wins: nothing, then comma, period, question mark.
- With a lookahead of 1, a gap is scored by only one word after it. Its sentence's first two words still count.
- Each sample is taken to begin a sentence, and to follow the last sample's ending. If it stops with no mark, nothing is learned about its last gap.
- A model with no samples still works. It goes by the pauses alone.
- A stream keeps the model as it was when the stream was made.
