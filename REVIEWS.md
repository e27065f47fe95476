# Reviews

## 2027-01-09, of d3f7a72
Each example was run through a caller that imports the package, and then finished. The options are the defaults and the model has no samples, unless it says otherwise. A number between words is the next word's pause in milliseconds, and a bar separates sentences.

### What was tried
- 800,000 random pushes, corrections, silences and drafts, at lookaheads from 1 to 64. No word was lost, changed or held too long.
- Every Unicode character, alone and after a period, in a sample and in a stream, and words of several megabytes. Nothing panicked or hung.
- Learning a text and getting it back from its bare words: all 208 gaps of the demo's sample were right, and 98% of Opticks'.
- Abbreviations, ellipses, quotes and emoji as real texts write them, and corrections just as a word comes due.
- The time for a correction after every word, on prose and on one repeated word.
- The filter with no input, CR LF, a byte-order mark, bad UTF-8, a line of 2.4 million words, and piped into itself.

### Bugs, worst first
None of them loses or changes a word.

1. **An abbreviation that's joined to something else always ends the sentence.**
   - Input: `the non-U.S. firms left`.
   - Right: one sentence, as `the U.S. firms left` gives. NOTES.md says that the period of an abbreviation or of initials may or may not end a sentence in a stream, and never ends one in a sample. Nothing else here suggests an ending.
   - Seen: `the non-U.S.` | `firms left.` The same cut comes in `both U.S.- and U.K.-based firms left`, `we left at 10:30a.m. on monday` and `he told him—Mr. Darcy—to go`, and with `--` for the dash, as old books have it.
   - Samples teach that ending too. After learning `The non-U.S. firms left. ` ten times, `the non-u.s firms left` gives `the non-u.s.` | `firms left.` After `We met--Mr. Darcy. ` ten times, `we met mr darcy` gives `we met.` | `mr.` | `darcy.`
2. **An opening quote or bracket on its own can cost a question its mark, even if the samples are spaced the same way.**
   - Input: learn `“ Did you sleep well ? ” We slept well . ` fifty times, and push `“ did you sleep well ”`.
   - Right: `“ did you sleep well ”?`, since the samples have those very words fifty times, always as a question. Without the quotes it does get `?`.
   - Seen: `“ did you sleep well ”.`
   - With the demo's sample, all 11 of its own questions are right with the quotes attached, and 3 go wrong with the quotes spaced out. One gives `“ where.` | `did you leave the car ”?` `"` and `(` lose the mark of `did you sleep well` too. NOTES.md calls such a quote a word that takes no mark, but nothing warns of this.
3. **An ellipsis that's written `. . .` ends a sentence in a sample.**
   - Input: learn `We left . . . and ran. ` ten times, and push `we left and ran`.
   - Right: `we left and ran.`, as it gives when the sample has `...`. NOTES.md says that an ellipsis never ends a sentence in a sample.
   - Seen: `we left.` | `and ran.` In a stream, `we left . . . and ran` gives four sentences, two of which are just `.`.
4. **A keycap emoji hides the mark before it, so a second mark is piled on.**
   - Input: `we left.1️⃣ 2000 it rained`, or the same with `#️⃣`.
   - Right: `we left.1️⃣` | `it rained.`, as with `😀`. README.md and NOTES.md both say that a mark counts if only emoji follow it.
   - Seen: `we left.1️⃣.` | `it rained.`

### For the owner to decide
These follow README.md or NOTES.md, but could hurt a user.

1. **A word that's taken back can still cut a sentence.** With a silence limit of 1,500, push `we left 2000 uh`, take back 1 and push `early`. That gives `we left.` | `early.`, though `take_back` answered 1 and so gave no warning. This is the open question in NOTES.md.
2. **A correction can cost a sentence its ending.** Push 61 unknown words and `we left in it`, which releases all but the last two. Take back 2 and push `2000 it rained`. That gives `… we left it rained.`, with no mark at the pause. If a silence comes instead, the sentence gets no period and no `ends_sentence`.
3. **A pause can outlast its word, though it released nothing.** Learn `Do you see it? Do not see it. ` five times, with a lookahead of 1 and a limit of 1,500. Push `do you not`, take back 1 and push `see it`, and it ends in `?`. If `2000 oops` is pushed and taken back before `see it`, it ends in `.`. Rule 12 allows that, but the ticket says that each word's pause goes with it.
4. **The caption loop shows both versions of a correction that comes too late.** It prints its warning, and then pushes all the new words. Correcting the last three of `we left 2000 it rained` to `went 2000 it rained` gives `we left.` | `went.` | `it rained.`
5. **With no limit on the lookahead and no endings, corrections do get slower as the stream gets longer.** With a correction and a draft after each unknown word, 1,000 words took 0.6 s, 2,000 took 3 s and 4,000 took 16 s. README.md gives 2.5 s for 40,000 without them.
6. **A word that often ends a sentence can be taken to lead on.** After learning `We packed maps etc. They left. ` twenty times, a minute's silence after `we packed maps etc` releases nothing, with a limit of 1,500. So does one after `b`, if the samples have `plan B.`
7. **A closing quote on its own is parted from a sentence that has its own ending,** as French spacing always has it. `« bonjour ! » 2000 il pleut` gives `« bonjour !` | `» il pleut.`
8. **A doubtful date ends the sentence.** `he was born in 1820(?) in leeds` gives `he was born in 1820(?)` | `in leeds.`
9. **Marks can still meet.** `we left 300 ,and ran` gives `we left, ,and ran.`, and `the dogs 2000 ' .` gives `the dogs.` | `' .`
10. **One stray `"` can lose later endings.** `he is 12" tall she said " thank you " 2500 we left` runs on as one sentence.

## 2027-01-09, second review, of e6efd5f
The code is as it was for the first review, so that one's findings are still open, and aren't repeated here. Examples are written and run in the same way.

### What was tried
- Giving the stream marks that it would have chosen, as words of their own, and ending sentences with an abbreviation, an ellipsis, `!` or a closer. The spaced marks and closers left all 33 of the demo's sentences right.
- Learning the demo's sample whole or a sentence at a time, once or 20 times, and changing only the lookahead, from 1 to 10^18. It came back right each time.
- Turkish, Greek, German and Chinese, lower-case initials, lists of citations, emoticons, and a caller's own abbreviations.
- 450,000 random calls with nothing taken back, against d8b1ab6, from before the ticket. The answers were the same, and so was the time for 900,000 words.
- The time for ties: one pause at every gap, and 150 or so common words and 200 phrases repeated, for each of two samples. Also words with 400,000 accents, footnote characters or invisible ones.
- README.md's first example through `stet add`, eight tasks that share a model, and learning while a stream is alive.
- The filter on a slow pipe, and with samples that are empty, missing, UTF-16, a folder or a link.

### Bugs, worst first
None of them loses or changes a word.

1. **A question that ends in an abbreviation is cut in the wrong place, or runs on.**
   - Input: learn the demo's sample, and push `did you leave at 5 p.m.`
   - Right: one sentence, `did you leave at 5 p.m.`, since NOTES.md says that nothing is added after an abbreviation. With `pm` or `p.m` it is one sentence, and nothing in the sample suggests an ending after `5`.
   - Seen: `did you leave at 5?` | `p.m.` Of ten questions that are whole with `at 5 pm`, five are cut with `at 5 p.m.`, and the same five with `at 9 a.m.`
   - Better samples don't help. With `Did you leave at 5 p.m.? Yes, I did. ` fifty times after the demo's sample, `did you leave at 6 p.m.` still gives `did you leave at 6?` | `p.m.` Measured pauses of 100 ms or less before each word did prevent the cut.
   - The question mark can also land on the answer. `did you call the hotel at 5 p.m. yes they have a room` gives one sentence, `did you call the hotel at 5 p.m. yes, they have a room?` With `pm` it gives `did you call the hotel at 5 pm?` | `yes, they have a room.`
   - An ellipsis or `!` can do the same: `did you hear it tomorrow...` gives `did you hear?` | `it tomorrow...`, though it's whole without the dots.
2. **Turkish words with `İ` or `ı` don't match the samples in another case.**
   - Input: learn `Ali geldi mi? Ali geldi. ` fifty times, and push `ALİ GELDİ Mİ`.
   - Right: `ALİ GELDİ Mİ?`, as `ali geldi mi` gets `?`. NOTES.md says that words match the samples whatever their case, and no limit names a language.
   - Seen: `ALİ GELDİ Mİ.`
   - Lower-case input is hit too, at the start of a sentence. After learning `İşte, Ali geldi. Ben geldim. ` fifty times, `İşte ben geldim` gives `İşte, ben geldim.`, but `işte ben geldim` gives `işte.` | `ben geldim.` `Işık` and `ışık` don't match either.
3. **One repeated word is about 16 times slower than README.md says.** It does warn that such input is slow, but its figure would mislead someone who's choosing a lookahead.
   - Input: learn test/opticks.txt, set the lookahead to 1,000, and give `text` the word `it` 10,000 times, as a recognizer that's stuck might.
   - Right: about 7 s, at README.md's "about 1,500 words a second" for this case.
   - Seen: 110 s, or 90 words a second. The same words take 0.8 s with a lookahead of a billion, and 2.1 s with the default. 10,000 words of prose take 0.02 s. `gravity` and `do` are nearly as slow, and the demo's sample gives 700 a second on `yes`.

### For the owner to decide
These follow README.md, NOTES.md or a test, but could hurt a user.

1. **A lower-case initial always ends the sentence,** which matters if a recognizer writes everything in lower case. After learning `We met John F. Kennedy. ` fifty times, `we met john f. kennedy` gives `we met john f.` | `kennedy.`, though it's whole with `F.` `the u. s. army left` gives three sentences. Samples teach the same of `Roe v. Wade` and `p. 12`, unless the caller lists them.
2. **A sample's sentence that ends in an abbreviation takes the next one's question mark.** README.md warns of the lost ending, but not of this. After learning `We left at 5 p.m. Did you sleep? ` ten times, `we left early` gives `we left early?` With `pm.` in the sample it gets a period.
3. **A list of citations undoes the period before it.** `we left.¹,² 2000 it rained` is one sentence, and so it is with `left.[1],[2]` or `left.[1]–[3]`. Learning `We left.¹,² It rained. ` twenty times makes `we left it rained` give `we left, it rained.` A range gets a second period: `left.¹⁻³.`
4. **Samples with no spaces teach nothing about their inner marks, and there's no warning.** After learning `你好吗？我很好，谢谢。 ` fifty times, `你好吗 我很好 谢谢` gets three periods. With a space after each mark in the sample, it's right. README.md doesn't say that samples have to be split into words.
5. **An abbreviation with a space in it is accepted, and doesn't work.** With `Model.new(["et al."])`, `smith et al. found it` gives `smith et al.` | `found it.` Listing `al.` works.
6. **An emoticon counts as a comma, and holds up a caption.** With a silence limit of 1,500, a minute's silence after `we left :)` releases nothing. With no limit, `we left :) 2000 it rained` is one sentence.
7. **German quotes on their own are read backward.** `„ komm “ 2000 wir gingen` is one sentence, though it's two with the quotes attached.
8. **Greek, as it's usually typed, loses its questions.** Its question mark is typed as `;`, so learning `Πού είσαι; Εδώ είμαι. ` fifty times gives `πού είσαι, εδώ είμαι.` Its raised dot is typed as U+00B7, which isn't taken for a mark, so `ναι· 300 εδώ` gives `ναι·, εδώ.`
9. **`text` and `words_of` split at a no-break space.** So `10 000`, written with one, becomes two words, and comes back with a plain space.
