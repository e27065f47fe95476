# Reviews

## 2027-01-09, of d3f7a72
Each example was run through a caller that imports the package, and then finished. The options are the defaults and the model has no samples, unless it says otherwise. A number between words is the next word's pause in milliseconds, and a bar separates sentences.

### What was tried
- 800,000 random pushes, corrections, silences and drafts, at lookaheads from 1 to 64. No word was lost, changed or held too long.
- Every Unicode character, alone and after a period, in a sample and in a stream, and words of several megabytes. Nothing panicked or hung.
- Learning a text and getting it back from its bare words: all 208 gaps of the demo's sample were right, and 98% of Opticks'.
- Abbreviations, ellipses, quotes and emoji as real texts write them, and corrections just as a word comes due.
- The time for a correction after every word, on prose and on one repeated word.
- The filter with no input, CR LF, a byte-order mark, bad UTF-8, a line of 2.4 million words, and piped into itself.

### Bugs, worst first
None of them loses or changes a word.

1. **An abbreviation that's joined to something else always ends the sentence.**
   - Input: `the non-U.S. firms left`.
   - Right: one sentence, as `the U.S. firms left` gives. NOTES.md says that the period of an abbreviation or of initials may or may not end a sentence in a stream, and never ends one in a sample. Nothing else here suggests an ending.
   - Seen: `the non-U.S.` | `firms left.` The same cut comes in `both U.S.- and U.K.-based firms left`, `we left at 10:30a.m. on monday` and `he told him—Mr. Darcy—to go`, and with `--` for the dash, as old books have it.
   - Samples teach that ending too. After learning `The non-U.S. firms left. ` ten times, `the non-u.s firms left` gives `the non-u.s.` | `firms left.` After `We met--Mr. Darcy. ` ten times, `we met mr darcy` gives `we met.` | `mr.` | `darcy.`
2. **An opening quote or bracket on its own can cost a question its mark, even if the samples are spaced the same way.**
   - Input: learn `“ Did you sleep well ? ” We slept well . ` fifty times, and push `“ did you sleep well ”`.
   - Right: `“ did you sleep well ”?`, since the samples have those very words fifty times, always as a question. Without the quotes it does get `?`.
   - Seen: `“ did you sleep well ”.`
   - With the demo's sample, all 11 of its own questions are right with the quotes attached, and 3 go wrong with the quotes spaced out. One gives `“ where.` | `did you leave the car ”?` `"` and `(` lose the mark of `did you sleep well` too. NOTES.md calls such a quote a word that takes no mark, but nothing warns of this.
3. **An ellipsis that's written `. . .` ends a sentence in a sample.**
   - Input: learn `We left . . . and ran. ` ten times, and push `we left and ran`.
   - Right: `we left and ran.`, as it gives when the sample has `...`. NOTES.md says that an ellipsis never ends a sentence in a sample.
   - Seen: `we left.` | `and ran.` In a stream, `we left . . . and ran` gives four sentences, two of which are just `.`.
4. **A keycap emoji hides the mark before it, so a second mark is piled on.**
   - Input: `we left.1️⃣ 2000 it rained`, or the same with `#️⃣`.
   - Right: `we left.1️⃣` | `it rained.`, as with `😀`. README.md and NOTES.md both say that a mark counts if only emoji follow it.
   - Seen: `we left.1️⃣.` | `it rained.`

### For the owner to decide
These follow README.md or NOTES.md, but could hurt a user.

1. **A word that's taken back can still cut a sentence.** With a silence limit of 1,500, push `we left 2000 uh`, take back 1 and push `early`. That gives `we left.` | `early.`, though `take_back` answered 1 and so gave no warning. This is the open question in NOTES.md.
2. **A correction can cost a sentence its ending.** Push 61 unknown words and `we left in it`, which releases all but the last two. Take back 2 and push `2000 it rained`. That gives `… we left it rained.`, with no mark at the pause. If a silence comes instead, the sentence gets no period and no `ends_sentence`.
3. **A pause can outlast its word, though it released nothing.** Learn `Do you see it? Do not see it. ` five times, with a lookahead of 1 and a limit of 1,500. Push `do you not`, take back 1 and push `see it`, and it ends in `?`. If `2000 oops` is pushed and taken back before `see it`, it ends in `.`. Rule 12 allows that, but the ticket says that each word's pause goes with it.
4. **The caption loop shows both versions of a correction that comes too late.** It prints its warning, and then pushes all the new words. Correcting the last three of `we left 2000 it rained` to `went 2000 it rained` gives `we left.` | `went.` | `it rained.`
5. **With no limit on the lookahead and no endings, corrections do get slower as the stream gets longer.** With a correction and a draft after each unknown word, 1,000 words took 0.6 s, 2,000 took 3 s and 4,000 took 16 s. README.md gives 2.5 s for 40,000 without them.
6. **A word that often ends a sentence can be taken to lead on.** After learning `We packed maps etc. They left. ` twenty times, a minute's silence after `we packed maps etc` releases nothing, with a limit of 1,500. So does one after `b`, if the samples have `plan B.`
7. **A closing quote on its own is parted from a sentence that has its own ending,** as French spacing always has it. `« bonjour ! » 2000 il pleut` gives `« bonjour !` | `» il pleut.`
8. **A doubtful date ends the sentence.** `he was born in 1820(?) in leeds` gives `he was born in 1820(?)` | `in leeds.`
9. **Marks can still meet.** `we left 300 ,and ran` gives `we left, ,and ran.`, and `the dogs 2000 ' .` gives `the dogs.` | `' .`
10. **One stray `"` can lose later endings.** `he is 12" tall she said " thank you " 2500 we left` runs on as one sentence.
