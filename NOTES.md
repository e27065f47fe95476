# Notes

## Open questions
- **What happens to a sentence that's longer than the lookahead?** SPEC.md releases finished sentences, and also says that no word waits longer than the lookahead. Here such a sentence comes out in several passages, and only the last is marked as its end. The other way would be to force a period where none belongs.
- **Is the lookahead in words or in time?** Here it's in words, since pauses are optional and the package has no clock. A caller who hears a long silence can call `finish`.

## Rules that must always hold
1. My words come back exactly as I gave them, once each and in order.
2. Punctuation that was already there is kept, and no mark is piled on top of it.
3. Text that has been released is never revised.
4. No word waits for more later words than the lookahead.
5. I get the same result however I batch the words.
6. The marks are the best-scoring sequence that the lookahead can see, and releasing a sentence early never changes them.
