// Laws about several calls. This file is only here for its proofs, and users can't import it.
import ./punctuate { Model, Options, Passage, Stream, Word, texts_in }

// Whatever the batches, a new stream gives back all the words, and is never more than the lookahead
// behind.
pub fn whole_run(trained: Model, options: Options, batches: [List<Word>]) -> List<Passage> {
  claim texts_in(result) == batches.flat_map(batch => batch.map(word => word.text))

  var stream = Stream.new(trained, options), passages = List<Passage>()
  for at, batch in batches {
    invariant texts_in(passages) + stream.waiting_texts()
      == batches[..at].flat_map(each => each.map(word => word.text))
    invariant stream.waiting() <= options.lookahead

    passages.append(stream.push_all(batch))
  }

  passages + stream.finish()
}
