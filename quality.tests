// Measures how well real prose is punctuated when the model hasn't seen it. The plain versions
// can't tell that, since they follow the same recipe as the package.
import ./helpers { learned }
import ./punctuate { Mark, Stream, Word }

// The Queries from the end of Newton's Opticks (1730), which is in the public domain, without their
// numbers and side notes. They're about 18,000 words, in long sentences.
const queries: [u8] = embed "test/opticks.txt"

// The mark that the author wrote after a word, and the one that the package put there.
data Outcome { written: Mark, added: Mark }

fn written_mark(word: Str) -> Mark {
  match word.bytes.last() else ' ' {
    ',' | ';' | ':' => :comma
    '.' | '!' => :period
    '?' => :question
    else => :nothing
  }
}

// Punctuates each fifth of the paragraphs, in lower case, after learning from the rest.
fn outcomes() -> List<Outcome> {
  text = queries.utf8_lossy()
  paragraphs = text.split_text("\n\n").list()
  var all = List<Outcome>()
  for fifth in 0..5 {
    var samples = List<Text>(), unseen = List<Str>()
    for at, paragraph in paragraphs {
      if at % 5 == fifth {
        unseen.append(paragraph.words().list())
      } else {
        samples.push(paragraph)
      }
    }

    var stream = Stream.new(learned(samples))
    bare = unseen.map(word => Word { text: word.trim_chars(ascii_set(",;:.!?")).lower_ascii() })
    for at, word in (stream.push_all(bare) + stream.finish()).flat_map(passage => passage.words) {
      all.push(Outcome { written: written_mark(unseen[at]), added: word.added })
    }
  }

  all
}

// The percentage of the author's marks of some kind that were found, and of the package's that were
// right.
data Accuracy { found: Int, right: Int }

fn accuracy(all: [Outcome], is_kind: fn(Mark) -> Bool) -> Accuracy {
  agreed = all.count(each => is_kind(each.written) and is_kind(each.added))
  Accuracy {
    found: 100 * agreed / all.count(each => is_kind(each.written)),
    right: 100 * agreed / max(all.count(each => is_kind(each.added)), 1),
  }
}

test "unseen prose is punctuated as well as README.md says" {
  all = outcomes()
  commas = accuracy(all, mark => mark == :comma)
  endings = accuracy(all, mark => mark.ends_sentence)
  questions = accuracy(all, mark => mark == :question)

  // Each floor is two points below what was measured.
  expect commas.found >= 53 and commas.right >= 51
  expect endings.found >= 29 and endings.right >= 45
  expect questions.found >= 20 and questions.right >= 23
}
