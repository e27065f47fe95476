fn read_word(word: Str) -> Spelling { spelling_of(word, Set<Text>.of(["dr"])) }

test "a key ignores case and the punctuation around a word" {
  expect read_word(each("don't", "Don’t", "(DON'T),", " don't ", "“don't?”")).key == "don't"
  expect read_word(each("café", "CAFE\u{301}.")).key == "café"
  expect read_word("$3.50").key == "$3.50"
}

test "quotes, brackets and inner punctuation leave a word bare" {
  expect read_word(each("cat", "(cat)", "dogs'", "“cat”", "3.5", "50%", "&", "f()")).ending == :bare
}

test "each kind of punctuation counts as the nearest mark" {
  expect [",", ";", ":", "—", "--", "，"].all(end => read_word("so{end}").ending == :given(:comma))
  expect [".", "!", "。", ".”", ".)", ". "].all(
    end => read_word("so{end}").ending == :given(:period)
  )
  expect ["?", "?!", "؟", "?\""].all(end => read_word("so{end}").ending == :given(:question))
}

test "the last mark is the one that counts" {
  expect read_word(each("Dr.,", "“why?”,")).ending == :given(:comma)
}

test "a broken word, an opening bracket and a blank take no mark" {
  expect read_word(each("wh-", "(", "", " \t")).ending == :given(:nothing)
}

test "an abbreviation or an ellipsis needn't end a sentence" {
  expect read_word(each("Dr.", "(dr.)", "J.", "p.m.", "Ph.D.", "well...", "well…")).ending == :dots
}

test "words that only look like abbreviations do end one" {
  word = each("I.", "a.", "3.5.", "example.com.", "Dr!", "p.m.!", "(Dr).")
  expect read_word(word).ending == :given(:period)
}

test "a mark on its own is told from a word" {
  expect [",", "?", "...", "-"].all(word => read_word(word).is_lone_mark())
  expect not ["a,", "&", "(", ""].any(word => read_word(word).is_lone_mark())
}

test "a comma after any word is seen, and doesn't change its key" (word: Text) {
  expect read_word("{word},") == Spelling { key: read_word(word).key, ending: :given(:comma) }
}
