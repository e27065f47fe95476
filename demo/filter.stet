// Learns from a file of punctuated text, and then punctuates standard input, a sentence to a line.
import io
import punctuate { Model, Passage, Stream, words_of }

fn main() -> u8 {
  [samples] = Env.args() else return io.report(2, "usage: filter SAMPLES < WORDS")
  var model = Model.new()
  model.learn(io.read_text("{samples}"))

  var stream = Stream.new(model)
  io.each_stdin_line(line => write(stream.push_all(words_of(line.utf8() else fail NotText {}))))
  write(stream.finish())
  0
}

data NotText {}

NotText is Shown {
  fn text(self) -> Text { "the input isn't UTF-8" }
}

fn write(passages: [Passage]) {
  var out = ""
  for passage in passages {
    out.add(passage.text())
    out.add(if passage.ends_sentence { "\n" } else { " " })
  }

  io.write_stdout(out)
}
