import system { FakeLog, FakeStdout }

test "a hesitation leaves the draft up, a correction mends it, and a silence turns it into a caption" {
  var stdout = FakeStdout.new()
  with Console = edit stdout, Log = FakeLog.new() { main() }
  expect stdout.out.utf8_lossy().lines() == [
    "draft: did",
    "draft: did you",
    "draft: did you call",
    "draft: did you call the",
    "draft: did you call the",
    "draft: did you call the whole",
    "draft: did you call the whole tell",
    "draft: did you call the hotel",
    "draft: did you call the hotel",
    "caption: did you call the hotel?",
    "draft: ",
    "draft: yes",
    "draft: yes, they",
    "caption: yes, they.",
  ]
}
