import system { FakeLog, FakeStdout }

test "each sentence is printed soon after it's spoken" {
  var stdout = FakeStdout.new()
  with Console = edit stdout, Log = FakeLog.new() { main() }
  expect stdout.out.utf8_lossy().lines() == [
    "after word 7: did you call the hotel?",
    "after word 16: yes, they have a room, but it is cold.",
    "after word 20: where is the boat?",
    "after word 25: it is behind the market.",
    "at the end: we should leave now, because the sea is calm.",
  ]
}
