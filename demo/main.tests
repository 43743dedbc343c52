import system { FakeDisk, FakeLog, FakeStdout }

with Fs, Disk, FileInfo, FileControl = FakeDisk.new()

test "the demo reports on each cutter, and draws it" {
  var stdout = FakeStdout.new()
  code = with Console = edit stdout, Log = FakeLog.new() { main() }
  expect code == 0
  expect stdout.out.utf8_lossy().count("mm cutter misses") == 4
  expect io.read("oak.svg").utf8_lossy().count("<path d=\"M") == 8
}

test "the demo prints a plan, and draws each pass in its own colour and a ring round each flaw" {
  var stdout = FakeStdout.new()
  _ = with Console = edit stdout, Log = FakeLog.new() { main() }
  (printed, svg) = (stdout.out.utf8_lossy(), io.read("plan.svg").utf8_lossy())
  expect printed.contains("isn't good enough") and printed.count("\nPass ") == 4
  for colour in pass_colours[..4] { expect svg.count("z\" fill=\"{colour}\"") == 1 }
  expect svg.count("<circle") == printed.count("A flaw of") and svg.count("<circle") > 0
}
