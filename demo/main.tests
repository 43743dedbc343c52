import system { FakeDisk, FakeLog, FakeStdout }

with Fs, Disk, FileInfo, FileControl = FakeDisk.new()

test "the demo reports on each cutter, and draws it" {
  var stdout = FakeStdout.new()
  code = with Console = edit stdout, Log = FakeLog.new() { main() }
  expect code == 0
  expect stdout.out.utf8_lossy().count("mm cutter misses") == 4
  expect io.read("oak.svg").utf8_lossy().count("<path d=\"M") == 8
}
