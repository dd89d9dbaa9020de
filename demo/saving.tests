import system { FakeDisk, FakeLog, FakeStdout }

with Fs, Disk, FileInfo, FileControl = FakeDisk.new()

fn launch() -> List<Text> {
  var stdout = FakeStdout.new()
  code = with Console = edit stdout, Log = FakeLog.new() { main() }
  expect code == 0
  stdout.out.utf8_lossy().lines().map(line => copy line)
}

test "a later run prepares ahead what was saved whole, and mends the file" {
  expect launch() == ["prepare 0", "prepare 1", "reuse 1", "prepare 2"]
  whole = io.read("configurations.bin")

  io.save("configurations.bin", whole[..whole.size - 1])
  expect launch() == [
    "prepare 0 ahead, with shader 7",
    "prepare 1 ahead, with shader 9",
    "reuse 0",
    "reuse 1",
    "reuse 1",
    "prepare 2",
  ]

  expect launch()[2..]
    == ["prepare 2 ahead, with shader 4", "reuse 0", "reuse 1", "reuse 1", "reuse 2"]
  expect io.read("configurations.bin") == whole
}
