import system { FakeDisk, FakeLog, FakeStdout }

with Fs, Disk, FileInfo, FileControl = FakeDisk.new(), Log = FakeLog.new()

fn launch() -> List<Text> {
  var stdout = FakeStdout.new()
  code = with Console = edit stdout { main() }
  expect code == 0
  stdout.out.utf8_lossy().lines().map(line => copy line)
}

test "a later run prepares ahead what was saved whole, and mends the file" {
  expect launch() == ["prepare 0", "prepare 1", "reuse 1", "prepare 2"]
  whole = io.read("configurations.bin")
  expect whole.size == 138

  io.save("configurations.bin", whole[..whole.size - 1])
  expect launch() == [
    "prepare 0 ahead, with shader 7",
    "prepare 1 ahead, with shader 9",
    "reuse 0",
    "reuse 1",
    "reuse 1",
    "prepare 2",
  ]

  expect launch()[2..]
    == ["prepare 2 ahead, with shader 4", "reuse 0", "reuse 1", "reuse 1", "reuse 2"]
  expect io.read("configurations.bin") == whole
}

// A piece from a device whose shader has this maximum.
fn piece_of(max: u64, shaders: [u64], from: Int = 0) -> List<u8> {
  var device = Device.new()
  shader = device.add("shader", max)
  var state = Interner.new(device)
  for value in shaders {
    state.set(shader, value)
    _ = state.intern()
  }

  state.save(from)
}

test "another device's cache is left as it is" {
  theirs = piece_of(0xfffff, [7, 9]) + piece_of(0xfffff, [7, 9, 4], from: 2)
  io.save("configurations.bin", theirs)
  expect launch() == ["prepare 0", "prepare 1", "reuse 1", "prepare 2"]
  expect io.read("configurations.bin") == theirs
  expect Log.lines == ["the cache is for another device, so nothing will be saved"]
}

type Tail = nothing | damaged | out_of_sequence | another_device

// The file has some good pieces, and perhaps then a bad one and any bytes.
test "a launch loses only what's damaged or out of sequence" (
  drawn: List<u16>,
  tail: Tail,
  rest: List<u8>,
) {
  shaders = Set.of(drawn.map(shader => u64(shader))).keys()
  var good = List<u8>()
  for at in 0..shaders.size { good.extend(piece_of(0xffff, shaders[..at + 1], from: at)) }

  longer = List.filled_by(shaders.size + 1, shader => u64(shader))
  found = match tail {
    :nothing => copy good
    :damaged => concat([good, piece_of(0xffff, [1])[1..], rest])
    :out_of_sequence => concat([good, piece_of(0xffff, longer, from: longer.size), rest])
    :another_device => concat([good, piece_of(0xfffff, [1]), rest])
  }

  io.save("configurations.bin", found)
  expect launch().count(line => line.contains("ahead")) == shaders.size
  if tail == :another_device {
    expect io.read("configurations.bin") == found
  } else {
    expect io.read("configurations.bin").starts_with(good)
    expect launch().all(line => line.contains("ahead") or line.starts_with("reuse"))
  }
}
