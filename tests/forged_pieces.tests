// Pieces that pass their checksums, but that no interner would have saved.

import crc
import gfxstate { Device, Interner }
import /core/fingerprint
import /core/piece { Header }
import /support/draws { fresh }
import ./blending { Blending }

fn packed(blend: u64, factor: u64, shader: u64) -> u64 { blend | (factor << 1) | (shader << 6) }

fn forge(device: Device, first: Int, count: Int, words: [u64], width: u64 = 1) -> List<u8> {
  header = Header {
    first: u32(first),
    count: u32(count),
    width,
    fingerprint: fingerprint.of(device),
  }

  piece.write(header, words)
}

const first_three: List<u64> = [packed(0, 0, 0), packed(1, 1, 0), packed(1, 6, 0)]
const fourth = packed(1, 6, 7)

// Nothing of the bad piece may be left behind, so the fourth configuration can still be added.
fn expect_refused(bad: [u8]) {
  device = Blending.new().device
  a = forge(device, 0, 3, first_three)
  b = forge(device, 3, 1, [fourth])
  var loaded = Interner.load(device, concat([a, bad, b]))
  expect (loaded.interner.size(), loaded.used, loaded.reason) == (3, a.size, :damaged)
  expect loaded.interner.save() == a

  // These settings are in the positions of blend, factor and shader.
  var same = Device.new()
  for value in [1, 6, 7] { loaded.interner.set(same.add("like", max: 1), u64(value)) }
  expect loaded.interner.intern() == fresh(3)
  expect loaded.interner.save(3) == b
}

test "a piece is refused whole if it repeats a configuration, or has an impossible one" {
  bad = each(fourth, first_three[1], packed(1, 19, 0), packed(0, 6, 0), 1 << 22, 1 << 63)
  expect_refused(forge(Blending.new().device, 3, 2, [fourth, bad]))
}

test "a piece is refused if its rows aren't as wide as the device's" {
  expect_refused(forge(Blending.new().device, 3, 1, [fourth, 0], width: 2))
  expect_refused(forge(Blending.new().device, 3, 1, [], width: 0))
}

test "a piece that claims four billion configurations is refused at once" {
  var bad = forge(Blending.new().device, 3, 1, [fourth])
  bad.store_le32(8, 4_000_000_000)
  bad.store_le32(44, crc.crc32(0, bad[..44]))
  bad.store_le64(56, crc.crc64(0, bad[..56]))
  expect_refused(bad)

  // Here they take no room, so the piece isn't short.
  loaded = Interner.load(Device.new(), forge(Device.new(), 0, 4_000_000_000, [], width: 0))
  expect (loaded.interner.size(), loaded.used, loaded.reason) == (0, 0, :damaged)
}

test "what a piece holds is looked at only if it's in sequence and for this device" {
  bad = forge(Blending.new().device, 1, 2, [1 << 63, 1 << 63])
  expect Interner.load(Blending.new().device, bad).reason == :out_of_sequence
  expect Interner.load(Device.new(), bad).reason == :another_device
}

type Few = u64 where it <= 2

test "any pieces are kept for just as long as their rows are possible and new" (
  pieces: List<List<(Few, Few, Few)>>,
) {
  device = Blending.new().device
  var bytes = List<u8>(), kept = List<u64>(), used = 0, first = 0, is_good = true
  for drawn in pieces {
    values =
      drawn.map(((blend, factor, shader)) => (min(blend, 1), [u64(0), 18, 19][Int(factor)], shader))
    words = values.map(((blend, factor, shader)) => packed(blend, factor, shader))
    bytes.extend(forge(device, first, words.size, words))
    first += words.size
    is_good = is_good
      and values.all(((blend, factor, _)) => factor <= 18 and (blend == 1 or factor == 0))
      and Set.of(kept + words).size == first

    if is_good { (kept, used) = (kept + words, bytes.size) }
  }

  loaded = Interner.load(device, bytes)
  expect loaded.used == used and loaded.reason == if is_good { :complete } else { :damaged }
  expect loaded.interner.save() == forge(device, 0, kept.size, kept)
}
