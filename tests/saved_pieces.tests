// Callers keep their pieces. The ones here are in the first format, and were worked out from its
// description by a separate program. If one of these tests fails, mend the code, and don't record
// them again.

import codec
import gfxstate { Device, Interner, Setting }

const recorded: List<Text> = [
  """
    676678010000000002000000020000000000000094e1368b3d8a5bb99854d768e9fdf2a2496b7e6b
    1f672da563cc4aa90000000000000000000000000000000003000000000000000000000000000000
    d4b70ad680a7285e0a
    """,
  """
    676678010200000001000000020000000000000094e1368b3d8a5bb99854d768e9fdf2a2496b7e6b
    1f672da5529552480d000000000000000807060504030201ef45a60b5234afb30a
    """,
  """
    676678010300000000000000020000000000000094e1368b3d8a5bb99854d768e9fdf2a2496b7e6b
    1f672da580d36672a559e607b55047910a
    """,
]

fn recorded_piece(at: Int) -> List<u8> {
  codec.from_hex(recorded[at].replace("\n", "")) else panic("it isn't hex")
}

fn describe() -> (Device, List<Setting>) {
  var device = Device.new()
  blend = device.add("blend", max: 1)
  factor = device.add("factor", max: 18, initial: 1, off_when: [blend.equals(0)])
  off_when = [factor.is_none_of([6, 2]), blend.equals(0)]
  color = device.add("couleur é", u64.max_value(), initial: 0x0102_0304_0506_0708, off_when)
  (device, [blend, factor, color])
}

test "pieces are written as in the first version" {
  (device, settings) = describe()
  var state = Interner.new(device)
  _ = state.intern()
  state.set(settings[0], 1)
  _ = state.intern()
  expect state.save() == recorded_piece(0)
  state.set(settings[1], 6)
  _ = state.intern()
  expect state.save(2) == recorded_piece(1) and state.save(3) == recorded_piece(2)
}

test "the first version's pieces load" {
  (device, settings) = describe()
  loaded = Interner.load(device, recorded_piece(0) + recorded_piece(1) + recorded_piece(2))
  expect loaded.reason == :complete and loaded.interner.size() == 3
  values = List.filled_by(
    3,
    number => settings.map(setting => loaded.interner.effective_in(u32(number), setting)),
  )
  expect values == [[0, 0, 0], [1, 1, 0], [1, 6, 0x0102_0304_0506_0708]]
}
