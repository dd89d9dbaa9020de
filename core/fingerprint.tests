import ./device { Condition, Setting }

const first = Setting { index: 0 }
const second = Setting { index: 1 }

fn of_settings(
  names: [Str],
  max: u64 = 3,
  initial: u64 = 0,
  last_off_when: [Condition] = [],
) -> Fingerprint {
  var device = Device.new()
  for at, name in names {
    _ = device.add(name, max, initial, if at == names.size - 1 { last_off_when } else { [] })
  }

  of(device)
}

test "initial values make no difference" {
  expect of_settings(["a", "b"], initial: 2) == of_settings(["a", "b"])
}

test "any difference in names, maximums or conditions does, even in their order" {
  conditions: List<List<Condition>> = [
    [],
    [first.equals(1)],
    [first.equals(2)],
    [second.equals(1)],
    [first.is_none_of([1])],
    [first.is_one_of([])],
    [first.is_none_of([])],
    [first.is_one_of([1, 2])],
    [first.is_one_of([2, 1])],
    [first.equals(1), first.equals(2)],
    [first.equals(2), first.equals(1)],
  ]

  all = conditions.map(off_when => of_settings(["a", "b", "c"], last_off_when: off_when)) + [
    of_settings([]),
    of_settings([""]),
    of_settings(["", ""]),
    of_settings(["a", "b"]),
    of_settings(["b", "a"]),
    of_settings(["ab", ""]),
    of_settings(["a", "B"]),
    of_settings(["a\u{3}\u{0}b"]),
    of_settings(["a", "b"], max: 2),
    of_settings(["a", "b"], max: (1 << 63) + 3),
  ]

  expect Set.of(all).size == all.size
}
