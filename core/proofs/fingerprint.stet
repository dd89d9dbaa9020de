// Why devices that differ only in their initial values have one fingerprint.

part of fingerprint

spec fn setting_bytes(setting: Declaration) -> List<u8> {
  leb128.encoding(setting.name.size)
    + setting.name.bytes
    + leb128.encoding(setting.max)
    + leb128.encoding(setting.off_when.size)
    + setting.off_when.flat_map(condition_bytes)
}

spec fn condition_bytes(condition: Condition) -> List<u8> {
  leb128.encoding(condition.controller)
    + [if condition.is_negated { u8(1) } else { 0 }]
    + leb128.encoding(condition.values.size)
    + condition.values.flat_map(each => leb128.encoding(each))
}

pub proof fn ignores_initial_values(
  left: Device,
  right: Device,
  of_left: Fingerprint,
  of_right: Fingerprint,
) {
  require left.is_like(right), is_of(of_left, left), is_of(of_right, right)

  claim of_left[..] == of_right[..]
}
