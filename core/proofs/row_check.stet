// Why merging a setting's conditions loses none of them.

part of row_check

// The permits stand for the conditions of the settings before this one, and its first few.
spec fn are_permits(
  permits: Map<(Size, Size), Permit>,
  device: Device,
  last: Int,
  done: Int,
) -> Bool {
  (every index, setting in device.settings {
    every at, condition in setting.off_when {
      if index < last or (index == last and at < done) {
        permits.has((Size(index), condition.controller))
      }
    }
  })
    and every key, permit in permits {
      key.1 < key.0 < device.settings.size and every value: u64 {
        permit.allows(value) == every at, condition in device.settings[key.0].off_when {
          if condition.controller == key.1 and (key.0 < last or (key.0 == last and at < done)) {
            not condition.holds_for(value)
          }
        }
      }
    }
}
