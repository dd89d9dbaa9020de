// Tells devices apart in few enough bytes for every saved piece to have them.
//
// Fingerprints are saved, so what goes into one must never change.

import leb128
import sha256
import ./device { Declaration, Device }

// The start of a SHA-256 digest.
pub type Fingerprint = [u8; 24]

// Covers each setting's name, maximum and conditions as they were written, and not its initial
// value.
pub fn of(device: Device) -> Fingerprint {
  var description = List<u8>()
  for setting in device.settings { describe(edit description, setting) }

  digest = sha256.sha256(description)
  var fingerprint = [u8(0); 24]
  fingerprint.copy_from(digest[..24])
  fingerprint
}

// Each list begins with its size, so that no two devices have the same description.
fn describe(edit out: List<u8>, setting: Declaration) {
  leb128.put(edit out, u64(setting.name.size))
  out.extend(setting.name)
  leb128.put(edit out, setting.max)
  leb128.put(edit out, u64(setting.off_when.size))
  for condition in setting.off_when {
    leb128.put(edit out, u64(condition.controller))
    out.push(if condition.is_negated { 1 } else { 0 })
    leb128.put(edit out, u64(condition.values.size))
    for value in condition.values { leb128.put(edit out, value) }
  }
}
