// Tells devices apart in few enough bytes for every saved piece to have them.
//
// Fingerprints are saved, so what goes into one must never change.

part proofs/fingerprint

import leb128
import sha256
import ./device { Condition, Declaration, Device }

// The start of a SHA-256 digest.
pub type Fingerprint = [u8; 24]

// Covers each setting's name, maximum and conditions as they were written, and not its initial
// value.
pub fn of(device: Device) -> Fingerprint {
  claim is_of(result, device)

  digest = sha256.sha256(describe(device))
  var fingerprint = [u8(0); 24]
  fingerprint.copy_from(digest[..24])
  fingerprint
}

// Each list begins with its size, so that no two devices have the same description.
fn describe(device: Device) -> List<u8> {
  claim result == device.settings.flat_map(setting_bytes)

  var out = List<u8>()
  for setting in device.settings { put_setting(edit out, setting) }

  out
}

fn put_setting(edit out: List<u8>, setting: Declaration) {
  claim out == old out + setting_bytes(setting)

  leb128.put(edit out, u64(setting.name.size))
  out.extend(setting.name)
  leb128.put(edit out, setting.max)
  leb128.put(edit out, u64(setting.off_when.size))
  spec start = out
  for done, condition in setting.off_when {
    invariant out == start + setting.off_when[..done].flat_map(condition_bytes)

    put_condition(edit out, condition)
  }
}

fn put_condition(edit out: List<u8>, condition: Condition) {
  claim out == old out + condition_bytes(condition)

  leb128.put(edit out, u64(condition.controller))
  out.push(if condition.is_negated { 1 } else { 0 })
  leb128.put(edit out, u64(condition.values.size))
  spec start = out
  for done, value in condition.values {
    invariant out == start + condition.values[..done].flat_map(each => leb128.encoding(each))

    leb128.put(edit out, value)
  }
}

pub spec fn is_of(fingerprint: Fingerprint, device: Device) -> Bool {
  opaque

  fingerprint[..] == sha256.sha256_of(device.settings.flat_map(setting_bytes))[..24]
}
