// Gives each distinct drawing configuration one small number. Describe the settings in a Device,
// make an Interner from it, call set as settings change, and call intern before each draw.

pub module

import ./core/device
import ./core/flat_table
import ./core/interner

pub type Device = device.Device
pub type Setting = device.Setting
pub type Condition = device.Condition

pub type Interner = interner.Interner
pub type Interned = interner.Interned
pub type Hits = interner.Hits

pub type OutOfRange = device.OutOfRange
pub type Full = flat_table.Full
pub type NoSuchNumber = interner.NoSuchNumber
