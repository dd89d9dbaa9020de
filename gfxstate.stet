// Gives each distinct drawing configuration one small number. Describe the settings in a Device,
// make an Interner from it, call set as settings change, and call intern before each draw.
// go_back_to makes a number's configuration current again. To keep the numbers for the next run,
// store what save returns, and give it to Interner.load.

pub module

import ./core/device
import ./core/flat_table
import ./core/interner
import ./core/loader

pub type Device = device.Device
pub type Setting = device.Setting
pub type Condition = device.Condition

pub type Interner = interner.Interner
pub type Interned = interner.Interned
pub type Hits = interner.Hits
pub type Loaded = interner.Loaded
pub type StopReason = loader.StopReason

pub type OutOfRange = device.OutOfRange
pub type Full = flat_table.Full
pub type NoSuchNumber = interner.NoSuchNumber
pub type NotInterned = interner.NotInterned
