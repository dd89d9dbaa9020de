// Gives each distinct drawing configuration one small number.

pub module

import ./core/device

pub type Device = device.Device
pub type Setting = device.Setting
pub type Condition = device.Condition
pub type OutOfRange = device.OutOfRange
