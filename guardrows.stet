// An allocator that keeps different tenants' data apart by empty memory rows.

pub module

import ./core/device

pub const cell_bytes = device.cell_bytes

pub type Device = device.Device
pub type BadDevice = device.BadDevice
pub type Row = device.Row
