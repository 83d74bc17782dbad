// Devices for a timed bus, and what reports say about them.

import reinit { Device, Link, Paused, Report, Supervisor }

// A handler whose one request is labeled with its device's name.
pub fn send_name(link: Link) { _ = link.transfer(link.device.name) }

pub fn register_valve(edit supervisor: Supervisor) -> Device {
  supervisor.register("valve", send_name)
}

// A report in which these devices are back, and none is paused.
pub fn resumed(names: [Text]) -> Report { Report { resumed: names, paused: [] } }

pub fn suspended(name: Str) -> Paused { Paused { name, reason: :suspended } }
