// The devices and handlers that the tests share.

import reinit { Device, DeviceState, Link, Supervisor }
import tasks
import ./timeline { settle }

// The request that the handlers send.
pub const setup: List<u8> = [0xc0]

pub fn configure(link: Link) { _ = link.transfer(setup) }

// The sensor is behind the inner multiplexer, which is behind the outer one. The valve is on the
// bus itself.
pub data Rig { outer: Device, inner: Device, sensor: Device, valve: Device }

pub fn register_rig(edit supervisor: Supervisor) -> Rig {
  outer = supervisor.register("outer", link => configure(link))
  inner = supervisor.register("inner", behind: outer, link => configure(link))
  sensor = supervisor.register("sensor", behind: inner, link => configure(link))
  valve = supervisor.register("valve", link => configure(link))
  Rig { outer, inner, sensor, valve }
}

pub fn Rig.states(self, supervisor: Supervisor) -> List<DeviceState> {
  [@outer, @inner, @sensor, @valve].map(device => supervisor.state(device))
}

// Starts a recovery, and another once that's waiting. Returns the devices that the second resumed.
pub fn recover_twice(supervisor: Supervisor) -> List<Text> {
  (_, report) = tasks.all(
    () => { expect supervisor.recover() fails :superseded },
    () => {
      settle()
      supervisor.recover()
    },
  )

  report.resumed
}
