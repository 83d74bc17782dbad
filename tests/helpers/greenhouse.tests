// A mux with a thermometer and a fan behind it, and an unrelated valve, for the tests of suspending
// and restoring on a timed bus. Each handler's request is labeled with its device's name.

import reinit { Device, DeviceState, Link, Paused, Report, Supervisor }
import tasks
import ./devices { send_name, suspended }

// The devices whose handlers have been called, in order.
pub shared port Handlers = HandlerCalls { note, called }

pub type HandlerCalls { names: List<Text> }

pub fn HandlerCalls.new() -> HandlerCalls { HandlerCalls { names: [] } }

pub fn HandlerCalls.note(edit self, name: Str) { @names.push(name) }

pub fn HandlerCalls.called(self) -> List<Text> { @names }

pub data Greenhouse { mux: Device, thermometer: Device, fan: Device, valve: Device }

// What the thermometer's handler does. A shielded one sleeps for 100 ms first, and ignores cancels.
pub type Thermometer = sound | hangs | shielded | panics

pub const mux_branch: List<Text> = ["mux", "thermometer", "fan"]
pub const all_four: List<Text> = ["mux", "thermometer", "fan", "valve"]
pub const branch_resumed = Report { resumed: mux_branch, paused: [] }
pub const all_resumed = Report { resumed: all_four, paused: [] }

pub fn register_greenhouse(
  edit supervisor: Supervisor,
  kind: Thermometer = :sound,
  urgent: [Str] = [],
) -> Greenhouse {
  mux = register(edit supervisor, "mux", none, :sound, urgent)
  thermometer = register(edit supervisor, "thermometer", mux, kind, urgent)
  fan = register(edit supervisor, "fan", mux, :sound, urgent)
  valve = register(edit supervisor, "valve", none, :sound, urgent)
  Greenhouse { mux, thermometer, fan, valve }
}

fn register(
  edit supervisor: Supervisor,
  name: Str,
  behind: Device?,
  kind: Thermometer,
  urgent: [Str],
) -> Device {
  supervisor.register(name, behind, urgent: urgent.has(name), link => set_up(link, kind))
}

fn set_up(link: Link, kind: Thermometer) {
  Handlers.note(link.device.name)
  match kind {
    :sound => send_name(link)
    :hangs => _ = tasks.sleep(forever)
    :shielded => tasks.uncanceled(1h, () => {
      _ = tasks.sleep(100ms)
      send_name(link)
    })
    :panics => {
      send_name(link)
      panic("a bug in the driver")
    }
  }
}

pub fn Greenhouse.states(self, supervisor: Supervisor) -> List<DeviceState> {
  [@mux, @thermometer, @fan, @valve].map(device => supervisor.state(device))
}

pub fn behind_mux(name: Str) -> Paused { Paused { name, reason: :behind("mux") } }

pub const mux_suspended = Report {
  resumed: ["valve"],
  paused: [suspended("mux"), behind_mux("thermometer"), behind_mux("fan")],
}
