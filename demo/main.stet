// A greenhouse daemon. Its bus jams, and after the reset the east multiplexer doesn't come back.
// The daemon later brings it back without another reset.

import backoff { Backoff }
import reinit { Bus, Device, HandlerFailed, Link, Report, Scheduler, Supervisor, Traffic }
import tasks

const identify: List<u8> = [0x0f]
const power_on: List<u8> = [0x20]
const measure: List<u8> = [0x30]
const thermometer_id: List<u8> = [0xbc]

// This stands in for the hardware. A real provider looks up the device's address by its name.
shared type PretendBus { is_jammed: Bool = true, is_east_mux_loose: Bool = true }

PretendBus is Bus {
  fn reset(edit self) -> Bus.reset {
    @is_jammed = false
    :done
  }

  fn transfer(edit self, device: Str, request: [u8]) -> Bus.transfer {
    if @is_jammed { return :line_held }
    if device == "east mux" and replace(edit @is_east_mux_loose, false) { return :no_answer }
    :replied(if request == identify { thermometer_id } else { [21] })
  }
}

fn set_up_mux(link: Link) { _ = link.transfer(power_on) }

fn set_up_thermometer(link: Link) {
  if link.transfer(identify) != thermometer_id {
    fail HandlerFailed { reason: "it's the wrong chip" }
  }

  _ = link.transfer(power_on)
  _ = tasks.sleep(50ms)  // It has to warm up.
}

// A failed reset leaves every device paused, and nothing else would start another recovery.
fn recover(supervisor: Supervisor) {
  var retries = Backoff.new(max_attempts: 3)
  loop {
    report = supervisor.recover() catch e {
      // If another recovery has taken over, that one reports, and tries again if it has to.
      if e is not :superseded { Console.print("no recovery: {e}") }
      if e is :reset_failed and retries.wait() { continue }
      return
    }

    print_report(report)
    return
  }
}

// Sets up a multiplexer that's paused, and what's behind it, while the other devices carry on.
fn bring_back(supervisor: Supervisor, mux: Device) {
  :paused(reason) = supervisor.state(mux) else return
  Console.print("restoring {mux.name}, since {reason}")
  report = supervisor.restore(mux) catch e {
    if e is not :superseded { Console.print("no restore: {e}") }
    return
  }

  print_report(report)
}

fn print_report(report: Report) {
  for name in report.resumed { Console.print("{name} is back") }
  for device in report.paused { Console.print("{device.name} stays paused: {device.reason}") }
}

fn poll(supervisor: Supervisor, thermometer: Device) {
  // A paused device's transfers wait for as long as it takes, unless they have a deadline.
  reply = tasks.limit_waits(500ms, () => supervisor.transfer(thermometer, measure)) catch e {
    Console.print("{thermometer.name}: {e}")
    if e is :line_held { recover(supervisor) }
    return
  }

  Console.print(match reply {
    [degrees] => "{thermometer.name}: {degrees} °C"
    else => "{thermometer.name}: the reply is the wrong size"
  })
}

fn run_greenhouse() {
  reinit.supervise(supervisor => {
    var muxes = List<Device>(), thermometers = List<Device>()
    for side in ["east", "west"] {
      mux = supervisor.register("{side} mux", set_up_mux)
      muxes.push(mux)
      thermometers.push(supervisor.register("{side} thermometer", behind: mux, set_up_thermometer))
    }

    // The first poll finds the bus jammed, and the others are queued while it's recovered.
    _ = tasks.map(thermometers, thermometer => {
      for _ in 0..2 { poll(supervisor, thermometer) }
    })

    for mux in muxes { bring_back(supervisor, mux) }
    for thermometer in thermometers { poll(supervisor, thermometer) }
  })
}

fn main() {
  with Bus = PretendBus {}, Traffic = Scheduler.new() { run_greenhouse() }
}
