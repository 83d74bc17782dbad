// A caller's mistakes, which would otherwise send one device's requests to another.

import reinit { Bus, BusEvent, Device, Scheduler, Traffic, supervise }
import sim
import tasks
import ./helpers/rig { configure, register_rig }

with reinit

test "a Scheduler serves only one Supervisor" {
  sim.allow_panics(1)
  supervise(_ => {})
  expect tasks.isolated(() => supervise(_ => {})) fails tasks.StopReport { .. }
}

// If it's called "outer", it has the same name and position as the rig's first device.
fn device_on_another_bus(name: Str) -> Device {
  with Traffic = Scheduler.new() {
    supervise(supervisor => supervisor.register(name, _ => {}))
  }
}

type DeviceCall = transfer | state | suspend | restore

test "another bus's device is refused" {
  sim.allow_panics(1)
  stranger = device_on_another_bus(each("stranger", "outer"))
  call = each(DeviceCall.all)
  supervise(supervisor => {
    rig = register_rig(edit supervisor)
    expect tasks.isolated(() => match call {
      :transfer => _ = supervisor.transfer(stranger, [1])
      :state => _ = supervisor.state(stranger)
      :suspend => supervisor.suspend(stranger)
      :restore => _ = supervisor.restore(stranger)
    }) fails tasks.StopReport { .. }

    expect Bus.events.is_empty() and supervisor.state(rig.outer) == :ready
  })
}

test "another bus's multiplexer is refused" {
  sim.allow_panics(1)
  stranger = device_on_another_bus(each("stranger", "outer"))
  expect tasks.isolated(() => supervise(supervisor => {
    _ = register_rig(edit supervisor)
    _ = supervisor.register("heater", behind: stranger, _ => {})
  })) fails tasks.StopReport { .. }
}

type Use = register | transfer | recover | handler | state | suspend | restore

test "a Supervisor can't be used with a Scheduler that doesn't know what's paused" {
  sim.allow_panics(1)
  use = each(Use.all)
  expect tasks.isolated(() => with Traffic = Scheduler.new() {
    supervise(supervisor => {
      valve =
        supervisor.register("valve", link => with Traffic = Scheduler.new() { configure(link) })
      match use {
        :register => with Traffic = Scheduler.new() {
          _ = supervisor.register("heater", _ => {})
        }
        :transfer => with Traffic = Scheduler.new() { _ = supervisor.transfer(valve, [1]) }
        :recover => with Traffic = Scheduler.new() { _ = supervisor.recover() }
        :handler => _ = supervisor.recover()
        :state => with Traffic = Scheduler.new() { _ = supervisor.state(valve) }
        :suspend => with Traffic = Scheduler.new() { supervisor.suspend(valve) }
        :restore => with Traffic = Scheduler.new() { _ = supervisor.restore(valve) }
      }
    })
  }) fails tasks.StopReport { .. }

  expect Bus.events == if use is :handler { [BusEvent.reset] } else { [] }
}
