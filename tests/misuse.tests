// A caller's mistakes, which would otherwise send one device's requests to another.

import reinit { Bus, Scheduler, Traffic, supervise }
import sim
import tasks
import ./rig { register_rig }

with reinit

test "a Scheduler serves only one Supervisor" {
  sim.allow_panics(1)
  supervise(_ => {})
  expect tasks.isolated(() => supervise(_ => {})) fails tasks.StopReport { .. }
}

test "another bus's device is refused" {
  sim.allow_panics(1)
  stranger = with Traffic = Scheduler.new() {
    supervise(supervisor => supervisor.register("stranger", _ => {}))
  }

  supervise(supervisor => {
    _ = register_rig(edit supervisor)
    expect tasks.isolated(() => supervisor.transfer(stranger, [1])) fails tasks.StopReport { .. }
    expect Bus.events.is_empty()
  })
}

test "another bus's multiplexer is refused" {
  sim.allow_panics(1)
  stranger = with Traffic = Scheduler.new() {
    supervise(supervisor => supervisor.register("stranger", _ => {}))
  }

  expect tasks.isolated(() => supervise(supervisor => {
    _ = register_rig(edit supervisor)
    _ = supervisor.register("heater", behind: stranger, _ => {})
  })) fails tasks.StopReport { .. }
}
