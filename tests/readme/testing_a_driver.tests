// README.md's advice on testing a driver against the fake bus.

import reinit { Bus, Device, Supervisor }
import tasks

// Keep this the same as in README.md.
test "the valve is set up again after the bus jams" with reinit {
  reinit.supervise(supervisor => {
    valve = supervisor.register("valve", link => { _ = link.transfer([0x20]) })
    Bus.hold_line()
    expect supervisor.transfer(valve, [1]) fails :line_held
    expect supervisor.recover().resumed == ["valve"]
    expect Bus.received("valve") == [[0x20]]
  })
}

test "with late requests left out, a device gets its setup first after a reset" with reinit {
  reinit.supervise(supervisor => {
    valve = supervisor.register("valve", link => { _ = link.transfer([0x20]) })
    simulate(except: [:late_request], () => race_a_recovery(supervisor, valve))
    if Bus.events.has(:reset) and Bus.received("valve").first() is some(first) {
      expect first == [0x20]
    }
  })
}

fn race_a_recovery(supervisor: Supervisor, valve: Device) {
  _ = tasks.all(
    () => {
      _ = tasks.limit_waits(1s, () => supervisor.transfer(valve, [1])) catch _ {}
    },
    () => {
      _ = tasks.sleep(1ms)
      _ = supervisor.recover() catch _ {}
    },
  )
}
