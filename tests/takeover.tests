// A recovery that takes over from a transfer or another recovery, or from one that has stopped.

import reinit { Bus, supervise }
import sim
import tasks
import ./helpers/buses { FailingReset, SlowReset }
import ./helpers/rig { configure, recover_twice, register_rig, setup }
import ./helpers/timeline { settle }

with reinit

test "a second recovery abandons the first, and runs each handler once" {
  supervise(supervisor => {
    _ = supervisor.register("mux", link => configure(link))
    _ = supervisor.register("heater", link => {
      _ = link.transfer([1])
      _ = tasks.sleep(1m)
      _ = link.transfer([2])
    })

    _ = supervisor.register("valve", link => configure(link))
    expect recover_twice(supervisor) == ["mux", "heater", "valve"]
    expect Bus.events == [
      :reset,
      :transfer("mux", setup),
      :transfer("heater", [1]),
      :reset,
      :transfer("mux", setup),
      :transfer("heater", [1]),
      :transfer("heater", [2]),
      :transfer("valve", setup),
    ]
  })
}

test "a recovery cuts off a transfer that hangs, and keeps the ones that are queued" {
  supervise(supervisor => {
    rig = register_rig(edit supervisor)
    Bus.hang()
    _ = tasks.all(
      () => {
        expect supervisor.transfer(rig.valve, [1]) fails :unconfirmed
      },
      () => {
        settle()
        supervisor.transfer(rig.valve, [2])
      },
      () => {
        _ = tasks.sleep(1m)

        // The hang would time out by itself after a day, which the recovery mustn't wait for.
        tasks.limit_waits(1s, () => supervisor.recover())
      },
    )

    expect Bus.received("valve") == [setup, [2]]
  })
}

test "a recovery that a handler's panic stops doesn't block the next one" {
  sim.allow_panics(1)
  supervise(supervisor => {
    _ = supervisor.register("sensor", link => {
      if link.transfer(setup).is_empty() { panic("a bug in the driver") }
    })

    expect tasks.isolated(() => supervisor.recover()) fails tasks.StopReport { .. }
    Bus.set_reply("sensor", setup, [1])
    expect supervisor.recover().resumed == ["sensor"]
  })
}

test "a recovery that's superseded during its reset runs no handler, and gives no report" {
  names = each(List<Text>(), ["valve"])
  with Bus = SlowReset {} {
    supervise(supervisor => {
      for name in names { _ = supervisor.register(name, link => configure(link)) }
      expect recover_twice(supervisor) == names
    })
  }

  expect Bus.events[..2] == [:reset, :reset] and Bus.events.size == 2 + names.size
}

test "a reset that's cut off isn't reported as one that failed" {
  with Bus = FailingReset {} {
    supervise(supervisor => {
      expect tasks.limit_waits(1s, () => supervisor.recover()) fails :canceled
      _ = tasks.all(
        () => { expect supervisor.recover() fails :superseded },
        () => {
          settle()
          expect supervisor.recover() fails :reset_failed
        },
      )
    })
  }
}
