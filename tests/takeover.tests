// A recovery that starts while the bus is busy, or while another recovery is running.

import reinit { Bus, Link, Supervisor, supervise }
import sim
import tasks { Notify }
import ./helpers/buses { FailingReset, SlowReset, SlowTransfers }
import ./helpers/rig { configure, register_rig, setup }
import ./helpers/timeline { settle, year }

with reinit

// Starts a recovery, and another once that's waiting. Returns the devices that the second resumed.
fn recover_twice(supervisor: Supervisor) -> List<Text> {
  (_, report) = tasks.all(
    () => { expect supervisor.recover() fails :superseded },
    () => {
      settle()
      supervisor.recover()
    },
  )

  report.resumed
}

// A handler that won't be canceled, and succeeds even if its setup is withdrawn.
fn warm_up_and_configure(link: Link, time: Duration) {
  tasks.uncanceled(2 * time, () => {
    resets = Bus.reset.calls.size
    _ = tasks.sleep(time)
    configure(link) catch :withdrawn {}
    expect Bus.reset.calls.size == resets
  })
}

test "a second recovery abandons the first, and runs each handler once" {
  supervise(supervisor => {
    _ = supervisor.register("mux", link => configure(link))
    _ = supervisor.register("heater", link => {
      _ = link.transfer([1])
      _ = tasks.sleep(1m)
      _ = link.transfer([2])
    })

    _ = supervisor.register("valve", link => configure(link))
    expect recover_twice(supervisor) == ["mux", "heater", "valve"]
    expect Bus.events == [
      :reset,
      :transfer("mux", setup),
      :transfer("heater", [1]),
      :reset,
      :transfer("mux", setup),
      :transfer("heater", [1]),
      :transfer("heater", [2]),
      :transfer("valve", setup),
    ]
  })
}

test "a handler that won't be canceled ends before the next reset, and resumes nothing" {
  supervise(supervisor => {
    heater = supervisor.register("heater", link => warm_up_and_configure(link, 1m))
    _ = tasks.all(
      () => recover_twice(supervisor),
      () => {
        settle()
        supervisor.transfer(heater, [1])
      },
    )

    expect Bus.events == [:reset, :reset, :transfer("heater", setup), :transfer("heater", [1])]
  })
}

test "a recovery waits for an earlier one's handler, however long that takes" {
  supervise(supervisor => {
    _ = supervisor.register("heater", link => warm_up_and_configure(link, year))
    expect recover_twice(supervisor) == ["heater"]
    expect Bus.events == [:reset, :reset, :transfer("heater", setup)]
  })
}

test "a suspension lets a shielded handler send, even if its recovery had run out of time" {
  supervise(supervisor => {
    heater = supervisor.register("heater", link => warm_up_and_configure(link, 1m))
    _ = tasks.all(
      () => {
        expect tasks.limit_waits(500ms, () => supervisor.recover()) fails :canceled
      },
      () => {
        settle()
        supervisor.suspend(heater)
      },
    )

    expect Bus.events == [:reset, :transfer("heater", setup)]
  })
}

test "a recovery takes the bus from a shielded handler, even if its own had run out of time" {
  supervise(supervisor => {
    _ = supervisor.register("heater", link => warm_up_and_configure(link, 1m))
    _ = tasks.all(
      () => {
        expect tasks.limit_waits(500ms, () => supervisor.recover()) fails :superseded
      },
      () => {
        settle()
        supervisor.recover()
      },
    )

    expect Bus.events == [:reset, :reset, :transfer("heater", setup)]
  })
}

test "a recovery that runs out of time behind an earlier one never resets the bus" {
  supervise(supervisor => {
    heater = supervisor.register("heater", link => warm_up_and_configure(link, 1m))
    _ = tasks.all(
      () => { expect supervisor.recover() fails :superseded },
      () => {
        settle()
        expect tasks.limit_waits(1s, () => supervisor.recover()) fails :canceled
      },
    )

    expect tasks.limit_waits(1h, () => supervisor.transfer(heater, [1])) fails :withdrawn
    expect Bus.events == [:reset]
    expect supervisor.recover().resumed == ["heater"]
  })
}

test "a recovery cuts off a transfer that hangs, and keeps the ones that are queued" {
  supervise(supervisor => {
    rig = register_rig(edit supervisor)
    Bus.hang()
    _ = tasks.all(
      () => {
        expect supervisor.transfer(rig.valve, [1]) fails :unconfirmed
      },
      () => {
        settle()
        supervisor.transfer(rig.valve, [2])
      },
      () => {
        _ = tasks.sleep(1m)

        // The hang would time out by itself after a day, which the recovery mustn't wait for.
        tasks.limit_waits(1s, () => supervisor.recover())
      },
    )

    expect Bus.received("valve") == [setup, [2]]
  })
}

test "a caller that's out of time doesn't start a recovery" {
  supervise(supervisor => {
    rig = register_rig(edit supervisor)
    tasks.limit_waits(1s, () => {
      _ = tasks.sleep(1m)
      expect supervisor.recover() fails :canceled
    })

    _ = supervisor.transfer(rig.valve, [1])
    expect Bus.events == [:transfer("valve", [1])]
  })
}

test "a recovery that a handler's panic stops doesn't block the next one" {
  sim.allow_panics(1)
  supervise(supervisor => {
    _ = supervisor.register("sensor", link => {
      if link.transfer(setup).is_empty() { panic("a bug in the driver") }
    })

    expect tasks.isolated(() => supervisor.recover()) fails tasks.StopReport { .. }
    Bus.set_reply("sensor", setup, [1])
    expect supervisor.recover().resumed == ["sensor"]
  })
}

test "a recovery that's superseded during its reset runs no handler, and gives no report" {
  names = each(List<Text>(), ["valve"])
  with Bus = SlowReset {} {
    supervise(supervisor => {
      for name in names { _ = supervisor.register(name, link => configure(link)) }
      expect recover_twice(supervisor) == names
    })
  }

  expect Bus.events[..2] == [:reset, :reset] and Bus.events.size == 2 + names.size
}

test "a reset that's cut off isn't reported as one that failed" {
  with Bus = FailingReset {} {
    supervise(supervisor => {
      expect tasks.limit_waits(1s, () => supervisor.recover()) fails :canceled
      _ = tasks.all(
        () => { expect supervisor.recover() fails :superseded },
        () => {
          settle()
          expect supervisor.recover() fails :reset_failed
        },
      )
    })
  }
}

test "a recovery keeps the first transfer in the queue, and withdraws a shielded handler's behind it" {
  with Bus = SlowTransfers {} {
    supervise(supervisor => {
      valve = supervisor.register("valve", _ => {})
      _ = supervisor.register("heater", link => tasks.uncanceled(1h, () => {
        _ = tasks.sleep(3s)
        configure(link)
      }))

      _ = tasks.all(
        () => { expect supervisor.recover() fails :superseded },
        () => {
          // When this transfer ends, the queue has the valve's next one, and then the heater's
          // setup. The recovery pauses the valve's before either can run.
          _ = tasks.sleep(1s)
          _ = supervisor.transfer(valve, [1])
          supervisor.recover()
        },
        () => {
          _ = tasks.sleep(2s)
          supervisor.transfer(valve, [2])
        },
      )
    })
  }

  expect Bus.events == [
    :reset,
    :transfer("valve", [1]),
    :reset,
    :transfer("valve", [2]),
    :transfer("heater", setup),
  ]
}

test "a recovery that pauses the transfer whose turn it is doesn't let a shielded handler's go" {
  is_due = Notify.new()
  with Bus = SlowReset {} {
    supervise(supervisor => {
      valve = supervisor.register("valve", _ => is_due.wake_all())
      _ = supervisor.register("heater", link => tasks.uncanceled(1h, () => configure(link)))
      _ = tasks.all(
        () => { expect supervisor.recover() fails :superseded },
        () => {
          // The valve's transfer is woken as the valve resumes, and the heater's setup has to wait
          // for it. But this recovery pauses it before it can run.
          _ = is_due.wait()
          tasks.limit_waits(2m, () => supervisor.recover())
        },
        () => {
          settle()
          supervisor.transfer(valve, [1])
        },
      )
    })
  }

  expect Bus.events == [:reset, :reset, :transfer("valve", [1]), :transfer("heater", setup)]
}
