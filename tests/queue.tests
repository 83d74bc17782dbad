// Transfers that are queued while a recovery runs, or after it.

import reinit { Bus, supervise }
import tasks
import ./helpers/buses { SlowValve }
import ./helpers/rig { configure, register_rig, setup }
import ./helpers/timeline { settle, year }

with reinit

test "before any recovery, a transfer goes straight to its device" {
  supervise(supervisor => {
    rig = register_rig(edit supervisor)
    Bus.set_reply("sensor", [1], [21, 5])
    expect supervisor.transfer(rig.sensor, [1]) == [21, 5]
    expect Bus.events == [:transfer("sensor", [1])]
  })
}

test "a transfer that fails says why, and frees the bus" {
  supervise(supervisor => {
    rig = register_rig(edit supervisor)
    Bus.unplug("valve")
    expect supervisor.transfer(rig.valve, [1]) fails :no_answer

    Bus.transfer.answer_next(each(:timed_out, :malformed))
    expect supervisor.transfer(rig.sensor, [1]) fails :unconfirmed

    Bus.hold_line()
    expect supervisor.transfer(rig.sensor, [2]) fails :line_held
    _ = supervisor.recover()
    _ = supervisor.transfer(rig.sensor, [3])
    expect Bus.received("sensor") == [setup, [3]]
  })
}

test "each device's transfers wait for its own handler, and not for a slower one" {
  supervise(supervisor => {
    valve = supervisor.register("valve", link => configure(link))
    heater = supervisor.register("heater", link => {
      _ = tasks.sleep(1m)
      configure(link)
    })

    _ = tasks.all(
      () => supervisor.recover(),
      () => {
        settle()
        tasks.all(() => supervisor.transfer(valve, [1]), () => supervisor.transfer(heater, [2]))
      },
    )

    expect Bus.events == [
      :reset,
      :transfer("valve", setup),
      :transfer("valve", [1]),
      :transfer("heater", setup),
      :transfer("heater", [2]),
    ]
  })
}

test "transfers behind a failed multiplexer are held, in order, until a recovery brings it back" {
  supervise(supervisor => {
    rig = register_rig(edit supervisor)
    Bus.unplug("inner")
    _ = supervisor.recover()

    _ = tasks.all(
      () => {
        _ = tasks.sleep(year)
        _ = supervisor.transfer(rig.valve, [9])
        expect Bus.received("valve") == [setup, [9]] and Bus.received("sensor").is_empty()

        Bus.plug_in("inner")
        supervisor.recover()
      },
      () => tasks.map_index(3, n => {
        _ = tasks.sleep(1s * n)
        supervisor.transfer(rig.sensor, [u8(n)])
      }),
    )

    expect Bus.received("sensor") == [setup, [0], [1], [2]]
  })
}

test "a held transfer that runs out of time is never sent" {
  supervise(supervisor => {
    rig = register_rig(edit supervisor)
    Bus.fail_next_reset()
    expect supervisor.recover() fails :reset_failed
    expect tasks.limit_waits(1s, () => supervisor.transfer(rig.valve, [1])) fails :withdrawn

    _ = supervisor.recover()
    _ = supervisor.transfer(rig.valve, [2])
    expect Bus.received("valve") == [setup, [2]]
  })
}

test "a handler that returns because it was canceled doesn't resume its device" {
  supervise(supervisor => {
    heater = supervisor.register("heater", _ => { _ = tasks.sleep(1m) })
    expect tasks.limit_waits(1s, () => supervisor.recover()) fails :canceled
    expect tasks.limit_waits(1h, () => supervisor.transfer(heater, [1])) fails :withdrawn
  })
}

test "a device that's registered after a recovery waits for the next one" {
  supervise(supervisor => {
    _ = supervisor.recover()
    late = supervisor.register("late", link => configure(link))
    expect tasks.limit_waits(1h, () => supervisor.transfer(late, [1])) fails :withdrawn

    _ = supervisor.recover()
    _ = supervisor.transfer(late, [2])
    expect Bus.received("late") == [setup, [2]]
  })
}

test "a resumed device's transfer isn't cut off when a later handler needs the bus, or ends" {
  needs_bus = each(false, true)
  with Bus = SlowValve {} {
    supervise(supervisor => {
      valve = supervisor.register("valve", link => configure(link))
      _ = supervisor.register("heater", link => {
        _ = tasks.sleep(1m)
        if needs_bus { configure(link) }
      })

      (report, _) = tasks.all(
        () => supervisor.recover(),
        () => {
          settle()
          supervisor.transfer(valve, [1])
        },
      )

      expect report.resumed == ["valve", "heater"]
    })
  }

  expect Bus.events[..3] == [:reset, :transfer("valve", setup), :transfer("valve", [1])]
  expect Bus.received("heater") == if needs_bus { [setup] } else { [] }
}

test "a caller that's canceled just as its turn comes is told that nothing was sent" {
  with Bus = SlowValve {} {
    supervise(supervisor => {
      valve = supervisor.register("valve", _ => {})

      // The first transfer wakes the second as it ends, and the second is canceled before it runs.
      tasks.cancel_when(
        () => {
          settle()
          expect supervisor.transfer(valve, [2]) fails :withdrawn
        },
        () => { expect supervisor.transfer(valve, [1]) == [] },
      )
    })
  }

  expect Bus.events == [:transfer("valve", [1])]
}
