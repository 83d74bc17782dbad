// Handlers that shield themselves from cancels, by `as_cleanup` or `tasks.uncanceled`.

import reinit { Bus, Device, Link, Report, Supervisor, TransferError, supervise }
import tasks { Notify }
import ./helpers/buses { SlowReset, SlowTransfers, TimedBus }
import ./helpers/devices { register_valve, resumed, suspended }
import ./helpers/greenhouse { HandlerCalls, Handlers, mux_suspended, register_greenhouse }
import ./helpers/rig { configure, recover_twice, setup }
import ./helpers/timeline { Slot, Slots, Timeline, at, back_to_back, settle, sleep_until, year }

with reinit, Timeline = Slots.new(), Handlers = HandlerCalls.new(), Failures = FailureLog {}

const fan_suspended = Report { resumed: ["valve"], paused: [suspended("fan")] }

// The fan's requests that failed, and when.
shared port Failures = FailureLog { add, all }

type FailureLog { list: List<Failure> = [] }
data Failure { label: Text, error: TransferError, at: Int }

fn FailureLog.add(edit self, take failure: Failure) { @list.push(failure) }

fn FailureLog.all(self) -> List<Failure> { @list }

fn send(link: Link, label: Str) {
  _ = link.transfer(label) catch error {
    Failures.add(Failure { label, error, at: Timeline.now() })
    fail error
  }
}

// Its handler is shielded throughout, and sleeps for 100 ms before it sends its setup.
fn register_slow_fan(edit supervisor: Supervisor) -> Device {
  supervisor.register("fan", link => tasks.uncanceled(1h, () => {
    _ = tasks.sleep(100ms)
    send(link, "fan")
  }))
}

// Starts a recovery at 0 ms, and a second one later. Returns the second's report, and its end.
fn recover_again_at(ms: Int, supervisor: Supervisor) -> (Report, Int) {
  tasks.all(
    () => at(ms, () => supervisor.recover()),
    () => { expect supervisor.recover() fails :superseded },
  ).0
}

test "a recovery cuts off a shielded request that hangs" {
  is_cleanup = each(false, true)
  with Bus = TimedBus { hangs_at: 50 } {
    supervise(supervisor => {
      _ = supervisor.register("fan", link => if is_cleanup {
        as_cleanup(() => send(link, "fan"))
      } else {
        tasks.uncanceled(1h, () => send(link, "fan"))
      })

      _ = register_valve(edit supervisor)
      expect recover_again_at(1000, supervisor) == (resumed(["fan", "valve"]), 1070)
    })
  }

  expect Failures.all() == [Failure { label: "fan", error: :unconfirmed, at: 1000 }]
  expect Timeline.all()[1..]
    == [Slot { label: "fan", from: 50, to: 1000 }] + back_to_back(1000, ["reset", "fan", "valve"])
}

test "a shielded undo is withdrawn once a recovery has started" {
  is_restore = each(false, true)
  with Bus = TimedBus { hangs_at: if is_restore { 0 } else { 50 } } {
    supervise(supervisor => {
      fan = supervisor.register("fan", link => send(link, "fan") catch e {
        as_cleanup(() => send(link, "undo")) catch _ {}
        fail e
      })

      _ = register_valve(edit supervisor)
      _ = tasks.all(
        () => if is_restore {
          supervisor.suspend(fan)
          expect supervisor.restore(fan) fails :superseded
        } else {
          expect supervisor.recover() fails :superseded
        },
        () => {
          expect at(1000, () => supervisor.recover()) == (resumed(["fan", "valve"]), 1070)
        },
      )
    })
  }

  expect Failures.all() == [
    Failure { label: "fan", error: :unconfirmed, at: 1000 },
    Failure { label: "undo", error: :withdrawn, at: 1000 },
  ]

  expect Timeline.all().all(slot => slot.label != "undo")
}

test "the reset waits for a shielded handler to end, but its setup is withdrawn" {
  with Bus = TimedBus {} {
    supervise(supervisor => {
      _ = register_slow_fan(edit supervisor)
      _ = register_valve(edit supervisor)
      expect recover_again_at(80, supervisor) == (resumed(["fan", "valve"]), 320)
    })
  }

  expect Failures.all() == [Failure { label: "fan", error: :withdrawn, at: 150 }]
  expect Timeline.all()
    == back_to_back(0, ["reset"])
      + back_to_back(150, ["reset"])
      + back_to_back(300, ["fan", "valve"])
}

test "a suspension alone lets a shielded handler send, and doesn't cut it off" {
  suspended_at = each(80, 155)
  with Bus = TimedBus {} {
    supervise(supervisor => {
      fan = register_slow_fan(edit supervisor)
      _ = register_valve(edit supervisor)
      _ = tasks.all(
        () => {
          expect at(0, () => supervisor.recover()) == (fan_suspended, 170)
        },
        () => at(suspended_at, () => supervisor.suspend(fan)),
      )
    })
  }

  expect Failures.all().is_empty()
  expect Timeline.all()[1..] == back_to_back(150, ["fan", "valve"])
}

test "a caller that gives up lets a shielded handler send, and doesn't cut it off" {
  limit = each(80ms, 155ms)
  with Bus = TimedBus {} {
    supervise(supervisor => {
      _ = register_slow_fan(edit supervisor)
      _ = register_valve(edit supervisor)
      expect tasks.limit_waits(limit, () => supervisor.recover()) fails :canceled
    })
  }

  expect Failures.all().is_empty()
  expect Timeline.all()[1..] == back_to_back(150, ["fan"])
}

test "a recovery takes the bus from a shielded handler that a suspension had let go on" {
  with Bus = TimedBus {} {
    supervise(supervisor => {
      fan = register_slow_fan(edit supervisor)
      _ = register_valve(edit supervisor)
      _ = tasks.all(
        () => {
          expect recover_again_at(100, supervisor) == (fan_suspended, 210)
        },
        () => at(80, () => supervisor.suspend(fan)),
      )
    })
  }

  expect Failures.all() == [Failure { label: "fan", error: :withdrawn, at: 150 }]
  expect Timeline.all()[1..] == back_to_back(150, ["reset", "valve"])
}

// A real loop would go on forever, but this one has to end if the test is to fail.
const retries = 1000

// Retries without a pause. Returns whether it was told to stop.
fn retry_until_told(link: Link, stop: Notify) -> Bool {
  stop.watch(watch => {
    for _ in 0..retries {
      expect link.transfer("fan") fails :withdrawn
      if watch.was_woken() { return true }
    }

    false
  })
}

test "a shielded handler that has lost the bus and keeps retrying lets other tasks run" {
  is_retrying = Notify.new()
  stop = Notify.new()
  with Bus = TimedBus {} {
    supervise(supervisor => {
      _ = supervisor.register("fan", link => tasks.uncanceled(1h, () => {
        if Timeline.now() > 50 { return send(link, "fan") }
        sleep_until(150)
        is_retrying.wake_all()
        expect retry_until_told(link, stop)
      }))

      _ = register_valve(edit supervisor)
      _ = tasks.all(
        () => {
          expect recover_again_at(80, supervisor) == (resumed(["fan", "valve"]), 220)
        },
        () => {
          _ = is_retrying.wait()
          stop.wake_all()
        },
      )
    })
  }

  expect Timeline.all()[1..] == back_to_back(150, ["reset", "fan", "valve"])
}

test "a recovery cuts off one of a shielded handler's two requests, and withdraws the other" {
  with Bus = TimedBus {} {
    supervise(supervisor => {
      _ = supervisor.register("fan", link => tasks.uncanceled(1h, () => {
        _ = tasks.map(["F1", "F2"], label => send(link, label) catch _ {})
      }))

      expect recover_again_at(55, supervisor) == (Report { resumed: ["fan"], paused: [] }, 125)
    })
  }

  expect Failures.all().sorted_by(failure => failure.label) == [
    Failure { label: "F1", error: :unconfirmed, at: 55 },
    Failure { label: "F2", error: :withdrawn, at: 55 },
  ]
}

// A handler that won't be canceled, and succeeds even if its setup is withdrawn.
fn warm_up_and_configure(link: Link, time: Duration) {
  tasks.uncanceled(2 * time, () => {
    resets = Bus.reset.calls.size
    _ = tasks.sleep(time)
    configure(link) catch :withdrawn {}
    expect Bus.reset.calls.size == resets
  })
}

test "a handler that won't be canceled ends before the next reset, and resumes nothing" {
  supervise(supervisor => {
    heater = supervisor.register("heater", link => warm_up_and_configure(link, 1m))
    _ = tasks.all(
      () => recover_twice(supervisor),
      () => {
        settle()
        supervisor.transfer(heater, [1])
      },
    )

    expect Bus.events == [:reset, :reset, :transfer("heater", setup), :transfer("heater", [1])]
  })
}

test "a recovery waits for an earlier one's handler, however long that takes" {
  supervise(supervisor => {
    _ = supervisor.register("heater", link => warm_up_and_configure(link, year))
    expect recover_twice(supervisor) == ["heater"]
    expect Bus.events == [:reset, :reset, :transfer("heater", setup)]
  })
}

test "a suspension lets a shielded handler send, even if its recovery had run out of time" {
  supervise(supervisor => {
    heater = supervisor.register("heater", link => warm_up_and_configure(link, 1m))
    _ = tasks.all(
      () => {
        expect tasks.limit_waits(500ms, () => supervisor.recover()) fails :canceled
      },
      () => {
        settle()
        supervisor.suspend(heater)
      },
    )

    expect Bus.events == [:reset, :transfer("heater", setup)]
  })
}

test "a recovery takes the bus from a shielded handler, even if its own had run out of time" {
  supervise(supervisor => {
    _ = supervisor.register("heater", link => warm_up_and_configure(link, 1m))
    _ = tasks.all(
      () => {
        expect tasks.limit_waits(500ms, () => supervisor.recover()) fails :superseded
      },
      () => {
        settle()
        supervisor.recover()
      },
    )

    expect Bus.events == [:reset, :reset, :transfer("heater", setup)]
  })
}

test "a recovery that runs out of time behind an earlier one never resets the bus" {
  supervise(supervisor => {
    heater = supervisor.register("heater", link => warm_up_and_configure(link, 1m))
    _ = tasks.all(
      () => { expect supervisor.recover() fails :superseded },
      () => {
        settle()
        expect tasks.limit_waits(1s, () => supervisor.recover()) fails :canceled
      },
    )

    expect tasks.limit_waits(1h, () => supervisor.transfer(heater, [1])) fails :withdrawn
    expect Bus.events == [:reset]
    expect supervisor.recover().resumed == ["heater"]
  })
}

test "a recovery keeps the first transfer in the queue, and withdraws a shielded handler's behind it" {
  with Bus = SlowTransfers {} {
    supervise(supervisor => {
      valve = supervisor.register("valve", _ => {})
      _ = supervisor.register("heater", link => tasks.uncanceled(1h, () => {
        _ = tasks.sleep(3s)
        configure(link)
      }))

      _ = tasks.all(
        () => { expect supervisor.recover() fails :superseded },
        () => {
          // When this transfer ends, the queue has the valve's next one, and then the heater's
          // setup. The recovery pauses the valve's before either can run.
          _ = tasks.sleep(1s)
          _ = supervisor.transfer(valve, [1])
          supervisor.recover()
        },
        () => {
          _ = tasks.sleep(2s)
          supervisor.transfer(valve, [2])
        },
      )
    })
  }

  expect Bus.events == [
    :reset,
    :transfer("valve", [1]),
    :reset,
    :transfer("valve", [2]),
    :transfer("heater", setup),
  ]
}

test "a recovery that pauses the transfer whose turn it is doesn't let a shielded handler's go" {
  is_due = Notify.new()
  with Bus = SlowReset {} {
    supervise(supervisor => {
      valve = supervisor.register("valve", _ => is_due.wake_all())
      _ = supervisor.register("heater", link => tasks.uncanceled(1h, () => configure(link)))
      _ = tasks.all(
        () => { expect supervisor.recover() fails :superseded },
        () => {
          // The valve's transfer is woken as the valve resumes, and the heater's setup has to wait
          // for it. But this recovery pauses it before it can run.
          _ = is_due.wait()
          tasks.limit_waits(2m, () => supervisor.recover())
        },
        () => {
          settle()
          supervisor.transfer(valve, [1])
        },
      )
    })
  }

  expect Bus.events == [:reset, :reset, :transfer("valve", [1]), :transfer("heater", setup)]
}

test "a recovery waits for a suspended handler that won't be canceled, and ignores its success" {
  with Bus = TimedBus {} {
    supervise(supervisor => {
      house = register_greenhouse(edit supervisor, :shielded)
      _ = tasks.all(
        () => {
          expect at(0, () => supervisor.recover()) == (mux_suspended, 180)
        },
        () => at(65, () => supervisor.suspend(house.mux)),
      )
    })
  }

  expect Timeline.all()
    == back_to_back(0, ["reset", "mux"]) + back_to_back(160, ["thermometer", "valve"])
}

test "a recovery resets the bus only once a restore's handler has ended" {
  with Bus = TimedBus {} {
    supervise(supervisor => {
      house = register_greenhouse(edit supervisor, :shielded)
      supervisor.suspend(house.thermometer)
      _ = tasks.all(
        () => {
          expect supervisor.restore(house.thermometer) fails :superseded
        },
        () => {
          expect at(1, () => supervisor.restore(house.fan)) fails :superseded
          expect Timeline.now() == 2
        },
        () => at(2, () => supervisor.recover()),
      )
    })
  }

  expect Timeline.all()[..2] == back_to_back(100, ["reset", "mux"])
}
