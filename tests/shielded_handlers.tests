// Handlers that shield themselves from cancels. A fan and then an unrelated valve are registered.

import reinit { Bus, Device, Link, Report, Supervisor, TransferError, supervise }
import tasks { Notify }
import ./helpers/buses { TimedBus }
import ./helpers/devices { register_valve, resumed, suspended }
import ./helpers/timeline { Slot, Slots, Timeline, at, back_to_back, sleep_until }

with reinit, Timeline = Slots.new(), Failures = FailureLog {}

const only_valve = Report { resumed: ["valve"], paused: [suspended("fan")] }

// The fan's requests that failed, and when.
shared port Failures = FailureLog { add, all }

type FailureLog { list: List<Failure> = [] }
data Failure { label: Text, error: TransferError, at: Int }

fn FailureLog.add(edit self, take failure: Failure) { @list.push(failure) }

fn FailureLog.all(self) -> List<Failure> { @list }

fn send(link: Link, label: Str) {
  _ = link.transfer(label) catch error {
    Failures.add(Failure { label, error, at: Timeline.now() })
    fail error
  }
}

// Its handler is shielded throughout, and sleeps for 100 ms before it sends its setup.
fn register_slow_fan(edit supervisor: Supervisor) -> Device {
  supervisor.register("fan", link => tasks.uncanceled(1h, () => {
    _ = tasks.sleep(100ms)
    send(link, "fan")
  }))
}

// Starts a recovery at 0 ms, and a second one later. Returns the second's report, and its end.
fn recover_again_at(ms: Int, supervisor: Supervisor) -> (Report, Int) {
  tasks.all(
    () => at(ms, () => supervisor.recover()),
    () => { expect supervisor.recover() fails :superseded },
  ).0
}

test "a recovery cuts off a shielded request that hangs" {
  is_cleanup = each(false, true)
  with Bus = TimedBus { hangs_at: 50 } {
    supervise(supervisor => {
      _ = supervisor.register("fan", link => if is_cleanup {
        as_cleanup(() => send(link, "fan"))
      } else {
        tasks.uncanceled(1h, () => send(link, "fan"))
      })

      _ = register_valve(edit supervisor)
      expect recover_again_at(1000, supervisor) == (resumed(["fan", "valve"]), 1070)
    })
  }

  expect Failures.all() == [Failure { label: "fan", error: :unconfirmed, at: 1000 }]
  expect Timeline.all()[1..]
    == [Slot { label: "fan", from: 50, to: 1000 }] + back_to_back(1000, ["reset", "fan", "valve"])
}

test "a shielded undo is withdrawn once a recovery has started" {
  is_restore = each(false, true)
  with Bus = TimedBus { hangs_at: if is_restore { 0 } else { 50 } } {
    supervise(supervisor => {
      fan = supervisor.register("fan", link => send(link, "fan") catch e {
        as_cleanup(() => send(link, "undo")) catch _ {}
        fail e
      })

      _ = register_valve(edit supervisor)
      _ = tasks.all(
        () => if is_restore {
          supervisor.suspend(fan)
          expect supervisor.restore(fan) fails :superseded
        } else {
          expect supervisor.recover() fails :superseded
        },
        () => {
          expect at(1000, () => supervisor.recover()) == (resumed(["fan", "valve"]), 1070)
        },
      )
    })
  }

  expect Failures.all() == [
    Failure { label: "fan", error: :unconfirmed, at: 1000 },
    Failure { label: "undo", error: :withdrawn, at: 1000 },
  ]

  expect Timeline.all().all(slot => slot.label != "undo")
}

test "the reset waits for a shielded handler to end, but its setup is withdrawn" {
  with Bus = TimedBus {} {
    supervise(supervisor => {
      _ = register_slow_fan(edit supervisor)
      _ = register_valve(edit supervisor)
      expect recover_again_at(80, supervisor) == (resumed(["fan", "valve"]), 320)
    })
  }

  expect Failures.all() == [Failure { label: "fan", error: :withdrawn, at: 150 }]
  expect Timeline.all()
    == back_to_back(0, ["reset"])
      + back_to_back(150, ["reset"])
      + back_to_back(300, ["fan", "valve"])
}

test "a suspension alone lets a shielded handler send, and doesn't cut it off" {
  suspended_at = each(80, 155)
  with Bus = TimedBus {} {
    supervise(supervisor => {
      fan = register_slow_fan(edit supervisor)
      _ = register_valve(edit supervisor)
      _ = tasks.all(
        () => {
          expect at(0, () => supervisor.recover()) == (only_valve, 170)
        },
        () => at(suspended_at, () => supervisor.suspend(fan)),
      )
    })
  }

  expect Failures.all().is_empty()
  expect Timeline.all()[1..] == back_to_back(150, ["fan", "valve"])
}

test "a caller that gives up lets a shielded handler send, and doesn't cut it off" {
  limit = each(80ms, 155ms)
  with Bus = TimedBus {} {
    supervise(supervisor => {
      _ = register_slow_fan(edit supervisor)
      _ = register_valve(edit supervisor)
      expect tasks.limit_waits(limit, () => supervisor.recover()) fails :canceled
    })
  }

  expect Failures.all().is_empty()
  expect Timeline.all()[1..] == back_to_back(150, ["fan"])
}

test "a recovery takes the bus from a shielded handler that a suspension had let go on" {
  with Bus = TimedBus {} {
    supervise(supervisor => {
      fan = register_slow_fan(edit supervisor)
      _ = register_valve(edit supervisor)
      _ = tasks.all(
        () => {
          expect recover_again_at(100, supervisor) == (only_valve, 210)
        },
        () => at(80, () => supervisor.suspend(fan)),
      )
    })
  }

  expect Failures.all() == [Failure { label: "fan", error: :withdrawn, at: 150 }]
  expect Timeline.all()[1..] == back_to_back(150, ["reset", "valve"])
}

// A real loop would go on forever, but this one has to end if the test is to fail.
const retries = 1000

// Retries without a pause. Returns whether it was told to stop.
fn retry_until_told(link: Link, stop: Notify) -> Bool {
  stop.watch(watch => {
    for _ in 0..retries {
      expect link.transfer("fan") fails :withdrawn
      if watch.was_woken() { return true }
    }

    false
  })
}

test "a shielded handler that has lost the bus and keeps retrying lets other tasks run" {
  is_retrying = Notify.new()
  stop = Notify.new()
  with Bus = TimedBus {} {
    supervise(supervisor => {
      _ = supervisor.register("fan", link => tasks.uncanceled(1h, () => {
        if Timeline.now() > 50 { return send(link, "fan") }
        sleep_until(150)
        is_retrying.wake_all()
        expect retry_until_told(link, stop)
      }))

      _ = register_valve(edit supervisor)
      _ = tasks.all(
        () => {
          expect recover_again_at(80, supervisor) == (resumed(["fan", "valve"]), 220)
        },
        () => {
          _ = is_retrying.wait()
          stop.wake_all()
        },
      )
    })
  }

  expect Timeline.all()[1..] == back_to_back(150, ["reset", "fan", "valve"])
}

test "a recovery cuts off one of a shielded handler's two requests, and withdraws the other" {
  with Bus = TimedBus {} {
    supervise(supervisor => {
      _ = supervisor.register("fan", link => tasks.uncanceled(1h, () => {
        _ = tasks.map(["F1", "F2"], label => send(link, label) catch _ {})
      }))

      expect recover_again_at(55, supervisor) == (Report { resumed: ["fan"], paused: [] }, 125)
    })
  }

  expect Failures.all().sorted_by(failure => failure.label) == [
    Failure { label: "F1", error: :unconfirmed, at: 55 },
    Failure { label: "F2", error: :withdrawn, at: 55 },
  ]
}
