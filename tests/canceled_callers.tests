// A caller that's already canceled or out of time when it makes a call.

import reinit { Bus, supervise }
import tasks { Notify }
import ./helpers/rig { register_rig }

with reinit

type Call = transfer | recover | restore | handler_transfer

// A real loop would go on forever, but this one has to end if the test is to fail.
const retries = 100_000

// Runs out of time, and then retries. Returns whether a task that was ready got to run meanwhile.
fn retry_lets_others_run<E>(attempt: fn() fails E) -> Bool {
  has_run = Notify.new()
  is_ready = Notify.new()
  (result, _) = tasks.all(
    () => has_run.watch(watch => tasks.limit_waits(1s, () => {
      _ = tasks.sleep(1m)
      is_ready.wake_all()
      for _ in 0..retries {
        attempt() catch _ {}
        if watch.was_woken() { return true }
      }

      false
    })),
    () => {
      _ = is_ready.wait()
      has_run.wake_all()
    },
  )

  result
}

// That's the caller's own bug, but it mustn't freeze the daemon's other tasks.
test "a canceled caller that keeps retrying doesn't stop other tasks, and changes nothing" {
  call = each(Call.all)
  supervise(supervisor => {
    valve = supervisor.register("valve", link => {
      if call is :handler_transfer {
        expect retry_lets_others_run(() => { _ = link.transfer([1]) })
      }
    })

    match call {
      :transfer => expect retry_lets_others_run(() => { _ = supervisor.transfer(valve, [1]) })
      :recover => expect retry_lets_others_run(() => { _ = supervisor.recover() })
      :restore => expect retry_lets_others_run(() => { _ = supervisor.restore(valve) })
      :handler_transfer => _ = supervisor.recover()
    }

    _ = tasks.limit_waits(1s, () => supervisor.transfer(valve, [2]))
    expect Bus.received("valve") == [[2]]
  })
}

test "a caller that's out of time is told that nothing was sent, even if the bus is free" {
  supervise(supervisor => {
    rig = register_rig(edit supervisor)
    tasks.limit_waits(1s, () => {
      _ = tasks.sleep(1m)
      expect supervisor.transfer(rig.valve, [1]) fails :withdrawn
    })

    expect Bus.events.is_empty()
  })
}

test "a caller that's out of time doesn't start a recovery" {
  supervise(supervisor => {
    rig = register_rig(edit supervisor)
    tasks.limit_waits(1s, () => {
      _ = tasks.sleep(1m)
      expect supervisor.recover() fails :canceled
    })

    _ = supervisor.transfer(rig.valve, [1])
    expect Bus.events == [:transfer("valve", [1])]
  })
}

test "a caller that's out of time doesn't lift a suspension" {
  supervise(supervisor => {
    rig = register_rig(edit supervisor)
    supervisor.suspend(rig.valve)
    expect tasks.limit_waits(0s, () => supervisor.restore(rig.valve)) fails :canceled
    expect supervisor.state(rig.valve) == :paused(:suspended) and Bus.events.is_empty()
  })
}

test "a caller that's out of time can still suspend a device" {
  supervise(supervisor => {
    rig = register_rig(edit supervisor)
    tasks.limit_waits(0s, () => {
      supervisor.suspend(rig.valve)
      expect supervisor.state(rig.valve) == :paused(:suspended)
    })
  })
}
