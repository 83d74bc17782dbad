// A caller that keeps retrying after it has been canceled. That's its own bug, but it mustn't
// freeze the daemon's other tasks.

import reinit { Bus, supervise }
import tasks { Notify }

with reinit

type Call = transfer | recover | restore | handler_transfer

// A real loop would go on forever, but this one has to end if the test is to fail.
const retries = 100_000

// Runs out of time, and then retries. Returns whether a task that was ready got to run meanwhile.
fn retry_lets_others_run<E>(attempt: fn() fails E) -> Bool {
  has_run = Notify.new()
  is_ready = Notify.new()
  (result, _) = tasks.all(
    () => has_run.watch(watch => tasks.limit_waits(1s, () => {
      _ = tasks.sleep(1m)
      is_ready.wake_all()
      for _ in 0..retries {
        attempt() catch _ {}
        if watch.was_woken() { return true }
      }

      false
    })),
    () => {
      _ = is_ready.wait()
      has_run.wake_all()
    },
  )

  result
}

test "a canceled caller that keeps retrying doesn't stop other tasks, and changes nothing" {
  call = each(Call.all)
  supervise(supervisor => {
    valve = supervisor.register("valve", link => {
      if call is :handler_transfer {
        expect retry_lets_others_run(() => { _ = link.transfer([1]) })
      }
    })

    match call {
      :transfer => expect retry_lets_others_run(() => { _ = supervisor.transfer(valve, [1]) })
      :recover => expect retry_lets_others_run(() => { _ = supervisor.recover() })
      :restore => expect retry_lets_others_run(() => { _ = supervisor.restore(valve) })
      :handler_transfer => _ = supervisor.recover()
    }

    _ = tasks.limit_waits(1s, () => supervisor.transfer(valve, [2]))
    expect Bus.received("valve") == [[2]]
  })
}
