// Runs a bus whose calls block on the real runtime, since that orders tasks differently from a
// test's. A task that falls due during a call has to run after two more at most.

import reinit { Bus, Device, Scheduler, Supervisor, Traffic }
import tasks

// When each call on the bus began.
shared port Calls = CallLog { begin, count_after }

type CallLog { starts: List<MonotonicTime> = [] }

fn CallLog.begin(edit self, now: MonotonicTime) { @starts.push(now) }

fn CallLog.count_after(self, time: MonotonicTime) -> Int { @starts.count(start => start > time) }

type BlockingBus {}

BlockingBus is Bus {
  fn reset(self) -> Bus.reset {
    block()
    :done
  }

  fn transfer(self, _device: Str, _request: [u8]) -> Bus.transfer {
    block()
    :replied([])
  }
}

fn block() {
  Calls.begin(Clock.monotonic())
  Timer.block_core(5ms)
}

// What keeps the bus busy. A hurried caller's time runs out while its call is on the bus.
type Work = handler | transfers | backlog | resets | hurried_caller | hurried_callers

const calls = 40

fn keep_busy(supervisor: Supervisor, sensor: Device, work: Work) {
  match work {
    :handler => _ = supervisor.recover()
    :transfers => for _ in 0..calls { _ = supervisor.transfer(sensor, [1]) }
    :backlog => tasks.each_index(calls, _ => { _ = supervisor.transfer(sensor, [1]) })
    :resets => {
      supervisor.suspend(sensor)
      for _ in 0..calls { _ = supervisor.recover() }
    }
    :hurried_caller => hurry(supervisor, sensor)
    :hurried_callers => tasks.each_index(4, _ => hurry(supervisor, sensor))
  }
}

fn hurry(supervisor: Supervisor, sensor: Device) {
  for _ in 0..calls {
    _ = tasks.limit_waits(3ms, () => supervisor.transfer(sensor, [1])) catch _ {}
  }
}

// Sleeps again and again, and returns the most calls that began while it was due to wake.
fn longest_lag() -> Int {
  var longest = 0
  for _ in 0..8 {
    due = Clock.monotonic() + 13ms
    _ = Timer.sleep(13ms)
    longest = max(longest, Calls.count_after(due))
  }

  longest
}

fn lag_during(work: Work) -> Int {
  with Calls = CallLog {} {
    with Bus = BlockingBus {}, Traffic = Scheduler.new() {
      reinit.supervise(supervisor => {
        sensor = supervisor.register("sensor", link => {
          for _ in 0..calls { _ = link.transfer([0]) }
        })

        tasks.all(() => keep_busy(supervisor, sensor, work), () => longest_lag()).1
      })
    }
  }
}

fn main() -> u8 {
  lags = Work.all.map(work => (work, lag_during(work)))
  for (work, lag) in lags { Console.print("{work}: a task was late by {lag} calls") }
  if lags.all(((_, lag)) => lag <= 2) { 0 } else { 1 }
}
