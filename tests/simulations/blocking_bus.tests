// Generated work on a bus whose calls block. Whoever makes those calls, and however they end, a
// task that falls due during one has to run after two more at most.

import reinit { Bus, Device, Supervisor, supervise }
import tasks
import ../helpers/buses { BlockingBus }
import ../helpers/timeline { Slots, Timeline, sleep_until }

with reinit, Timeline = Slots.new()

type Few = Int where 0 <= it <= 8
type Millis = Int where 0 <= it <= 300

// A task that makes one kind of call again and again. A hurried one's time runs out during each
// call on the bus.
type Call = transfer | recover | restore
data Caller { call: Call, times: Few, is_hurried: Bool }
type Callers = List<Caller> where it.size <= 8

fn keep_calling(supervisor: Supervisor, device: Device, caller: Caller) {
  for _ in 0..caller.times {
    tasks.limit_waits(if caller.is_hurried { 5ms } else { 1m }, () => match caller.call {
      :transfer => _ = supervisor.transfer(device, "queued") catch _ {}
      :recover => _ = supervisor.recover() catch _ {}
      :restore => {
        supervisor.suspend(device)
        _ = supervisor.restore(device) catch _ {}
      }
    })
  }
}

test "a task that falls due during a call runs after two more at most" (
  callers: Callers,
  setup_requests: Few,
  due_at: Millis,
) {
  with Bus = BlockingBus {} {
    supervise(supervisor => {
      requests = setup_requests
      device = supervisor.register("sensor", link => {
        for _ in 0..requests { _ = link.transfer("setup") }
      })

      _ = tasks.all(
        () => tasks.map(callers, caller => keep_calling(supervisor, device, caller)),
        () => {
          sleep_until(due_at)
          expect Timeline.all().count(slot => slot.from > due_at) <= 2
        },
      )
    })
  }
}
