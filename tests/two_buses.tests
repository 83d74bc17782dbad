// A daemon with two buses, each of which has its own Scheduler.

import reinit { Bus, Report, Scheduler, Traffic, supervise }
import tasks
import ./helpers/buses { TimedBus }
import ./helpers/greenhouse { HandlerCalls, Handlers }
import ./helpers/timeline { Slots, Timeline, at }

with reinit, Timeline = Slots.new(), Handlers = HandlerCalls.new()

test "recovering one bus leaves the other's device alone, though it has the same name" {
  (recovered, (_, replied_at)) = tasks.all(
    () => with Bus = TimedBus {}, Traffic = Scheduler.new() {
      supervise(supervisor => {
        _ = supervisor.register("valve", link => {
          Handlers.note("first")
          _ = link.transfer("setup")
        })

        at(0, () => supervisor.recover())
      })
    },
    () => with Bus = TimedBus {}, Traffic = Scheduler.new() {
      supervise(supervisor => {
        valve = supervisor.register("valve", link => {
          Handlers.note("second")
          _ = link.transfer("setup")
        })

        at(20, () => supervisor.transfer(valve, "V1"))
      })
    },
  )

  expect recovered == (Report { resumed: ["valve"], paused: [] }, 60)
  expect replied_at == 30 and Handlers.called() == ["first"]
}
