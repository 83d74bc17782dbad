// README.md's advice on trying again: what's left after a recovery has failed, until its caller
// does.

import reinit { Bus, supervise }
import tasks
import ../helpers/buses { TimedBus }
import ../helpers/timeline { Slots, Timeline, sleep_until, year }

with reinit, Timeline = Slots.new()

test "a recovery with too short a limit leaves every device paused, until its caller tries again" {
  pause = each(0s, year)
  with Bus = TimedBus {} {
    supervise(supervisor => {
      fan = supervisor.register("fan", _ => { _ = tasks.sleep(200ms) })
      valve = supervisor.register("valve", _ => { _ = tasks.sleep(200ms) })
      _ = tasks.all(
        () => { expect supervisor.recover() fails :superseded },
        () => {
          sleep_until(300)
          expect tasks.limit_waits(100ms, () => supervisor.recover()) fails :canceled
          expect Timeline.now() == 400

          _ = tasks.sleep(pause)
          expect [fan, valve].all(device => supervisor.state(device) == :paused(:not_set_up))
          expect tasks.limit_waits(1s, () => supervisor.recover()).resumed == ["fan", "valve"]
          expect Timeline.now() == 850 + pause.ms()
        },
      )
    })
  }

  expect Bus.events == [:reset, :reset, :reset]
}
