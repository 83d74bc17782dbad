// README.md's handler that retries, on a fan that's unplugged. A valve is registered after it.

import reinit { Bus, Link, Paused, Report, supervise }
import tasks
import ../helpers/buses { TimedBus }
import ../helpers/devices { register_valve, resumed, suspended }
import ../helpers/timeline { Slots, Timeline, at }

with reinit, Timeline = Slots.new()

// Keep this the same as in README.md.
fn set_up_fan(link: Link) {
  loop {
    _ = link.transfer([0x20]) catch e {
      // Only silence is worth another try, and only if no cancel cuts the pause short.
      if e is :no_answer and tasks.sleep(10ms) is :woke { continue }
      fail e
    }

    return
  }
}

fn tries_began_at() -> List<Int> {
  Timeline.all()
    .filter(slot => slot.label != "reset" and slot.label != "valve")
    .map(slot => slot.from)
}

test "the handler ends when its device is suspended, during a pause or a try" {
  suspended_at = each(85, 95)
  report = Report { resumed: ["valve"], paused: [suspended("fan")] }
  Bus.unplug("fan")
  with Bus = TimedBus {} {
    supervise(supervisor => {
      fan = supervisor.register("fan", set_up_fan)
      _ = register_valve(edit supervisor)
      _ = tasks.all(
        () => {
          expect at(0, () => supervisor.recover()) == (report, suspended_at + 10)
        },
        () => at(suspended_at, () => supervisor.suspend(fan)),
      )
    })
  }

  expect tries_began_at() == [50, 70, 90].filter(time => time < suspended_at)
}

test "the handler succeeds once its device is plugged in" {
  Bus.unplug("fan")
  _ = tasks.all(
    () => with Bus = TimedBus {} {
      supervise(supervisor => {
        _ = supervisor.register("fan", set_up_fan)
        _ = register_valve(edit supervisor)
        expect at(0, () => supervisor.recover()) == (resumed(["fan", "valve"]), 90)
      })
    },
    () => at(65, () => Bus.plug_in("fan")),
  )

  expect tries_began_at() == [50, 70]
}

test "the handler ends when a second recovery starts, even if it's shielded" {
  is_shielded = each(false, true)

  // A shielded handler finishes its pause, which ends at 90 ms.
  ends_at = if is_shielded { 160 } else { 155 }
  Bus.unplug("fan")
  _ = tasks.all(
    () => with Bus = TimedBus {} {
      supervise(supervisor => {
        _ = supervisor.register("fan", link => if is_shielded {
          as_cleanup(() => set_up_fan(link))
        } else {
          set_up_fan(link)
        })

        _ = register_valve(edit supervisor)
        _ = tasks.all(
          () => { expect supervisor.recover() fails :superseded },
          () => {
            expect at(85, () => supervisor.recover()) == (resumed(["fan", "valve"]), ends_at)
          },
        )
      })
    },
    () => at(100, () => Bus.plug_in("fan")),
  )
}

test "the handler gives up by itself if it has a limit" {
  silent = Paused { name: "fan", reason: :transfer_failed(:no_answer) }
  Bus.unplug("fan")
  with Bus = TimedBus {} {
    supervise(supervisor => {
      _ = supervisor.register("fan", link => tasks.limit_waits(35ms, () => set_up_fan(link)))
      _ = register_valve(edit supervisor)
      expect at(0, () => supervisor.recover())
        == (Report { resumed: ["valve"], paused: [silent] }, 95)
    })
  }
}
