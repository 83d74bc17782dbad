// Handlers' transfers and queued transfers alternate on the bus. V1, V2 and so on are queued for a
// valve, and S1, S2 and so on are sent by the handler of a sensor that's registered after it.

import reinit { Bus, Device, Link, Paused, Report, Supervisor, TransferError, supervise }
import tasks
import ./helpers/buses { TimedBus }
import ./helpers/devices { register_valve, resumed }
import ./helpers/timeline { Slot, Slots, Timeline, at, back_to_back }

with reinit, Timeline = Slots.new()

fn set_up_sensor(link: Link) {
  tasks.limit_waits(500ms, () => {
    for n in 1..=3 { _ = link.transfer("S{n}") }
  })
}

// Queues V1 to V100 during the first reset, and returns those that failed. Their callers give up at
// 2 s, except that V2's does at `v2_deadline`.
fn queue_backlog(
  supervisor: Supervisor,
  valve: Device,
  v2_deadline: Duration = 2s,
) -> List<(Text, TransferError)> {
  failures = tasks.map_index(100, index => {
    label = "V{index + 1}"
    tasks.limit_waits(if label == "V2" { v2_deadline } else { 2s }, () => {
      _ = tasks.sleep(1ms + 100us * index)
      _ = supervisor.transfer(valve, label) catch e { return [(label, e)] }
      List<(Text, TransferError)>()
    })
  })

  failures.flat_map(failure => failure)
}

fn numbered(letter: Str, first: Int, last: Int) -> List<Text> {
  List.filled_by(last - first + 1, index => "{letter}{first + index}")
}

test "a backlog for one device doesn't keep a healthy one paused" {
  with Bus = TimedBus {} {
    supervise(supervisor => {
      valve = register_valve(edit supervisor)
      _ = supervisor.register("sensor", link => set_up_sensor(link))
      expect tasks.all(
        () => at(0, () => supervisor.recover()),
        () => queue_backlog(supervisor, valve),
      ) == ((resumed(["valve", "sensor"]), 120), [])
    })
  }

  expect Timeline.all() == back_to_back(
    0,
    ["reset", "valve", "V1", "S1", "V2", "S2", "V3", "S3"] + numbered("V", 4, 100),
  )
  expect Timeline.now() == 1090
}

test "the backlog has the bus while a handler sleeps, and isn't cut off when it wakes" {
  with Bus = TimedBus {} {
    supervise(supervisor => {
      valve = register_valve(edit supervisor)
      _ = supervisor.register("sensor", link => tasks.limit_waits(500ms, () => {
        _ = link.transfer("S1")
        _ = tasks.sleep(35ms)
        _ = link.transfer("S2")
      }))

      expect tasks.all(
        () => at(0, () => supervisor.recover()),
        () => queue_backlog(supervisor, valve),
      ) == ((resumed(["valve", "sensor"]), 130), [])
    })
  }

  expect Timeline.all() == back_to_back(
    0,
    ["reset", "valve", "V1", "S1", "V2", "V3", "V4", "V5", "S2"] + numbered("V", 6, 100),
  )
}

test "a handler that polls without a pause doesn't shut out a device that's back" {
  with Bus = TimedBus {} {
    supervise(supervisor => {
      valve = register_valve(edit supervisor)
      _ = supervisor.register("sensor", link => {
        for n in 1..=50 { _ = link.transfer("S{n}") }
      })

      (recovered, _) = tasks.all(
        () => at(0, () => supervisor.recover()),
        () => at(95, () => supervisor.transfer(valve, "V1")),
      )

      expect recovered == (resumed(["valve", "sensor"]), 570)
    })
  }

  expect Timeline.all()
    == back_to_back(0, ["reset", "valve"] + numbered("S", 1, 4) + ["V1"] + numbered("S", 5, 50))
  expect Timeline.all().has(Slot { label: "V1", from: 100, to: 110 })
}

test "a paused device's backlog takes no turn" {
  Bus.unplug("valve")
  with Bus = TimedBus {} {
    supervise(supervisor => {
      valve = register_valve(edit supervisor)
      _ = supervisor.register("sensor", link => set_up_sensor(link))
      (recovered, failures) =
        tasks.all(() => at(0, () => supervisor.recover()), () => queue_backlog(supervisor, valve))

      paused = Paused { name: "valve", reason: :transfer_failed(:no_answer) }
      expect recovered == (Report { resumed: ["sensor"], paused: [paused] }, 90)
      expect failures == numbered("V", 1, 100).map(label => (label, TransferError.withdrawn))
    })
  }

  expect Timeline.all() == back_to_back(0, ["reset", "valve", "S1", "S2", "S3"])
}

test "a withdrawn transfer leaves its turn to the next in the backlog" {
  with Bus = TimedBus {} {
    supervise(supervisor => {
      valve = register_valve(edit supervisor)
      _ = supervisor.register("sensor", link => set_up_sensor(link))
      expect tasks.all(
        () => at(0, () => supervisor.recover()),
        () => queue_backlog(supervisor, valve, 75ms),
      ) == ((resumed(["valve", "sensor"]), 120), [("V2", :withdrawn)])
    })
  }

  expect Timeline.all() == back_to_back(
    0,
    ["reset", "valve", "V1", "S1", "V3", "S2", "V4", "S3"] + numbered("V", 5, 100),
  )
}

test "a transfer that's canceled just as its turn comes doesn't use up the backlog's turn" {
  with Bus = TimedBus {} {
    supervise(supervisor => {
      valve = register_valve(edit supervisor)
      _ = supervisor.register("sensor", link => set_up_sensor(link))
      _ = tasks.all(
        () => supervisor.recover(),
        () => at(1, () => supervisor.transfer(valve, "V1")),
        () => tasks.cancel_when(
          () => {
            expect at(2, () => supervisor.transfer(valve, "V2")) fails :withdrawn
          },
          () => {
            // The second sleep ends as S1 does. The third gives way, as S1 does before it frees the
            // bus, so it ends just after S1 has woken V2.
            _ = tasks.sleep(75ms)
            _ = tasks.sleep(5ms)
            _ = tasks.sleep(0s)
          },
        ),
        () => at(3, () => supervisor.transfer(valve, "V3")),
      )
    })
  }

  expect Timeline.all() == back_to_back(0, ["reset", "valve", "V1", "S1", "V3", "S2", "S3"])
}

test "a second recovery drops the first one's waiting request, and the turns begin again" {
  with Bus = TimedBus {} {
    supervise(supervisor => {
      valve = register_valve(edit supervisor)
      _ = supervisor.register("sensor", link => set_up_sensor(link))
      (_, recovered, failures) = tasks.all(
        () => { expect supervisor.recover() fails :superseded },
        () => at(85, () => supervisor.recover()),
        () => queue_backlog(supervisor, valve),
      )

      expect recovered == (resumed(["valve", "sensor"]), 205) and failures == [("V2", :unconfirmed)]
    })
  }

  expect Timeline.all()
    == back_to_back(0, ["reset", "valve", "V1", "S1"])
      + [Slot { label: "V2", from: 80, to: 85 }]
      + back_to_back(
        85,
        ["reset", "valve", "V3", "S1", "V4", "S2", "V5", "S3"] + numbered("V", 6, 100),
      )
}

test "in any order of tasks, no request that's waiting gets between a recovery and its reset" {
  // The second recovery starts halfway through one of the first one's transfers.
  start = 55 + 10 * each(0..7)
  with Bus = TimedBus {} {
    supervise(supervisor => {
      valve = register_valve(edit supervisor)
      _ = supervisor.register("sensor", link => set_up_sensor(link))
      _ = simulate(
        only: [],
        () => tasks.all(
          () => { expect supervisor.recover() fails :superseded },
          () => {
            _ = tasks.sleep(1ms * start)
            expect supervisor.recover() == resumed(["valve", "sensor"])
          },
          () => tasks.each_index(4, index => {
            _ = at(
              index + 1,
              () => supervisor.transfer(valve, "V{index + 1}"),
            ) catch :unconfirmed {}
          }),
        ),
      )
    })
  }

  expect Timeline.all().first_where(slot => slot.from >= start)
    == Slot { label: "reset", from: start, to: start + 50 }
}

test "a reset counts as a handler's transfer, so the backlog goes next" {
  with Bus = TimedBus {} {
    supervise(supervisor => {
      valve = supervisor.register("valve", _ => {})
      _ = supervisor.register("sensor", link => set_up_sensor(link))
      expect tasks.all(
        () => at(0, () => supervisor.recover()),
        () => queue_backlog(supervisor, valve),
      ) == ((resumed(["valve", "sensor"]), 110), [])
    })
  }

  expect Timeline.all().map(slot => slot.label)
    == ["reset", "V1", "S1", "V2", "S2", "V3", "S3"] + numbered("V", 4, 100)
}

test "a device that resumes after a quiet spell doesn't get in ahead of the next handler" {
  with Bus = TimedBus {} {
    supervise(supervisor => {
      valve = register_valve(edit supervisor)
      heater = supervisor.register("heater", _ => { _ = tasks.sleep(35ms) })
      _ = supervisor.register("sensor", link => { _ = link.transfer("S1") })
      _ = tasks.all(
        () => supervisor.recover(),
        () => at(1, () => supervisor.transfer(valve, "V1")),
        () => at(2, () => supervisor.transfer(heater, "H1")),
      )
    })
  }

  expect Timeline.all().map(slot => slot.label) == ["reset", "valve", "V1", "S1", "H1"]
}
