// Taking a device out of service.

import reinit { Bus, DeviceState, Report, supervise }
import tasks
import ./helpers/buses { TimedBus }
import ./helpers/devices { suspended }
import ./helpers/greenhouse { HandlerCalls, Handlers, all_four, mux_suspended, register_greenhouse }
import ./helpers/rig { configure, register_rig }
import ./helpers/timeline { Slot, Slots, Timeline, at, back_to_back, sleep_until }

with reinit, Timeline = Slots.new(), Handlers = HandlerCalls.new()

test "suspending pauses a whole branch and nothing else, and doing it again changes nothing" {
  supervise(supervisor => {
    rig = register_rig(edit supervisor)
    for _ in 0..2 {
      supervisor.suspend(rig.inner)
      expect rig.states(supervisor)
        == [:ready, :paused(:suspended), :paused(:behind("inner")), :ready]
    }

    expect tasks.limit_waits(1h, () => supervisor.transfer(rig.sensor, [1])) fails :withdrawn
    _ = supervisor.transfer(rig.outer, [2])
    expect Bus.events == [:transfer("outer", [2])]
  })
}

test "recoveries call no handler in a suspended branch" {
  with Bus = TimedBus {} {
    supervise(supervisor => {
      house = register_greenhouse(edit supervisor)
      supervisor.suspend(house.mux)
      for _ in 0..2 { expect supervisor.recover() == mux_suspended }
    })
  }

  expect Handlers.called() == ["valve", "valve"]
}

test "a transfer that a suspension left to finish is still cut off by a recovery" {
  with Bus = TimedBus {} {
    supervise(supervisor => {
      house = register_greenhouse(edit supervisor)
      _ = tasks.all(
        () => {
          expect supervisor.transfer(house.fan, "F1") fails :unconfirmed
        },
        () => {
          sleep_until(2)
          supervisor.suspend(house.mux)
          expect at(5, () => supervisor.recover()) == (mux_suspended, 65)
        },
      )
    })
  }

  expect Timeline.all()
    == [Slot { label: "F1", from: 0, to: 5 }] + back_to_back(5, ["reset", "valve"])
}

test "suspending the device whose transfer is about to go lets the next one go" {
  with Bus = TimedBus {} {
    supervise(supervisor => {
      house = register_greenhouse(edit supervisor)
      _ = tasks.all(
        () => {
          _ = supervisor.transfer(house.valve, "V1")
          supervisor.suspend(house.fan)
        },
        () => {
          sleep_until(1)
          expect tasks.limit_waits(1s, () => supervisor.transfer(house.fan, "F1")) fails :withdrawn
        },
        () => at(2, () => supervisor.transfer(house.valve, "V2")),
      )
    })
  }

  expect Timeline.all() == back_to_back(0, ["V1", "V2"])
}

test "suspending a device whose handler hangs lets the later devices resume" {
  report = Report { resumed: ["mux", "fan", "valve"], paused: [suspended("thermometer")] }
  with Bus = TimedBus {} {
    supervise(supervisor => {
      house = register_greenhouse(edit supervisor, :hangs)
      _ = tasks.all(
        () => { expect at(0, () => supervisor.recover()) == (report, 220) },
        () => {
          sleep_until(100)
          waiting = DeviceState.paused(:not_set_up)
          expect house.states(supervisor) == [:ready, waiting, waiting, waiting]
          sleep_until(200)
          supervisor.suspend(house.thermometer)
        },
      )

      expect at(300, () => supervisor.recover()) == (report, 380)
    })
  }

  expect Handlers.called() == all_four + ["mux", "fan", "valve"]
}

test "suspending a multiplexer cuts off a handler behind it, and the recovery goes on" {
  with Bus = TimedBus {} {
    supervise(supervisor => {
      house = register_greenhouse(edit supervisor)
      _ = tasks.all(
        () => {
          expect at(0, () => supervisor.recover()) == (mux_suspended, 75)
        },
        () => at(65, () => supervisor.suspend(house.mux)),
      )
    })
  }

  expect Handlers.called() == ["mux", "thermometer", "valve"]
  expect Timeline.all()
    == back_to_back(0, ["reset", "mux"])
      + [Slot { label: "thermometer", from: 60, to: 65 }]
      + back_to_back(65, ["valve"])
}

test "a suspension doesn't disturb a handler outside its branch" {
  with Bus = TimedBus {} {
    supervise(supervisor => {
      house = register_greenhouse(edit supervisor)
      report = Report { resumed: ["mux", "thermometer"], paused: ["fan", "valve"].map(suspended) }
      _ = tasks.all(
        () => { expect at(0, () => supervisor.recover()) == (report, 70) },
        () => at(55, () => supervisor.suspend(house.fan)),
        () => at(65, () => supervisor.suspend(house.valve)),
      )
    })
  }

  expect Timeline.all() == back_to_back(0, ["reset", "mux", "thermometer"])
}

test "in any order of tasks, a suspended handler's waiting request isn't sent" {
  with Bus = TimedBus {} {
    supervise(supervisor => {
      house = register_greenhouse(edit supervisor)
      _ = simulate(
        only: [],
        () => tasks.all(
          () => supervisor.recover(),
          () => {
            // The thermometer's setup waits for this transfer, and is woken as it ends.
            _ = at(1, () => supervisor.transfer(house.mux, "M1"))
            supervisor.suspend(house.thermometer)
          },
        ),
      )
    })
  }

  expect Timeline.all() == back_to_back(0, ["reset", "mux", "M1", "fan", "valve"])
}

test "a device that's registered behind a suspended one is paused, even before any recovery" {
  supervise(supervisor => {
    rig = register_rig(edit supervisor)
    supervisor.suspend(rig.outer)
    late = supervisor.register("late", behind: rig.inner, link => configure(link))
    expect supervisor.state(late) == :paused(:behind("inner"))
    expect tasks.limit_waits(1h, () => supervisor.transfer(late, [1])) fails :withdrawn
  })
}
