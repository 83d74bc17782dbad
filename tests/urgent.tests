// Devices that are marked as urgent, which get their turns first.

import reinit { Bus, DeviceState, Paused, Report, supervise }
import tasks
import ./helpers/buses { TimedBus }
import ./helpers/devices { suspended }
import ./helpers/greenhouse {
  HandlerCalls, Handlers, all_resumed, branch_resumed, mux_branch, register_greenhouse,
}
import ./helpers/rig { configure }
import ./helpers/timeline { Slots, Timeline, at, back_to_back, sleep_until }

with reinit, Timeline = Slots.new(), Handlers = HandlerCalls.new()

const not_set_up = DeviceState.paused(:not_set_up)

// Expects a recovery to bring all four devices back, with their setups in this order.
fn expect_recovery(urgent: [Str], setups: [Text]) {
  with Bus = TimedBus {} {
    supervise(supervisor => {
      _ = register_greenhouse(edit supervisor, urgent: urgent)
      expect at(0, () => supervisor.recover()) == (all_resumed, 90)
    })
  }

  expect Timeline.all() == back_to_back(0, ["reset"]) + back_to_back(50, setups)
}

test "an urgent device is set up first, and is reported in the order of registration" {
  expect_recovery(urgent: ["valve"], setups: ["valve", "mux", "thermometer", "fan"])
}

test "urgent devices go in the order of registration" {
  expect_recovery(urgent: ["mux", "fan", "valve"], setups: ["mux", "fan", "valve", "thermometer"])
}

test "the devices behind an urgent multiplexer aren't urgent" {
  expect_recovery(urgent: ["mux", "valve"], setups: ["mux", "valve", "thermometer", "fan"])
}

test "an urgent device's unmarked multiplexer goes just ahead of it" {
  expect_recovery(urgent: ["fan", "valve"], setups: ["mux", "fan", "valve", "thermometer"])
}

test "a transfer that's queued for an urgent device doesn't wait for the other handlers" {
  is_marked = each(true, false)
  with Bus = TimedBus {} {
    supervise(supervisor => {
      house = register_greenhouse(edit supervisor, urgent: if is_marked { ["valve"] } else { [] })
      (recovered, (_, replied_at)) = tasks.all(
        () => at(0, () => supervisor.recover()),
        () => at(20, () => supervisor.transfer(house.valve, "V1")),
      )

      expect (recovered, replied_at)
        == if is_marked { ((all_resumed, 100), 70) } else { ((all_resumed, 90), 100) }
    })
  }

  expect Timeline.all()
    == if is_marked {
      back_to_back(0, ["reset", "valve", "V1", "mux", "thermometer", "fan"])
    } else {
      back_to_back(0, ["reset", "mux", "thermometer", "fan", "valve", "V1"])
    }
}

test "an urgent device that doesn't answer is tried first, and stays paused" {
  Bus.unplug("valve")
  silent = Paused { name: "valve", reason: :transfer_failed(:no_answer) }
  with Bus = TimedBus {} {
    supervise(supervisor => {
      _ = register_greenhouse(edit supervisor, urgent: ["valve"])
      expect at(0, () => supervisor.recover())
        == (Report { resumed: mux_branch, paused: [silent] }, 90)
    })
  }

  expect Handlers.called() == ["valve", "mux", "thermometer", "fan"]
}

test "an urgent device that's suspended isn't set up" {
  with Bus = TimedBus {} {
    supervise(supervisor => {
      house = register_greenhouse(edit supervisor, urgent: ["valve"])
      supervisor.suspend(house.valve)
      expect at(0, () => supervisor.recover())
        == (Report { resumed: mux_branch, paused: [suspended("valve")] }, 80)
    })
  }

  expect Handlers.called() == mux_branch
}

test "an urgent device that's suspended still brings its multiplexer forward" {
  with Bus = TimedBus {} {
    supervise(supervisor => {
      house = register_greenhouse(edit supervisor, urgent: ["fan", "valve"])
      supervisor.suspend(house.fan)
      expect supervisor.recover().paused == [suspended("fan")]
    })
  }

  expect Timeline.all() == back_to_back(0, ["reset", "mux", "valve", "thermometer"])
}

test "a restore sets up its branch's urgent devices first" {
  with Bus = TimedBus {} {
    supervise(supervisor => {
      house = register_greenhouse(edit supervisor, urgent: ["mux", "fan"])
      supervisor.suspend(house.mux)
      expect at(0, () => supervisor.restore(house.mux)) == (branch_resumed, 30)
    })
  }

  expect Timeline.all() == back_to_back(0, ["mux", "fan", "thermometer"])
}

test "an urgent device's restore waits for an earlier restore" {
  with Bus = TimedBus {} {
    supervise(supervisor => {
      house = register_greenhouse(edit supervisor, urgent: ["valve"])
      supervisor.suspend(house.mux)
      supervisor.suspend(house.valve)
      expect tasks.all(
        () => at(0, () => supervisor.restore(house.mux)),
        () => at(5, () => supervisor.restore(house.valve)),
      ) == ((branch_resumed, 30), (Report { resumed: ["valve"], paused: [] }, 40))
    })
  }

  expect Timeline.all() == back_to_back(0, ["mux", "thermometer", "fan", "valve"])
}

test "an urgent device is first in every recovery, so a later handler that hangs doesn't hold it" {
  with Bus = TimedBus {} {
    supervise(supervisor => {
      house = register_greenhouse(edit supervisor, :hangs, urgent: ["valve"])
      _ = tasks.all(
        () => { expect supervisor.recover() fails :superseded },
        () => {
          expect tasks.limit_waits(1s, () => at(200, () => supervisor.recover())) fails :canceled
        },
        () => {
          sleep_until(100)
          expect house.states(supervisor) == [:ready, not_set_up, not_set_up, :ready]
          sleep_until(265)
          expect house.states(supervisor)
            == [not_set_up, :paused(:behind("mux")), :paused(:behind("mux")), :ready]
        },
      )
    })
  }
}

test "a device can be marked, or not, whichever way its multiplexer is given" {
  supervise(supervisor => {
    mux = supervisor.register("mux", configure)
    _ = supervisor.register("a", mux, configure)
    _ = supervisor.register("b", none, configure)
    _ = supervisor.register("c", behind: mux, handler: configure)
    _ = supervisor.register("d", urgent: true, configure)
    _ = supervisor.register("e", behind: mux, urgent: true, configure)
    _ = supervisor.recover()
  })

  expect Bus.events.filter_map(event => if event is :transfer(name, _) { name } else { none })
    == ["d", "mux", "e", "a", "b", "c"]
}

test "an urgent device that's restored after its turn waits for the rest of the recovery" {
  missed = Paused { name: "valve", reason: :not_set_up }
  with Bus = TimedBus {} {
    supervise(supervisor => {
      house = register_greenhouse(edit supervisor, urgent: ["valve"])
      supervisor.suspend(house.valve)
      (recovered, restored) = tasks.all(
        () => at(0, () => supervisor.recover()),
        () => at(55, () => supervisor.restore(house.valve)),
      )

      expect recovered == (Report { resumed: mux_branch, paused: [missed] }, 80)
      expect restored == (Report { resumed: ["valve"], paused: [] }, 90)
    })
  }
}
