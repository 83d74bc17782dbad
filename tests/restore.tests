// Setting a branch up without a reset.

import reinit { Bus, Paused, Report, supervise }
import sim
import tasks
import ./helpers/buses { TimedBus }
import ./helpers/devices { suspended }
import ./helpers/greenhouse {
  HandlerCalls, Handlers, all_four, all_resumed, behind_mux, branch_resumed, register_greenhouse,
}
import ./helpers/timeline { Slot, Slots, Timeline, at, back_to_back, sleep_until }

with reinit, Timeline = Slots.new(), Handlers = HandlerCalls.new()

test "a restore brings a branch back without a reset, taking turns with queued transfers" {
  Bus.unplug("mux")
  _ = tasks.all(
    () => with Bus = TimedBus {} {
      supervise(supervisor => {
        house = register_greenhouse(edit supervisor)
        expect supervisor.recover().resumed == ["valve"]
        _ = tasks.all(
          () => {
            expect at(100, () => supervisor.restore(house.mux)) == (branch_resumed, 155)
          },
          () => at(80, () => supervisor.transfer(house.thermometer, "T1")),
          () => tasks.map(["V1", "V2", "V3"], label => {
            at(95, () => supervisor.transfer(house.valve, label))
          }),
        )
      })
    },
    () => at(100, () => Bus.plug_in("mux")),
  )

  expect Handlers.called() == ["mux", "valve", "mux", "thermometer", "fan"]
  expect Timeline.all()
    == back_to_back(0, ["reset", "mux", "valve"])
      + back_to_back(95, ["V1", "mux", "V2", "thermometer", "T1", "fan", "V3"])
}

test "a restore leaves alone what's ready or behind a paused multiplexer, and reports a failure" {
  Bus.unplug("mux")
  with Bus = TimedBus {} {
    supervise(supervisor => {
      house = register_greenhouse(edit supervisor)
      _ = supervisor.recover()
      expect at(100, () => supervisor.restore(house.thermometer))
        == (Report { resumed: [], paused: [behind_mux("thermometer")] }, 100)
      expect at(100, () => supervisor.restore(house.valve))
        == (Report { resumed: ["valve"], paused: [] }, 100)
      expect Handlers.called() == ["mux", "valve"]

      silent = Paused { name: "mux", reason: :transfer_failed(:no_answer) }
      paused = [silent, behind_mux("thermometer"), behind_mux("fan")]
      expect at(100, () => supervisor.restore(house.mux)) == (Report { resumed: [], paused }, 110)
    })
  }
}

test "a suspension holds queued transfers for a restore, which lifts no other suspension" {
  with Bus = TimedBus {} {
    supervise(supervisor => {
      house = register_greenhouse(edit supervisor)
      (_, replies) = tasks.all(
        () => {
          _ = at(2, () => supervisor.suspend(house.fan))
          _ = at(5, () => supervisor.suspend(house.mux))
          sleep_until(50)
          expect house.states(supervisor)
            == [:paused(:suspended), :paused(:behind("mux")), :paused(:suspended), :ready]
          expect at(100, () => supervisor.restore(house.mux))
            == (Report { resumed: ["mux", "thermometer"], paused: [suspended("fan")] }, 120)
        },
        () => tasks.map(["T1", "T2"], label => {
          _ = supervisor.transfer(house.thermometer, label)
          Timeline.now()
        }),
      )

      expect replies == [10, 130]
    })
  }

  expect Timeline.all() == back_to_back(0, ["T1"]) + back_to_back(100, ["mux", "thermometer", "T2"])
}

test "a recovery supersedes a restore that's running, and one that's waiting" {
  with Bus = TimedBus {} {
    supervise(supervisor => {
      house = register_greenhouse(edit supervisor)
      supervisor.suspend(house.mux)
      _ = tasks.all(
        () => { expect supervisor.restore(house.mux) fails :superseded },
        () => {
          expect at(5, () => supervisor.restore(house.valve)) fails :superseded
        },
        () => {
          expect at(15, () => supervisor.recover()) == (all_resumed, 105)
        },
      )
    })
  }

  expect Handlers.called() == ["mux", "thermometer"] + all_four
  expect Timeline.all()
    == back_to_back(0, ["mux"])
      + [Slot { label: "thermometer", from: 10, to: 15 }]
      + back_to_back(15, ["reset", "mux", "thermometer", "fan", "valve"])
}

test "a recovery sets up a device whose suspension is lifted before its turn" {
  with Bus = TimedBus {} {
    supervise(supervisor => {
      house = register_greenhouse(edit supervisor)
      supervisor.suspend(house.mux)
      expect tasks.all(
        () => at(0, () => supervisor.recover()),
        () => at(20, () => supervisor.restore(house.mux)),
      ) == ((all_resumed, 90), (branch_resumed, 90))
    })
  }

  expect Handlers.called() == all_four
}

test "a restore sets up a device whose turn in the recovery has passed" {
  lifted = Paused { name: "mux", reason: :not_set_up }
  paused = [lifted, behind_mux("thermometer"), behind_mux("fan")]
  with Bus = TimedBus {} {
    supervise(supervisor => {
      house = register_greenhouse(edit supervisor)
      supervisor.suspend(house.mux)
      expect tasks.all(
        () => at(0, () => supervisor.recover()),
        () => at(55, () => supervisor.restore(house.mux)),
      ) == ((Report { resumed: ["valve"], paused }, 60), (branch_resumed, 90))
    })
  }

  expect Handlers.called() == ["valve", "mux", "thermometer", "fan"]
}

test "what a canceled restore resumed stays ready, and the next sets up the rest" {
  with Bus = TimedBus {} {
    supervise(supervisor => {
      house = register_greenhouse(edit supervisor)
      supervisor.suspend(house.mux)
      expect tasks.limit_waits(15ms, () => supervisor.restore(house.mux)) fails :canceled
      sleep_until(50)
      expect house.states(supervisor)
        == [:ready, :paused(:not_set_up), :paused(:not_set_up), :ready]
      expect at(100, () => supervisor.restore(house.mux)) == (branch_resumed, 120)
    })
  }

  expect Handlers.called() == ["mux", "thermometer", "thermometer", "fan"]
}

test "a restore sets up a device that a handler's panic left paused" {
  sim.allow_panics(1)
  with Bus = TimedBus {} {
    supervise(supervisor => {
      house = register_greenhouse(edit supervisor, :panics)
      expect tasks.isolated(() => supervisor.recover()) fails tasks.StopReport { .. }
      expect Timeline.now() == 70
      expect house.states(supervisor)
        == [:ready, :paused(:not_set_up), :paused(:not_set_up), :paused(:not_set_up)]
      expect at(100, () => supervisor.restore(house.valve))
        == (Report { resumed: ["valve"], paused: [] }, 110)
    })
  }
}
