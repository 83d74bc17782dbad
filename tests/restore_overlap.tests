// Restores that meet other restores, suspensions and earlier failures.

import reinit { Bus, BusEvent, Report, supervise }
import sim
import tasks
import ./helpers/buses { TimedBus }
import ./helpers/devices { suspended }
import ./helpers/greenhouse {
  HandlerCalls, Handlers, all_four, branch_resumed, register_greenhouse,
}
import ./helpers/rig { configure, register_rig, setup }
import ./helpers/timeline { Slots, Timeline, at, back_to_back }

with reinit, Timeline = Slots.new(), Handlers = HandlerCalls.new()

test "restores go in the order of their calls, even if one between them gives up" {
  with Bus = TimedBus {} {
    supervise(supervisor => {
      house = register_greenhouse(edit supervisor, :shielded)
      for device in [house.thermometer, house.fan, house.valve] { supervisor.suspend(device) }
      _ = tasks.all(
        () => supervisor.restore(house.thermometer),
        () => tasks.limit_waits(5ms, () => {
          expect at(1, () => supervisor.restore(house.mux)) fails :canceled
          expect Timeline.now() == 5
        }),
        () => at(2, () => supervisor.restore(house.valve)),
        () => at(3, () => supervisor.restore(house.fan)),
      )
    })
  }

  expect Timeline.all() == back_to_back(100, ["thermometer", "valve", "fan"])
}

test "a handler's result doesn't count after a suspension, even one that's lifted at once" {
  is_shielded = each(false, true)
  with Bus = TimedBus {} {
    supervise(supervisor => {
      house = register_greenhouse(edit supervisor, if is_shielded { :shielded } else { :sound })
      (recovered, restored) = simulate(
        only: [],
        () => tasks.all(
          () => supervisor.recover(),
          () => at(65, () => {
            supervisor.suspend(house.thermometer)
            supervisor.restore(house.thermometer)
          }),
        ),
      )

      expect recovered.paused.map(paused => (paused.name, paused.reason))
        == [("thermometer", :not_set_up)]
      expect restored
        == (Report { resumed: ["thermometer"], paused: [] }, if is_shielded { 300 } else { 95 })
    })
  }

  expect Handlers.called() == all_four + ["thermometer"]
}

test "a restore goes on with the next device when its hanging handler is suspended" {
  with Bus = TimedBus {} {
    supervise(supervisor => {
      house = register_greenhouse(edit supervisor, :hangs)
      supervisor.suspend(house.mux)
      (restored, _) = tasks.all(
        () => at(0, () => supervisor.restore(house.mux)),
        () => at(100, () => supervisor.suspend(house.thermometer)),
      )

      expect restored
        == (Report { resumed: ["mux", "fan"], paused: [suspended("thermometer")] }, 110)
    })
  }
}

test "a failure is the reason again once a suspension is lifted, until the handler succeeds" {
  Bus.unplug("valve")
  supervise(supervisor => {
    valve = supervisor.register("valve", link => {
      _ = tasks.sleep(1s)
      configure(link)
    })

    _ = supervisor.recover()
    supervisor.suspend(valve)
    expect supervisor.state(valve) == :paused(:suspended)
    expect tasks.limit_waits(1ms, () => supervisor.restore(valve)) fails :canceled
    expect supervisor.state(valve) == :paused(:transfer_failed(:no_answer))

    Bus.plug_in("valve")
    expect supervisor.restore(valve).resumed == ["valve"]
    supervisor.suspend(valve)
    expect tasks.limit_waits(1ms, () => supervisor.restore(valve)) fails :canceled
    expect supervisor.state(valve) == :paused(:not_set_up)
  })
}

test "a restore serves a device that a failed reset left paused, or that was registered late" {
  supervise(supervisor => {
    rig = register_rig(edit supervisor)
    Bus.fail_next_reset()
    expect supervisor.recover() fails :reset_failed
    expect supervisor.restore(rig.outer).resumed == ["outer", "inner", "sensor"]

    late = supervisor.register("late", behind: rig.inner, link => configure(link))
    expect supervisor.restore(late) == Report { resumed: ["late"], paused: [] }
    expect Bus.events
      == ["outer", "inner", "sensor", "late"].map(name => BusEvent.transfer(name, setup))
    expect supervisor.state(rig.valve) == :paused(:not_set_up)
  })
}

test "a restore that a handler's panic stops doesn't block the next one" {
  sim.allow_panics(1)
  supervise(supervisor => {
    sensor = supervisor.register("sensor", link => {
      if link.transfer(setup).is_empty() { panic("a bug in the driver") }
    })

    supervisor.suspend(sensor)
    expect tasks.isolated(() => supervisor.restore(sensor)) fails tasks.StopReport { .. }
    supervisor.suspend(sensor)
    Bus.set_reply("sensor", setup, [1])
    expect supervisor.restore(sensor).resumed == ["sensor"]
  })
}

test "a restore leaves alone a device that's suspended again while it waits" {
  with Bus = TimedBus {} {
    supervise(supervisor => {
      house = register_greenhouse(edit supervisor)
      supervisor.suspend(house.mux)
      supervisor.suspend(house.valve)
      (mux, valve, _) = tasks.all(
        () => at(0, () => supervisor.restore(house.mux)),
        () => at(5, () => supervisor.restore(house.valve)),
        () => at(15, () => supervisor.suspend(house.valve)),
      )

      expect mux == (branch_resumed, 30)
      expect valve == (Report { resumed: [], paused: [suspended("valve")] }, 30)
    })
  }

  expect Handlers.called() == ["mux", "thermometer", "fan"]
}
