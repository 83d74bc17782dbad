// README.md's way to get a last request to a valve, after a shutdown has canceled a recovery.

import reinit { Bus, Device, Link, Report, Supervisor, supervise }
import tasks
import ../helpers/buses { TimedBus }
import ../helpers/devices { send_name, suspended }
import ../helpers/greenhouse { HandlerCalls, Handlers, register_greenhouse }
import ../helpers/timeline { Slots, Timeline, back_to_back, sleep_until }

with reinit, Timeline = Slots.new(), Handlers = HandlerCalls.new()

// Keep this the same as in README.md.
//
// `outermost` is the valve's outermost multiplexer, or the valve itself if it's behind none.
// `others` is the rest of that branch, apart from the valve's own multiplexers.
fn shut_valve(supervisor: Supervisor, valve: Device, outermost: Device, others: [Device]) {
  as_cleanup(() => {
    if supervisor.state(valve) is not :ready {
      // Their handlers would use up the cleanup's time.
      for device in others { supervisor.suspend(device) }
      _ = supervisor.restore(outermost)
    }

    _ = supervisor.transfer(valve, [0x00])
  })
}

// The label of the request that shuts the valve.
const shut = "\0"

fn set_up_sensor(link: Link) {
  send_name(link)
  _ = tasks.sleep(2s)
}

// Runs a recovery until it's canceled at a given time, and then the cleanup, still canceled.
fn shut_down_at<E>(ms: Int, supervisor: Supervisor, clean_up: fn() fails E) fails E {
  tasks.cancel_when(
    () => {
      expect supervisor.recover() fails :canceled
      clean_up()
    },
    () => sleep_until(ms),
  )
}

test "a paused valve is set up, and then shut" {
  with Bus = TimedBus {} {
    supervise(supervisor => {
      _ = supervisor.register("sensor", set_up_sensor)
      valve = supervisor.register("valve", send_name)
      shut_down_at(500, supervisor, () => shut_valve(supervisor, valve, valve, []))
    })
  }

  expect Timeline.all()[2..] == back_to_back(500, ["valve", shut]) and Timeline.now() == 520
}

test "a valve's multiplexer is set up first" {
  with Bus = TimedBus {} {
    supervise(supervisor => {
      _ = supervisor.register("sensor", set_up_sensor)
      mux = supervisor.register("mux", send_name)
      valve = supervisor.register("valve", behind: mux, send_name)
      shut_down_at(500, supervisor, () => shut_valve(supervisor, valve, mux, []))
    })
  }

  expect Timeline.all()[2..] == back_to_back(500, ["mux", "valve", shut]) and Timeline.now() == 530
}

test "a valve behind two multiplexers doesn't wait for a slow device that shares one" {
  with Bus = TimedBus {} {
    supervise(supervisor => {
      outer = supervisor.register("outer", send_name)
      sensor = supervisor.register("sensor", behind: outer, set_up_sensor)
      inner = supervisor.register("inner", behind: outer, send_name)
      valve = supervisor.register("valve", behind: inner, send_name)
      shut_down_at(500, supervisor, () => shut_valve(supervisor, valve, outer, [sensor]))
    })
  }

  expect Timeline.all()[3..] == back_to_back(500, ["inner", "valve", shut])
}

test "a valve that's already back is just shut" {
  with Bus = TimedBus {} {
    supervise(supervisor => {
      valve = supervisor.register("valve", send_name)
      _ = supervisor.register("sensor", set_up_sensor)
      shut_down_at(500, supervisor, () => shut_valve(supervisor, valve, valve, []))
    })
  }

  expect Timeline.all()[3..] == back_to_back(500, [shut])
}

test "if the shutdown cut off the reset, a recovery of the valve alone frees the line" {
  Bus.hold_line()
  with Bus = TimedBus {} {
    supervise(supervisor => {
      sensor = supervisor.register("sensor", set_up_sensor)
      valve = supervisor.register("valve", send_name)
      shut_down_at(20, supervisor, () => {
        as_cleanup(() => {
          supervisor.suspend(sensor)
          _ = supervisor.recover()
        })

        shut_valve(supervisor, valve, valve, [])
      })
    })
  }

  expect Timeline.all()[1..] == back_to_back(20, ["reset", "valve", shut])
}

test "a suspended device behind a multiplexer needs a second restore, of its own" {
  paused = [suspended("thermometer"), suspended("fan")]
  with Bus = TimedBus {} {
    supervise(supervisor => {
      house = register_greenhouse(edit supervisor)
      supervisor.suspend(house.fan)
      shut_down_at(55, supervisor, () => as_cleanup(() => {
        supervisor.suspend(house.thermometer)
        expect supervisor.restore(house.mux) == Report { resumed: ["mux"], paused }
        expect Timeline.now() == 65

        _ = supervisor.restore(house.fan)
        expect supervisor.transfer(house.fan, "F1") == [] and Timeline.now() == 85
      }))
    })
  }
}
