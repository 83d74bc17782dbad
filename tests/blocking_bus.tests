// A bus whose calls hold the core until they end. A sensor's handler sends S1 to S50, and an urgent
// valve is registered after it.

import reinit { Bus, Device, Report, Supervisor, supervise }
import tasks
import ./helpers/buses { BlockingBus }
import ./helpers/devices { suspended }
import ./helpers/greenhouse { HandlerCalls, Handlers, all_resumed, register_greenhouse }
import ./helpers/timeline { Slots, Timeline, at, back_to_back }

with reinit, Timeline = Slots.new(), Handlers = HandlerCalls.new()

fn register_devices(edit supervisor: Supervisor) -> (Device, Device) {
  sensor = supervisor.register("sensor", link => {
    for n in 1..=50 { _ = link.transfer("S{n}") }
  })

  (sensor, supervisor.register("valve", urgent: true, link => { _ = link.transfer("setup") }))
}

// How many of the sensor's requests had ended by a given time.
fn sensor_requests(by: Int) -> Int {
  Timeline.all().count(slot => slot.label.starts_with("S") and slot.to <= by)
}

test "a task that falls due during the reset gets its request in among a handler's first few" {
  with Bus = BlockingBus {} {
    supervise(supervisor => {
      (_, valve) = register_devices(edit supervisor)
      (recovered, (_, replied_at)) = tasks.all(
        () => at(0, () => supervisor.recover()),
        () => at(20, () => supervisor.transfer(valve, "V1")),
      )

      expect sensor_requests(by: replied_at) <= 2

      // There's no gap between the calls.
      expect recovered == (Report { resumed: ["sensor", "valve"], paused: [] }, 570)
    })
  }
}

test "a task that falls due during a handler's requests suspends it after two more at most" {
  with Bus = BlockingBus {} {
    supervise(supervisor => {
      (sensor, _) = register_devices(edit supervisor)
      (report, _) =
        tasks.all(() => supervisor.recover(), () => at(95, () => supervisor.suspend(sensor)))

      expect sensor_requests(by: Timeline.now()) <= 6
      expect report == Report { resumed: ["valve"], paused: [suspended("sensor")] }
    })
  }
}

test "a task that falls due during a backlog runs after two more transfers at most" {
  with Bus = BlockingBus {} {
    supervise(supervisor => {
      (sensor, _) = register_devices(edit supervisor)
      (_, (sent, _)) = tasks.all(
        () => tasks.map_index(50, index => supervisor.transfer(sensor, "S{index + 1}")),
        () => at(15, () => Timeline.all().size),
      )

      expect sent <= 4 and Timeline.now() == 500
    })
  }
}

test "a recovery that falls due during a transfer doesn't cut it off" {
  with Bus = BlockingBus {} {
    supervise(supervisor => {
      house = register_greenhouse(edit supervisor)
      (recovered, reply) = tasks.all(
        () => at(5, () => supervisor.recover()),
        () => supervisor.transfer(house.valve, "V1"),
      )

      expect reply == []
      expect recovered == (all_resumed, 100)
    })
  }

  expect Timeline.all() == back_to_back(0, ["V1", "reset", "mux", "thermometer", "fan", "valve"])
}
