// One recovery at a time, with no other traffic.

import reinit {
  Bus, BusEvent, Device, DuplicateName, HandlerFailed, Paused, Report, TransferError, supervise,
}
import tasks
import ./helpers/rig { configure, register_rig, setup }

with reinit

test "a recovery resets the bus, and then runs each handler once, multiplexers first" {
  supervise(supervisor => {
    _ = register_rig(edit supervisor)
    expect Bus.events.is_empty()
    expect supervisor.recover()
      == Report { resumed: ["outer", "inner", "sensor", "valve"], paused: [] }
    expect Bus.events == [
      :reset,
      :transfer("outer", setup),
      :transfer("inner", setup),
      :transfer("sensor", setup),
      :transfer("valve", setup),
    ]
  })
}

test "a bus with no devices can be recovered" {
  expect supervise(supervisor => supervisor.recover()) == Report { resumed: [], paused: [] }
}

test "what's behind a failed multiplexer is left alone until a later recovery" {
  supervise(supervisor => {
    _ = register_rig(edit supervisor)
    Bus.unplug("outer")
    expect supervisor.recover() == Report {
      resumed: ["valve"],
      paused: [
        Paused { name: "outer", reason: :transfer_failed(:no_answer) },
        Paused { name: "inner", reason: :behind("outer") },
        Paused { name: "sensor", reason: :behind("inner") },
      ],
    }

    expect Bus.events == [:reset, :transfer("valve", setup)]

    Bus.plug_in("outer")
    expect supervisor.recover().resumed == ["outer", "inner", "sensor", "valve"]
  })
}

test "in a large tree, each device gets its own handler, and a failure pauses just one branch" {
  // Device n is behind n / 2. So 3 has all those behind it that begin with the same two bits.
  numbers = List.filled_by(1000, index => index + 1)
  reachable = numbers.filter(n => not n.to_radix(2, 1).starts_with("11"))
  supervise(supervisor => {
    var devices = List<Device>()
    for n in numbers {
      mux = if n == 1 { none } else { devices[n / 2 - 1] }
      devices.push(supervisor.register("{n}", behind: mux, link => { _ = link.transfer("{n}") }))
    }

    Bus.unplug("3")
    report = supervisor.recover()
    expect report.resumed == reachable.map(n => "{n}")
    expect report.paused.size == numbers.size - reachable.size
    expect Bus.events[1..] == reachable.map(n => BusEvent.transfer("{n}", copy "{n}".bytes))
  })
}

test "a handler can read its device's reply, and give up with a reason of its own" {
  supervise(supervisor => {
    for name in ["left", "right"] {
      _ = supervisor.register(name, link => {
        if link.transfer([0x0f]) != [0x33] {
          fail HandlerFailed { reason: "{name} is the wrong chip" }
        }
      })
    }

    Bus.set_reply("right", [0x0f], [0x33])
    expect supervisor.recover() == Report {
      resumed: ["right"],
      paused: [Paused { name: "left", reason: :handler_failed("left is the wrong chip") }],
    }
  })
}

test "however a handler's transfer fails, its device stays paused, and the report says why" {
  error = each(TransferError.all)
  supervise(supervisor => {
    mux = supervisor.register("mux", link => {
      match error {
        :no_answer => Bus.transfer.answer_next(:no_answer)
        :line_held => Bus.transfer.answer_next(:line_held)
        :unconfirmed => Bus.transfer.answer_next(:timed_out)
        :withdrawn => return tasks.limit_waits(0s, () => configure(link))
      }

      configure(link)
    })

    sensor = supervisor.register("sensor", behind: mux, link => configure(link))
    valve = supervisor.register("valve", link => configure(link))
    expect supervisor.recover() == Report {
      resumed: ["valve"],
      paused: [
        Paused { name: "mux", reason: :transfer_failed(error) },
        Paused { name: "sensor", reason: :behind("mux") },
      ],
    }

    for device in [mux, sensor] {
      expect tasks.limit_waits(1h, () => supervisor.transfer(device, [1])) fails :withdrawn
    }

    _ = supervisor.transfer(valve, [2])
    expect Bus.events == [:reset, :transfer("valve", setup), :transfer("valve", [2])]
  })
}

test "if a handler leaves the line held, the later handlers fail too" {
  supervise(supervisor => {
    _ = supervisor.register("valve", link => configure(link))
    _ = supervisor.register("jammer", _ => Bus.hold_line())
    _ = supervisor.register("sensor", link => configure(link))
    expect supervisor.recover() == Report {
      resumed: ["valve", "jammer"],
      paused: [Paused { name: "sensor", reason: :transfer_failed(:line_held) }],
    }

    expect Bus.events == [:reset, :transfer("valve", setup)]
  })
}

test "no handler runs if the reset fails" {
  supervise(supervisor => {
    _ = register_rig(edit supervisor)
    Bus.fail_next_reset()
    expect supervisor.recover() fails :reset_failed
    expect Bus.events.is_empty()
  })
}

test "a recovery stops at its caller's deadline" {
  supervise(supervisor => {
    _ = supervisor.register("slow", _ => { _ = tasks.sleep(1m) })
    _ = supervisor.register("valve", link => configure(link))
    expect tasks.limit_waits(1s, () => supervisor.recover()) fails :canceled
    expect Bus.events == [:reset]
  })
}

test "a name can't be registered twice" {
  supervise(supervisor => {
    _ = supervisor.register("valve", link => configure(link))
    expect supervisor.register("valve", _ => {}) fails DuplicateName { name: "valve" }
    expect supervisor.recover().resumed == ["valve"]
    expect Bus.received("valve") == [setup]
  })
}
