// The fake bus by itself. Drivers' tests rely on all of this.

import reinit { Bus }
import tasks

with reinit

test "received has one device's requests, in order, since the latest reset" {
  _ = Bus.transfer("valve", [1])
  _ = Bus.transfer("sensor", [2])
  _ = Bus.transfer("valve", [3])
  expect Bus.received("valve") == [[1], [3]] and Bus.received("sensor") == [[2]]

  expect Bus.reset() == :done
  _ = Bus.transfer("valve", [4])
  expect Bus.received("valve") == [[4]] and Bus.received("sensor").is_empty()

  expect Bus.reset() == :done
  expect Bus.received("valve").is_empty()
  expect Bus.events == [
    :transfer("valve", [1]),
    :transfer("sensor", [2]),
    :transfer("valve", [3]),
    :reset,
    :transfer("valve", [4]),
    :reset,
  ]
}

test "a reply is for one device and request, and lasts until it's replaced" {
  Bus.set_reply("sensor", [1], [21])
  expect Bus.transfer("sensor", [1]) == :replied([21])
  expect Bus.transfer("sensor", [2]) == :replied([])
  expect Bus.transfer("valve", [1]) == :replied([])

  _ = Bus.reset()
  expect Bus.transfer("sensor", [1]) == :replied([21])
  Bus.set_reply("sensor", [1], [22])
  expect Bus.transfer("sensor", [1]) == :replied([22])
}

test "an unplugged device receives nothing, even after a reset, until it's plugged in" {
  Bus.unplug("valve")
  Bus.unplug("heater")
  _ = Bus.reset()
  expect Bus.transfer("valve", [1]) == :no_answer
  expect Bus.transfer("sensor", [2]) == :replied([])

  Bus.plug_in("valve")
  expect Bus.transfer("valve", [3]) == :replied([])
  expect Bus.transfer("heater", [4]) == :no_answer
  expect Bus.events == [:reset, :transfer("sensor", [2]), :transfer("valve", [3])]
}

test "a jam lasts until a reset succeeds, and one that fails wipes nothing" {
  _ = Bus.transfer("valve", [1])
  is_hung = each(false, true)
  if is_hung { Bus.hang() } else { Bus.hold_line() }

  Bus.fail_next_reset()
  expect Bus.reset() == :failed
  for _ in 0..2 {
    expect tasks.limit_waits(1h, () => Bus.transfer("valve", [2]))
      == if is_hung { :timed_out } else { :line_held }
  }

  expect Bus.received("valve") == [[1]]
  expect Bus.reset() == :done
  expect Bus.transfer("valve", [3]) == :replied([])
  expect Bus.events == [:transfer("valve", [1]), :reset, :transfer("valve", [3])]
}

test "a simulation can fail a reset or a transfer, which then doesn't get through" {
  // The numbers count the fake's chances to fail, and each transfer has two.
  simulate(replay: "error(reset, 1), no_answer(transfer, 2), line_held(transfer, 3)", () => {
    expect Bus.reset() == :failed
    expect Bus.transfer("valve", [1]) == :no_answer
    expect Bus.transfer("valve", [2]) == :line_held
  })

  expect Bus.transfer("valve", [3]) == :line_held
  expect Bus.events.is_empty()
}
