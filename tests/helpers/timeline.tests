// What the bus carried and when, and ways for a test to act at a given time.

import sim
import tasks

// Each request is a label, such as "V1", and a reset's is "reset". Times are in milliseconds.
pub data Slot { label: Text, from: Int, to: Int }

pub shared port Timeline = Slots { now, add, all }

pub type Slots { began: MonotonicTime, list: List<Slot> = [] }

// Starts the timeline at 0 ms, and makes simulated time exact.
pub fn Slots.new() -> Slots {
  sim.set_max_delay(0ms)
  Slots { began: Clock.monotonic() }
}

pub fn Slots.now(self) -> Int uses Clock { (Clock.monotonic() - @began).ms() }

pub fn Slots.add(edit self, take slot: Slot) { @list.push(slot) }

pub fn Slots.all(self) -> List<Slot> { @list }

pub fn sleep_until(ms: Int) { _ = tasks.sleep(1ms * (ms - Timeline.now())) }

// Makes a call at a given time. Returns its result, and when it returned.
pub fn at<R: Owned, E>(ms: Int, call: fn() -> R fails E) -> (R, Int) fails E {
  sleep_until(ms)
  result = call()
  (result, Timeline.now())
}

// The slots of resets and transfers that follow each other with no gap.
pub fn back_to_back(start: Int, labels: [Text]) -> List<Slot> {
  var slots = List<Slot>(), from = start
  for label in labels {
    to = from + if label == "reset" { 50 } else { 10 }
    slots.push(Slot { label, from, to })
    from = to
  }

  slots
}

// Lets the other tasks run until they're all waiting.
pub fn settle() { _ = tasks.sleep(1s) }

// This is longer than any time limit that the package might wrongly set.
pub const year: Duration = 24h * 365

// Generated times are multiples of half a transfer, so that many things happen at the same moment.
pub const tick = 5ms
