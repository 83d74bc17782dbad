// A bus that takes 50 ms to reset and 10 ms for each transfer, and notes when it carried what.

import reinit { Bus }
import sim
import tasks

// Each request is a label, such as "V1", and a reset's is "reset". Times are in milliseconds.
pub data Slot { label: Text, from: Int, to: Int }

pub shared port Timeline = Slots { now, add, all }

pub type Slots { began: MonotonicTime, list: List<Slot> = [] }

// Starts the timeline at 0 ms, and makes simulated time exact.
pub fn Slots.new() -> Slots {
  sim.set_max_delay(0ms)
  Slots { began: Clock.monotonic() }
}

pub fn Slots.now(self) -> Int uses Clock { (Clock.monotonic() - @began).ms() }

pub fn Slots.add(edit self, take slot: Slot) { @list.push(slot) }

pub fn Slots.all(self) -> List<Slot> { @list }

// From `hangs_at` until the next reset has finished, a transfer only ends if it's cut off.
pub data TimedBus { hangs_at: Int? = none }

fn TimedBus.is_hung(self) -> Bool {
  from = @hangs_at else return false
  Timeline.now() >= from
    and not Timeline.all()
      .any(slot => slot.label == "reset" and slot.to >= max(from, slot.from) + 50)
}

pub TimedBus is Bus {
  fn reset(self) -> Bus.reset {
    if occupy("reset", 50ms) { Bus.reset() } else { :canceled }
  }

  fn transfer(self, device: Str, request: [u8]) -> Bus.transfer {
    time = if @is_hung() { forever } else { 10ms }
    if occupy(request.utf8_lossy(), time) { Bus.transfer(device, request) } else { :canceled }
  }
}

// A bus that takes as long, but whose calls hold the core until they end.
pub data BlockingBus {}

pub BlockingBus is Bus {
  fn reset(self) -> Bus.reset {
    block("reset", 50ms)
    :done
  }

  fn transfer(self, _device: Str, request: [u8]) -> Bus.transfer {
    block(request.utf8_lossy(), 10ms)
    :replied([])
  }
}

fn block(label: Str, time: Duration) {
  from = Timeline.now()
  Timer.block_core(time)
  Timeline.add(Slot { label, from, to: Timeline.now() })
}

// Returns false if the call is cut off.
fn occupy(label: Str, time: Duration) -> Bool {
  from = Timeline.now()
  end = tasks.sleep(time)
  Timeline.add(Slot { label, from, to: Timeline.now() })
  end is :woke
}
