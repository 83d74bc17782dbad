// Buses that take time. All but BlockingBus pass their calls on to the fake bus around them.

import reinit { Bus }
import tasks
import ./rig { setup }
import ./timeline { Slot, Timeline, year }

// A bus that takes 50 ms to reset and 10 ms for each transfer, and notes each call on the Timeline.
// From `hangs_at` until the next reset has finished, a transfer only ends if it's cut off.
pub data TimedBus { hangs_at: Int? = none }

fn TimedBus.is_hung(self) -> Bool {
  from = @hangs_at else return false
  Timeline.now() >= from
    and not Timeline.all()
      .any(slot => slot.label == "reset" and slot.to >= max(from, slot.from) + 50)
}

pub TimedBus is Bus {
  fn reset(self) -> Bus.reset {
    if occupy("reset", 50ms) { Bus.reset() } else { :canceled }
  }

  fn transfer(self, device: Str, request: [u8]) -> Bus.transfer {
    time = if @is_hung() { forever } else { 10ms }
    if occupy(request.utf8_lossy(), time) { Bus.transfer(device, request) } else { :canceled }
  }
}

// A bus that takes as long, but whose calls hold the core until they end.
pub data BlockingBus {}

pub BlockingBus is Bus {
  fn reset(self) -> Bus.reset {
    block("reset", 50ms)
    :done
  }

  fn transfer(self, _device: Str, request: [u8]) -> Bus.transfer {
    block(request.utf8_lossy(), 10ms)
    :replied([])
  }
}

fn block(label: Str, time: Duration) {
  from = Timeline.now()
  Timer.block_core(time)
  Timeline.add(Slot { label, from, to: Timeline.now() })
}

// Returns false if the call is cut off.
fn occupy(label: Str, time: Duration) -> Bool {
  from = Timeline.now()
  end = tasks.sleep(time)
  Timeline.add(Slot { label, from, to: Timeline.now() })
  end is :woke
}

// A bus whose reset takes a minute, and can't be canceled.
pub data SlowReset {}

pub SlowReset is Bus {
  fn reset(self) -> Bus.reset {
    tasks.uncanceled(1h, () => {
      _ = tasks.sleep(1m)
      Bus.reset()
    })
  }

  forward transfer
}

// A bus whose reset takes a minute, and then fails.
pub data FailingReset {}

pub FailingReset is Bus {
  fn reset(self) -> Bus.reset {
    if tasks.sleep(1m) is :woke { :failed } else { :canceled }
  }

  forward transfer
}

// A bus whose transfers take a minute, and can't be canceled.
pub data SlowTransfers {}

pub SlowTransfers is Bus {
  fn transfer(self, device: Str, request: [u8]) -> Bus.transfer {
    tasks.uncanceled(1h, () => {
      _ = tasks.sleep(1m)
      Bus.transfer(device, request)
    })
  }

  forward reset
}

// A bus on which the valve takes a year to answer anything but its setup, unless it's cut off.
pub data SlowValve {}

pub SlowValve is Bus {
  fn transfer(self, device: Str, request: [u8]) -> Bus.transfer {
    if device == "valve" and request != setup and tasks.sleep(year) is not :woke {
      return :canceled
    }

    Bus.transfer(device, request)
  }

  forward reset
}
