// The registered devices, and how far the latest recovery has got with them.
//
// A device is known by its position, which is its place in the order of registration. That's also
// the run order, since a multiplexer has to be registered before the devices behind it.

import ./failures { PauseReason }

pub data Entry { name: Text, mux: Size? }
pub type Outcome = resumed | paused(PauseReason)

pub type Roster {
  pub readonly devices: List<Entry> = [],

  // How many recoveries have started, which is also the latest one's number.
  pub readonly recoveries: Int = 0,

  // What the latest recovery did with each device that has had its turn, by position.
  pub readonly outcomes: List<Outcome> = [],
}
  claim @outcomes.size <= @devices.size
  claim @recoveries >= 0 and (@recoveries > 0 or @outcomes.is_empty())

  // Every multiplexer comes before the devices behind it.
  claim every position, device in @devices {
    if device.mux is some(mux) { mux < position }
  }

  // No device resumes unless its multiplexer has.
  claim every position, outcome in @outcomes {
    if outcome is :resumed and @devices[position].mux is some(mux) { @outcomes[mux] is :resumed }
  }

pub fn Roster.new() -> Roster { Roster {} }

// Adds a device at the end of the run order.
pub fn Roster.add(edit self, take device: Entry) {
  require device.mux is not some(mux) or mux < @devices.size

  claim @devices == old @devices + [old device]
  claim @outcomes == old @outcomes and @recoveries == old @recoveries

  @devices.push(device)
}

// Whether queued transfers may go to a device. Until the first recovery, it has lost nothing.
pub fn Roster.is_ready(self, position: Size) -> Bool {
  claim result
    == (@recoveries == 0 or (position < @outcomes.size and @outcomes[position] is :resumed))

  @recoveries == 0 or @outcomes.get(position) is some(:resumed)
}

// Pauses every device, and returns the new recovery's number.
pub fn Roster.begin_recovery(edit self) -> Int {
  claim result == @recoveries and @recoveries == old @recoveries + 1
  claim every position: Size { not @is_ready(position) }
  claim @outcomes.is_empty() and @devices == old @devices

  @recoveries += 1
  @outcomes.clear()
  @recoveries
}

// Says why a device can't be reached, if its multiplexer is paused.
pub fn Roster.obstacle(self, position: Size) -> PauseReason? {
  require position < @devices.size

  claim (result is not none) == (@devices[position].mux is some(mux) and not @is_ready(mux))

  mux = try @devices[position].mux
  if @is_ready(mux) { none } else { :behind(@devices[mux].name) }
}

// The device's multiplexer, if it has one and that's paused.
pub spec fn Roster.paused_mux(self, position: Size) -> Entry? {
  if @devices.get(position)?.mux is some(mux) and not @is_ready(mux) { @devices[mux] } else { none }
}

// How a device's turn has to end. A paused multiplexer comes before any failure of its own.
pub spec fn Roster.outcome_of(self, position: Size, failure: PauseReason?) -> Outcome {
  if @paused_mux(position) is some(mux) {
    :paused(:behind(mux.name))
  } else if failure is some(reason) {
    :paused(reason)
  } else {
    :resumed
  }
}

// Ends a device's turn in a recovery. `failure` is none if its handler succeeded.
pub fn Roster.record(edit self, recovery: Int, position: Size, take failure: PauseReason?) {
  require recovery != @recoveries
    or (recovery > 0 and position == @outcomes.size and position < @devices.size)

  // A recovery that has been superseded changes nothing.
  claim if recovery != @recoveries { identical(self, old self) }

  // The device resumes exactly when its handler succeeded and its multiplexer has resumed.
  claim if recovery == @recoveries {
    @is_ready(position)
      == (old failure is none and (@devices[position].mux is not some(mux) or @is_ready(mux)))
  }

  // No other device is affected.
  claim if recovery == @recoveries {
    @outcomes.size == position + 1 and @outcomes[..position] == old @outcomes
  }

  claim @devices == old @devices and @recoveries == old @recoveries

  if recovery != @recoveries { return }
  reason = @obstacle(position) else failure
  @outcomes.push(if reason is some(why) { :paused(why) } else { :resumed })
}
