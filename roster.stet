// The registered devices, and which of them are ready.
//
// A device is known by its position, which is its place in the order of registration. A multiplexer
// has to be registered before the devices behind it. A device's branch is that device and
// everything behind it.

part run_order

import ./failures { PauseReason }

pub data Entry { name: Text, mux: Size?, is_urgent: Bool = false }

// What has come of setting a device up, since the latest recovery began.
pub type Outcome = ready | failed(PauseReason) | not_set_up

// A device is ready when its queued transfers may be sent.
pub type DeviceState = ready | paused(PauseReason)

pub type Roster {
  pub readonly devices: List<Entry> = [],

  // How many recoveries have started, which is also the latest one's number.
  pub readonly recoveries: Int = 0,

  // Each device's outcome, by position.
  pub readonly outcomes: List<Outcome> = [],

  // Whether each device has been suspended itself, by position.
  pub readonly suspended: List<Bool> = [],
}
  claim @outcomes.size == @devices.size and @suspended.size == @devices.size and @recoveries >= 0

  // Every multiplexer comes before the devices behind it.
  claim every position, device in @devices {
    if device.mux is some(mux) { mux < position }
  }

  // No device is ready unless its multiplexer is.
  claim every position, outcome in @outcomes {
    if outcome is :ready and @devices[position].mux is some(mux) { @outcomes[mux] is :ready }
  }

  // No device is ready while it's suspended.
  claim every position, outcome in @outcomes {
    if outcome is :ready { not @suspended[position] }
  }

pub fn Roster.new() -> Roster { Roster {} }

// Adds a device after the others. Until the first recovery, it has lost nothing.
pub fn Roster.add(edit self, take device: Entry) {
  require device.mux is not some(mux) or mux < @devices.size

  claim @devices == old @devices + [old device] and @recoveries == old @recoveries
  claim @suspended == old @suspended + [false]

  claim @outcomes
    == old @outcomes + [
      if @recoveries == 0 and @paused_mux(old @devices.size) is none {
        :ready
      } else {
        :not_set_up
      },
    ]

  is_ready = @recoveries == 0 and (device.mux is not some(mux) or @is_ready(mux))
  @outcomes.push(if is_ready { :ready } else { :not_set_up })
  @suspended.push(false)
  @devices.push(device)
}

// Whether a device is `root`, or is behind it through any number of multiplexers.
pub spec fn is_in_branch(devices: [Entry], position: Size, root: Size) -> Bool {
  decreases position

  claim if result { root <= position }

  if position == root { return true }
  mux = devices.get(position)?.mux else return false
  mux < position and is_in_branch(devices, mux, root)
}

// Whether a device is in the branch of one that's suspended.
pub spec fn Roster.is_out_of_service(self, position: Size) -> Bool {
  any root, is_suspended in @suspended { is_suspended and is_in_branch(@devices, position, root) }
}

// A suspension reaches all the way down, though only each device's own multiplexer is looked at.
pub proof fn suspension_covers_branch(roster: Roster, position: Size) {
  require position < roster.devices.size
  decreases position

  claim if roster.is_out_of_service(position) {
    not roster.is_ready(position) and not roster.is_due(position)
  }

  if roster.devices[position].mux is some(mux) { suspension_covers_branch(roster, mux) }
}

// A device's branch, in the order of registration.
pub fn Roster.branch(self, root: Size) -> List<Size> {
  require root < @devices.size

  claim result == range_list(0, @devices.size).filter(at => is_in_branch(@devices, at, root))

  var is_inside = List<Bool>(), branch = List<Size>()
  for position, device in @devices {
    invariant is_inside.size == position
    invariant every at, inside in is_inside { inside == is_in_branch(@devices, at, root) }
    invariant branch == range_list(0, position).filter(at => is_in_branch(@devices, at, root))

    is_inside.push(position == root or (device.mux is some(mux) and is_inside[mux]))
    if is_inside[position] { branch.push(position) }
  }

  branch
}

// Whether queued transfers may go to a device.
pub fn Roster.is_ready(self, position: Size) -> Bool {
  claim result == (position < @outcomes.size and @outcomes[position] is :ready)

  @outcomes.get(position) is some(:ready)
}

// The device's multiplexer, if it has one and that's paused.
pub spec fn Roster.paused_mux(self, position: Size) -> Entry? {
  if @devices.get(position)?.mux is some(mux) and not @is_ready(mux) { @devices[mux] } else { none }
}

pub fn Roster.state(self, position: Size) -> DeviceState {
  require position < @devices.size

  claim (result is :ready) == @is_ready(position)

  // A paused device is given the first reason that applies.
  claim if result is :paused(reason) {
    if @suspended[position] {
      reason is :suspended
    } else if @paused_mux(position) is some(mux) {
      reason == :behind(mux.name)
    } else if @outcomes[position] is :failed(failure) {
      reason == failure
    } else {
      reason is :not_set_up
    }
  }

  if @obstacle(position) is some(reason) { return :paused(reason) }
  match @outcomes[position] {
    :ready => :ready
    :failed(reason) => :paused(reason)
    :not_set_up => :paused(:not_set_up)
  }
}

// Says why a device can't be set up, if it's suspended or its multiplexer is paused.
fn Roster.obstacle(self, position: Size) -> PauseReason? {
  if @suspended[position] { return :suspended }
  mux = try @devices[position].mux
  if @is_ready(mux) { none } else { :behind(@devices[mux].name) }
}

// Whether a device's handler should run, if its turn came now.
pub fn Roster.is_due(self, position: Size) -> Bool {
  require position < @devices.size

  claim result
    == (not @is_ready(position) and not @suspended[position] and @paused_mux(position) is none)

  not @is_ready(position) and @obstacle(position) is none
}

// Pauses every device, and returns the new recovery's number.
pub fn Roster.begin_recovery(edit self) -> Int {
  claim result == @recoveries and @recoveries == old @recoveries + 1
  claim every outcome in @outcomes { outcome is :not_set_up }
  claim @devices == old @devices and @suspended == old @suspended

  @recoveries += 1
  @outcomes = List.filled(@devices.size, Outcome.not_set_up)
  @recoveries
}

// Whether a newer recovery has started than the one with this number.
pub fn Roster.is_superseded(self, recovery: Int) -> Bool { recovery != @recoveries }

// Takes a device out of service, which pauses its whole branch.
pub fn Roster.suspend(edit self, root: Size) {
  require root < @devices.size

  claim every at, is_suspended in @suspended { is_suspended == (at == root or old @suspended[at]) }

  // What was ready in the branch has to be set up again. Nothing else changes.
  claim every at, outcome in @outcomes {
    if is_in_branch(@devices, at, root) and old @outcomes[at] is :ready {
      outcome is :not_set_up
    } else {
      outcome == old @outcomes[at]
    }
  }

  claim @devices == old @devices and @recoveries == old @recoveries

  branch = @branch(root)
  for position in branch {
    if @outcomes[position] is :ready { @outcomes[position] = :not_set_up }
  }

  @suspended[root] = true
}

// Lifts a device's own suspension, which resumes nothing.
pub fn Roster.lift(edit self, position: Size) {
  require position < @devices.size

  claim every at, is_suspended in @suspended {
    is_suspended == (at != position and old @suspended[at])
  }

  claim @devices == old @devices and @recoveries == old @recoveries and @outcomes == old @outcomes

  @suspended[position] = false
}

// Takes the result of a device's handler, which began when `recovery` was the latest. `failure` is
// none if it succeeded.
pub fn Roster.record(edit self, recovery: Int, position: Size, take failure: PauseReason?) {
  require recovery != @recoveries or (position < @devices.size and @is_due(position))

  // A result from before the latest recovery changes nothing.
  claim if recovery != @recoveries { identical(self, old self) }

  // The device resumes exactly when its handler succeeded, and no other is affected.
  claim if recovery == @recoveries { @has_recorded(old self, position, old failure) }

  claim @devices == old @devices and @recoveries == old @recoveries and @suspended == old @suspended

  if @is_superseded(recovery) { return }
  @outcomes[position] = if failure is some(reason) { :failed(reason) } else { :ready }
}

// The outcomes are those of `earlier`, but for one device's, which is its handler's result.
pub spec fn Roster.has_recorded(
  self,
  earlier: Roster,
  position: Size,
  failure: PauseReason?,
) -> Bool {
  @outcomes.size == earlier.outcomes.size and every at, outcome in @outcomes {
    if at != position {
      outcome == earlier.outcomes[at]
    } else if failure is some(reason) {
      outcome == :failed(reason)
    } else {
      outcome is :ready
    }
  }
}
