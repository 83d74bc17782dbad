const broken = PauseReason.handler_failed("broken")

// The outer multiplexer has an inner one behind it, which has a sensor. The valve is on its own.
fn nested_roster() -> Roster {
  var roster = Roster.new()
  roster.add(Entry { name: "outer", mux: none })
  roster.add(Entry { name: "inner", mux: 0 })
  roster.add(Entry { name: "sensor", mux: 1 })
  roster.add(Entry { name: "valve", mux: none })
  roster
}

fn Roster.ready_names(self) -> List<Text> {
  var names = List<Text>()
  for position, device in @devices {
    if @is_ready(position) { names.push(device.name) }
  }

  names
}

test "devices are ready until a recovery begins, and then resume one at a time" {
  var roster = nested_roster()
  expect roster.ready_names() == ["outer", "inner", "sensor", "valve"]
  expect roster.begin_recovery() == 1
  expect roster.ready_names().is_empty()
  roster.record(1, 0, none)
  expect roster.ready_names() == ["outer"]
}

test "a failed multiplexer pauses everything behind it, and nothing else" {
  var roster = nested_roster()
  _ = roster.begin_recovery()
  roster.record(1, 0, broken)
  for position in 1..4 {
    if roster.is_due(position) { roster.record(1, position, none) }
  }

  expect List.filled_by(4, position => roster.state(position))
    == [:paused(broken), :paused(:behind("outer")), :paused(:behind("inner")), :ready]
}

test "a new recovery forgets what the last one did" {
  var roster = nested_roster()
  _ = roster.begin_recovery()
  for position in 0..4 { roster.record(1, position, none) }
  expect roster.begin_recovery() == 2
  expect roster.ready_names().is_empty()
}

test "a handler that finishes after the next recovery has begun resumes nothing" {
  var roster = nested_roster()
  first = roster.begin_recovery()
  _ = roster.begin_recovery()
  roster.record(first, 0, none)
  expect roster.ready_names().is_empty()
}

test "a device that's added after a recovery is paused" {
  var roster = Roster.new()
  _ = roster.begin_recovery()
  roster.add(Entry { name: "late", mux: none })
  expect not roster.is_ready(0)
}

// Each device is given as its multiplexer's position.
fn roster_of(muxes: [Size?], urgent: [Size]) -> Roster {
  var roster = Roster.new()
  for position, mux in muxes {
    roster.add(Entry { name: "{position}", mux, is_urgent: urgent.has(position) })
  }

  roster
}

fn run_order(muxes: [Size?], urgent: [Size]) -> List<Size> {
  roster_of(muxes, urgent).run_order(List.filled_by(muxes.size, position => Size(position)))
}

test "urgent devices go first, and each kind keeps the order of registration" {
  expect run_order([], urgent: []).is_empty()
  expect run_order([none, none, 0, 1], urgent: []) == [0, 1, 2, 3]
  expect run_order([none, none, 0, 1], urgent: [0, 1, 2, 3]) == [0, 1, 2, 3]
  expect run_order([none, none, none, none], urgent: [1, 3]) == [1, 3, 0, 2]
}

test "an urgent device brings forward its multiplexers, and nothing else behind them" {
  expect run_order([none, none, 1, 1, 3, 3], urgent: [5]) == [1, 3, 5, 0, 2, 4]
}

test "an unmarked multiplexer waits for the urgent devices that are ahead of its own" {
  expect run_order([none, none, 0], urgent: [1, 2]) == [1, 0, 2]
  expect run_order([none, none, 1, 0, 1], urgent: [2, 3, 4]) == [1, 2, 0, 3, 4]
}

test "a branch is ordered by its own urgent devices alone" {
  roster = roster_of([none, 0, 0, 1, 1, 4], urgent: [2, 5])
  expect roster.run_order(roster.branch(1)) == [1, 4, 5, 3]
}
