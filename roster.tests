const broken = PauseReason.handler_failed("broken")

// The outer multiplexer has an inner one behind it, which has a sensor. The valve is on its own.
fn nested_roster() -> Roster {
  var roster = Roster.new()
  roster.add(Entry { name: "outer", mux: none })
  roster.add(Entry { name: "inner", mux: 0 })
  roster.add(Entry { name: "sensor", mux: 1 })
  roster.add(Entry { name: "valve", mux: none })
  roster
}

fn Roster.ready_names(self) -> List<Text> {
  var names = List<Text>()
  for position, device in @devices {
    if @is_ready(position) { names.push(device.name) }
  }

  names
}

test "devices are ready until a recovery begins, and then resume one at a time" {
  var roster = nested_roster()
  expect roster.ready_names() == ["outer", "inner", "sensor", "valve"]
  expect roster.begin_recovery() == 1
  expect roster.ready_names().is_empty()
  roster.record(1, 0, none)
  expect roster.ready_names() == ["outer"]
}

test "a failed multiplexer pauses everything behind it, and nothing else" {
  var roster = nested_roster()
  _ = roster.begin_recovery()
  roster.record(1, 0, broken)
  for position in 1..4 {
    if roster.is_due(position) { roster.record(1, position, none) }
  }

  expect List.filled_by(4, position => roster.state(position))
    == [:paused(broken), :paused(:behind("outer")), :paused(:behind("inner")), :ready]
}

test "a new recovery forgets what the last one did" {
  var roster = nested_roster()
  _ = roster.begin_recovery()
  for position in 0..4 { roster.record(1, position, none) }
  expect roster.begin_recovery() == 2
  expect roster.ready_names().is_empty()
}

test "a handler that finishes after the next recovery has begun resumes nothing" {
  var roster = nested_roster()
  first = roster.begin_recovery()
  _ = roster.begin_recovery()
  roster.record(first, 0, none)
  expect roster.ready_names().is_empty()
}

test "a device that's added after a recovery is paused" {
  var roster = Roster.new()
  _ = roster.begin_recovery()
  roster.add(Entry { name: "late", mux: none })
  expect not roster.is_ready(0)
}
