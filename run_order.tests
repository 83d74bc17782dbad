// Each device is given as its multiplexer's position.
fn roster_of(muxes: [Size?], urgent: [Size]) -> Roster {
  var roster = Roster.new()
  for position, mux in muxes {
    roster.add(Entry { name: "{position}", mux, is_urgent: urgent.has(position) })
  }

  roster
}

fn run_order(muxes: [Size?], urgent: [Size]) -> List<Size> {
  roster_of(muxes, urgent).run_order(List.filled_by(muxes.size, position => Size(position)))
}

test "urgent devices go first, and each kind keeps the order of registration" {
  expect run_order([], urgent: []).is_empty()
  expect run_order([none, none, 0, 1], urgent: []) == [0, 1, 2, 3]
  expect run_order([none, none, 0, 1], urgent: [0, 1, 2, 3]) == [0, 1, 2, 3]
  expect run_order([none, none, none, none], urgent: [1, 3]) == [1, 3, 0, 2]
}

test "an urgent device brings forward its multiplexers, and nothing else behind them" {
  expect run_order([none, none, 1, 1, 3, 3], urgent: [5]) == [1, 3, 5, 0, 2, 4]
}

test "an unmarked multiplexer waits for the urgent devices that are ahead of its own" {
  expect run_order([none, none, 0], urgent: [1, 2]) == [1, 0, 2]
  expect run_order([none, none, 1, 0, 1], urgent: [2, 3, 4]) == [1, 2, 0, 3, 4]
}

test "a branch is ordered by its own urgent devices alone" {
  roster = roster_of([none, 0, 0, 1, 1, 4], urgent: [2, 5])
  expect roster.run_order(roster.branch(1)) == [1, 4, 5, 3]
}
