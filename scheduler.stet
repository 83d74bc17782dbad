part of reinit

// The state behind the Traffic port. Handlers can't be kept in shared state, so they stay in the
// Supervisor, at the same positions as their devices have in the roster.
pub port type Scheduler { roster: Roster, is_attached: Bool = false }

pub fn Scheduler.new() -> Scheduler { Scheduler { roster: Roster.new() } }

// Returns false if a Supervisor has already used this Scheduler.
internal fn Scheduler.attach(edit self) -> Bool { not replace(edit @is_attached, true) }

internal fn Scheduler.add(edit self, name: Str, mux: Size?) { @roster.add(Entry { name, mux }) }

internal fn Scheduler.begin_recovery(edit self) { _ = @roster.begin_recovery() }

internal fn Scheduler.obstacle(self, position: Size) -> PauseReason? { @roster.obstacle(position) }

internal fn Scheduler.record(edit self, position: Size, take failure: PauseReason?) {
  @roster.record(position, failure)
}

internal fn Scheduler.report(self) -> Report {
  var report = Report { resumed: [], paused: [] }
  for position, outcome in @roster.outcomes {
    name = @roster.devices[position].name
    match outcome {
      :resumed => report.resumed.push(name)
      :paused(reason) => report.paused.push(Paused { name, reason })
    }
  }

  report
}
