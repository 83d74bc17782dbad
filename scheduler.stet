// The state that a bus's tasks share. Nothing here waits.

part of reinit

// The state behind the Traffic port. Handlers can't be kept in shared state, so they stay in the
// Supervisor, at the same positions as their devices have in the roster.
pub port type Scheduler {
  roster: Roster,
  line: Line,

  // The Supervisor that uses this Scheduler, once there is one.
  owner: SupervisorId? = none,

  // How many restores have been called.
  restores: Int = 0,

  // The jobs whose calls haven't ended, oldest first. One that's superseded is here until it stops.
  unfinished: List<Job> = [],

  // The handler that's running, if there is one.
  turn: Turn? = none,

  // This is woken whenever a recovery begins, any job ends or a job's handler is abandoned.
  jobs_changed: Notify,
}
  // Only a recovery or a suspension pauses a device, and only a handler's result resumes one.
  claim every method except [add, begin_recovery, suspend, record] {
    @roster.outcomes == old @roster.outcomes
  }

  claim every method except [begin_recovery] { @roster.recoveries == old @roster.recoveries }
  claim every method except [add, suspend, begin_restore] {
    @roster.suspended == old @roster.suspended
  }

  // None of that loses a device or a queued request.
  claim every method except [add] { @roster.devices == old @roster.devices }
  claim every method except [join, try_start, leave] { identical(@line, old @line) }

  // Only a request that gets the bus changes which kind goes next.
  claim every method except [try_start] { @line.was_job_last == old @line.was_job_last }

  // A job that's still running is never forgotten, or the next would start under it.
  claim every method except [begin_recovery, begin_restore, end_job] {
    @unfinished == old @unfinished
  }

  // While a running handler's result can still count, nothing stands in its device's way.
  claim if @turn is some(turn) {
    turn.position < @roster.devices.size
      and turn.job.recovery <= @roster.recoveries
      and (turn.is_abandoned
        or turn.job.recovery < @roster.recoveries
        or @roster.is_due(turn.position))
  }

  // An abandoned handler stays so until its job has dealt with it, even if its device is restored.
  claim every method except [begin_turn, discard_turn, record, end_job] {
    if old @turn is some(was) and was.is_abandoned {
      @turn is some(turn)
        and turn.is_abandoned
        and turn.job == was.job
        and turn.position == was.position
    }
  }

  // No job can be mistaken for a later one.
  claim every job in @unfinished {
    job.recovery <= @roster.recoveries and job.restore <= @restores
  }

  // Whichever change puts a ticket first wakes its task, or the bus would sit idle. A task that
  // joins the queue is already awake.
  claim every method except [join] {
    if @line.next(@roster) is some(ticket) and (old @line).next(old @roster) != ticket {
      wake(ticket) called
    }
  }

// A recovery or a restore, known by how many of each had begun once it had. Jobs run one at a time,
// in the order of their calls, and a recovery supersedes all that came before it.
internal data Job { recovery: Int, restore: Int }

// A device's turn in a job, while its handler is running.
data Turn {
  job: Job,
  position: Size,

  // A handler is abandoned when its branch is suspended, and its result then never counts.
  is_abandoned: Bool = false,

  // Whether a cancel has reached the handler. Another task sends that, so it comes a moment after
  // the handler is abandoned.
  is_canceled: Bool = false,
}

pub fn Scheduler.new() -> Scheduler uses tasks {
  Scheduler { roster: Roster.new(), line: Line.new(), jobs_changed: Notify.new() }
}

// Nothing waits on this. It's a Notify because each new one differs from every other.
internal type SupervisorId = Notify

// Returns the new owner's id, or none if a Supervisor has already used this Scheduler.
internal fn Scheduler.attach(edit self) -> SupervisorId? uses tasks {
  if @owner is not none { return none }
  @owner = Notify.new()
  @owner
}

internal fn Scheduler.is_owned_by(self, id: SupervisorId) -> Bool { @owner == id }

internal fn Scheduler.add(edit self, name: Str, mux: Size?, is_urgent: Bool) uses tasks {
  claim @roster.devices == old @roster.devices + [Entry { name, mux, is_urgent }]
  claim @roster.suspended == old @roster.suspended + [false]
  claim @roster.outcomes[..old @roster.outcomes.size] == old @roster.outcomes

  // A device that comes after a recovery has begun needs its handler.
  claim if @roster.recoveries > 0 { not @roster.is_ready(old @roster.devices.size) }

  @roster.add(Entry { name, mux, is_urgent })
  @wake_next()
}

internal fn Scheduler.begin_recovery(edit self) -> Job uses tasks {
  // Every device is paused, and the tasks that this makes obsolete are told.
  claim result.recovery == @roster.recoveries and result.recovery == old @roster.recoveries + 1
  claim every position: Size { not @roster.is_ready(position) }
  claim wake(@jobs_changed) called
  claim @unfinished == old @unfinished + [result] and not (old @unfinished).has(result)

  job = Job { recovery: @roster.begin_recovery(), restore: @restores }
  @unfinished.push(job)
  wake(@jobs_changed)
  @wake_next()
  job
}

internal fn Scheduler.begin_restore(edit self, root: Size) -> Job {
  // It lifts one suspension, and waits behind every job that hasn't ended.
  claim every at, is_suspended in @roster.suspended {
    is_suspended == (at != root and old @roster.suspended[at])
  }

  claim result.recovery == @roster.recoveries
  claim @unfinished == old @unfinished + [result] and not (old @unfinished).has(result)

  @roster.lift(root)
  @restores += 1
  job = Job { recovery: @roster.recoveries, restore: @restores }
  @unfinished.push(job)
  job
}

internal fn Scheduler.end_job(edit self, job: Job) uses tasks {
  claim wake(@jobs_changed) called
  claim @unfinished == (old @unfinished).filter(each => each != job)

  @unfinished.retain(each => each != job)
  @discard_turn(job)
  wake(@jobs_changed)
}

internal fn Scheduler.must_stop(self, work: Work) -> Bool {
  match work {
    :job(job) => @roster.is_superseded(job.recovery) or @is_abandoned(job)
    :transfer(recovery) => @roster.is_superseded(recovery)  // A suspension leaves it to finish.
  }
}

internal fn Scheduler.job_changes(self) -> Notify { @jobs_changed }

internal fn Scheduler.is_superseded(self, recovery: Int) -> Bool {
  claim if recovery < @roster.recoveries { result }
  claim if recovery == @roster.recoveries { not result }

  @roster.is_superseded(recovery)
}

// Whether every earlier job has ended, and no recovery has taken over.
internal fn Scheduler.may_run(self, job: Job) -> Bool {
  claim result
    == (@unfinished.size > 0 and @unfinished[0] == job and job.recovery == @roster.recoveries)

  @unfinished.first() == job and not @roster.is_superseded(job.recovery)
}

internal fn Scheduler.latest_recovery(self) -> Int { @roster.recoveries }

internal fn Scheduler.suspend(edit self, root: Size) uses tasks {
  // The whole branch is paused, and no other device is.
  claim every at in 0..@roster.devices.size {
    @roster.is_ready(at)
        == ((old @roster).is_ready(at) and not is_in_branch(@roster.devices, at, root))
      and @roster.suspended[at] == (at == root or old @roster.suspended[at])
  }

  // A handler that's running is abandoned if it's in the branch, and is otherwise left alone.
  claim if old @turn is some(was) and was.job.recovery == @roster.recoveries {
    if is_in_branch(@roster.devices, was.position, root) {
      @turn == Turn { ..was, is_abandoned: true } and wake(@jobs_changed) called
    } else {
      @turn == was
    }
  }

  @roster.suspend(root)

  // A running handler's device was due, and only stops being so if it's in the branch.
  if edit @turn is some(turn) and not @roster.is_due(turn.position) {
    turn.is_abandoned = true
    wake(@jobs_changed)
  }

  @wake_next()
}

internal fn Scheduler.state(self, position: Size) -> DeviceState {
  claim result == @roster.state(position)

  @roster.state(position)
}

internal fn Scheduler.branch(self, root: Size) -> List<Size> {
  claim result
    == range_list(0, @roster.devices.size).filter(at => is_in_branch(@roster.devices, at, root))

  @roster.branch(root)
}

internal fn Scheduler.run_order(self, positions: [Size]) -> List<Size> {
  claim result == @roster.run_order(positions)

  @roster.run_order(positions)
}

// Returns whether the device's handler is to run, and notes that it's running if so.
internal fn Scheduler.begin_turn(edit self, job: Job, position: Size) -> Bool {
  require not @roster.is_superseded(job.recovery)

  claim result == @roster.is_due(position)
  claim @turn == if result { Turn { job, position } } else { old @turn }

  // No handler starts anywhere in a suspended branch.
  claim if result { not @roster.is_out_of_service(position) }

  if not @roster.is_due(position) { return false }
  proof suspension_covers_branch(@roster, position)
  @turn = Turn { job, position }
  true
}

internal fn Scheduler.is_abandoned(self, job: Job) -> Bool {
  claim result == any position: Size {
    @turn == Turn { job, position, is_abandoned: true, is_canceled: false }
      or @turn == Turn { job, position, is_abandoned: true, is_canceled: true }
  }

  @turn is some(turn) and turn.job == job and turn.is_abandoned
}

// Whether the running handler has been abandoned, but its cancel hasn't reached it yet. Its
// requests wait meanwhile, since only the cancel shows whether they're shielded or have to be
// withdrawn.
internal fn Scheduler.is_cancel_on_its_way(self) -> Bool {
  @turn is some(turn) and turn.is_abandoned and not turn.is_canceled
}

// Notes that the job's handler has been canceled, and lets its shielded requests go on.
internal fn Scheduler.note_canceled(edit self, job: Job) uses tasks {
  if edit @turn is some(turn) and turn.job == job { turn.is_canceled = true }
  @wake_next()
}

internal fn Scheduler.discard_turn(edit self, job: Job) {
  if @turn?.job == job { @turn = none }
}

internal fn Scheduler.record(edit self, job: Job, position: Size, take failure: PauseReason?)
    uses tasks {
  require @turn is some(turn)
    and turn.job == job
    and turn.position == position
    and not turn.is_abandoned

  // The device resumes unless its handler failed.
  claim if job.recovery == @roster.recoveries {
    @roster.has_recorded(old @roster, position, old failure)
  } else {
    identical(@roster, old @roster)
  }

  @discard_turn(job)
  @roster.record(job.recovery, position, failure)
  @wake_next()
}

internal fn Scheduler.report(self, positions: [Size]) -> Report {
  // Each of these devices is listed once, and as resumed only if it's ready.
  spec held = positions.filter(at => not @roster.is_ready(at))
  claim result.resumed
    == positions.filter(at => @roster.is_ready(at)).map(at => @roster.devices[at].name)
  claim result.paused.map(paused => paused.name) == held.map(at => @roster.devices[at].name)

  // A paused device is given the reason that asking its state would give.
  claim result.paused.map(paused => DeviceState.paused(paused.reason))
    == held.map(at => @roster.state(at))

  var report = Report { resumed: [], paused: [] }
  for position in positions {
    name = @roster.devices[position].name
    match @roster.state(position) {
      :ready => report.resumed.push(name)
      :paused(reason) => report.paused.push(Paused { name, reason })
    }
  }

  report
}

internal fn Scheduler.join(edit self, ticket: Notify, purpose: Purpose) {
  claim @line.queue == old @line.queue + [Request { ticket, purpose }]
  claim @line.holder == old @line.holder

  // It puts no ticket first but its own, so there's nobody to wake.
  claim @line.next(@roster) == ticket or @line.next(@roster) == (old @line).next(@roster)

  @line.join(Request { ticket, purpose })
}

// No reset or handler's transfer may have the bus once a newer recovery has started. No queued
// transfer may while its device is paused, or is anywhere in a suspended branch.
spec fn Scheduler.allows(self, purpose: Purpose) -> Bool {
  match purpose {
    :job(recovery) => recovery == @roster.recoveries
    :queued(position) => @roster.is_ready(position) and not @roster.is_out_of_service(position)
  }
}

internal fn Scheduler.try_start(edit self, ticket: Notify) -> Bool {
  // Nothing gets a bus that's in use, or that it isn't allowed.
  claim if result {
    old @line.holder is none
      and @line.holder == ticket
      and any request in old @line.queue { request.ticket == ticket and @allows(request.purpose) }
  }

  // The ticket that was woken does get it.
  claim result == ((old @line).next(@roster) == ticket)

  // Its request alone leaves the queue, and the others keep their order. A refusal changes nothing.
  spec waiting = old @line.queue
  claim if result {
    any at in 0..waiting.size {
      waiting[at].ticket == ticket and @line.queue == waiting[..at] + waiting[at + 1..]
    }
  } else {
    identical(@line, old @line)
  }

  // The line only looks at whether a device is ready, which is enough to respect a suspension.
  prove every at in 0..@roster.devices.size {
    not (@roster.is_ready(at) and @roster.is_out_of_service(at))
  } by {
    // A ready device's multiplexers are all ready, so none of them is suspended.
    suspension_covers_branch(@roster, at)
  }

  @line.try_start(ticket, @roster)
}

internal fn Scheduler.leave(edit self, ticket: Notify) uses tasks {
  // No other request loses the bus, or its place in the queue.
  claim @line.holder == if old @line.holder == ticket { none } else { old @line.holder }
  claim @line.queue.filter(request => request.ticket != ticket)
    == (old @line.queue).filter(request => request.ticket != ticket)

  // A request that's withdrawn doesn't stay there and block the others.
  claim old @line.holder == ticket or every request in @line.queue { request.ticket != ticket }

  @line.leave(ticket)
  @wake_next()
}

// Call this after any change that could put another ticket first. It wakes just that one, so a long
// queue doesn't wake all of its tasks for each transfer.
fn Scheduler.wake_next(self) {
  if @line.next(@roster) is some(ticket) { wake(ticket) }
}

// A claim can't name the calls of `wake_all`, so they all go through here.
fn wake(waiters: Notify) { waiters.wake_all() }
