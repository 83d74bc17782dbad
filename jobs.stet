// Running a job, which is a recovery or a restore, and the handlers that get their turns in it.

part of reinit

// Counts a job as unfinished until it's dropped, however its task ends.
unique type JobInProgress { job: Job } cleanup Traffic.end_job(job)

fn Supervisor.run_recovery(self, job: Job) -> Report fails RecoveryError {
  // The bus is reset once, after every earlier job has ended, so nothing wipes a device again.
  claim before Bus.reset {
    Bus.reset never called and Traffic.may_run(job) returned true
  } except [self]

  // After the reset, every device gets its turn.
  claim before Supervisor.give_turns(_, running, positions) {
    Bus.reset returned :done
      and Supervisor.give_turns never called
      and running == job
      and positions == range_list(0, @drivers.size)
  } except [self]

  claim if succeeds { Supervisor.give_turns returned result } except [self]

  // It counts as unfinished throughout, so a later job waits for its handlers to end.
  claim Traffic.end_job never called except [self]

  // It gives up only for the reason that it names, and never because a handler failed.
  claim if fails :reset_failed { reset_bus returned false } except [self]
  claim if fails :superseded { Traffic.is_superseded(job.recovery) returned true } except [self]
  claim if fails :canceled {
    interruption returned some(:canceled) or wait_for_earlier_jobs returned false
  } except [self]

  @run_job(job, () => {
    if not reset_bus(job) {
      fail interruption(job).map(recovery_error) else :reset_failed
    }

    List.filled_by(@drivers.size, position => Size(position))
  }) catch Interruption(e) {
    fail recovery_error(e)
  }
}

// Waits for every earlier job to end, and then gives turns to the devices that `begin` returns.
// An earlier job's handler could otherwise run beside this one's, or write after its reset.
fn Supervisor.run_job<E>(self, job: Job, begin: fn() -> List<Size> fails E) -> Report
    fails Interruption | E {
  positions = cancel_if_stopped(:job(job), () => {
    if not wait_for_earlier_jobs(job) { fail interruption(job) else :canceled }
    begin()
  })

  @give_turns(job, positions)
}

// Returns false if the caller is canceled or runs out of time first.
fn wait_for_earlier_jobs(job: Job) -> Bool {
  Traffic.job_changes().wait_until(() => Traffic.may_run(job))
}

// Gives each of these devices one turn, in the run order, and then reports on them.
fn Supervisor.give_turns(self, job: Job, positions: [Size]) -> Report fails Interruption {
  // The order is worked out once, and no other device gets a turn, even if it stops early.
  claim Traffic.run_order.calls.size <= 1 except [self]
  claim before Traffic.begin_turn(running, due) {
    running == job
      and last Traffic.run_order(positions) returned order
      and order.get(Traffic.begin_turn.calls.size) == due
  } except [self]

  claim if succeeds {
    last Traffic.run_order(positions) returned order
      and Traffic.begin_turn.calls.map(call => call.args.position) == order
  } except [self]

  // The report is taken after the last turn, and before any newer recovery.
  claim if succeeds { Traffic.report(positions) returned result } except [self]
  claim before Traffic.report {
    last Traffic.run_order(positions) returned order
      and Traffic.begin_turn.calls.size == order.size
      and last Traffic.is_superseded(job.recovery) returned false
  } except [self]

  order = Traffic.run_order(positions)

  // A cancel can't be taken back, so an abandoned handler ends one pass of this loop. The turns
  // don't get a pass each, since that would let a queued transfer in ahead of the next handler.
  var done = 0
  loop {
    // The turns so far are the start of the order.
    invariant 0 <= done <= order.size and Traffic.begin_turn.calls.size == done
    invariant Traffic.begin_turn.calls.map(call => call.args.position) == order[..done]

    finished = cancel_if_stopped(:job(job), () => {
      while done < order.size {
        end = @give_turn(job, order[done])
        done += 1
        if end is :abandoned { return none }
      }

      if interruption(job) is some(error) { fail error }
      some(Traffic.report(positions))
    })

    if finished is some(report) { return report }
  }
}

type TurnEnd =
  | skipped    // The device wasn't due, so its handler wasn't called.
  | recorded   // Its handler succeeded or failed, and that counts.
  | abandoned  // A suspension canceled its handler, whose result doesn't count.

// Runs a device's handler if it's due.
fn Supervisor.give_turn(self, job: Job, position: Size) -> TurnEnd fails Interruption {
  // The handler runs once if the device is due, and only while no recovery has taken over.
  claim before Supervisor.run_handler(_, running, due) {
    running == job
      and due == position
      and Supervisor.run_handler never called
      and last Traffic.begin_turn(job, position) returned true
      and last Traffic.is_superseded(job.recovery) returned false
  } except [self]

  claim if succeeds {
    Supervisor.run_handler called or Traffic.begin_turn(job, position) returned false
  } except [self]

  // What's recorded is the result of the device's own handler.
  claim before Traffic.record(running, due, failure) {
    running == job and due == position and Supervisor.run_handler returned failure
  } except [self]

  // The result counts exactly when there was still no reason to stop once the handler had ended.
  claim before Traffic.record {
    after Supervisor.run_handler returned _ {
      last Traffic.is_abandoned(job) returned false and last interruption(job) returned none
    }
  } except [self]

  claim if succeeds {
    Supervisor.run_handler never called
      or Traffic.record called
      or Traffic.is_abandoned(job) returned true
  } except [self]

  if interruption(job) is some(error) { fail error }
  if not Traffic.begin_turn(job, position) { return :skipped }
  failure = @run_handler(job, position)

  // This comes first, since the suspension's cancel would pass for the caller's.
  if Traffic.is_abandoned(job) {
    Traffic.discard_turn(job)
    return :abandoned
  }

  // A cancel cuts a handler's waits short, so it may have returned before its device was ready.
  if interruption(job) is some(error) { fail error }
  Traffic.record(job, position, failure)
  :recorded
}

// Returns none if the handler succeeds.
fn Supervisor.run_handler(self, job: Job, position: Size) -> PauseReason? {
  // This device's handler is called, once, and no other.
  claim Supervisor.call_handler.calls.size == 1 except [self]
  claim before Supervisor.call_handler(_, running, called) {
    running == job and called == position
  } except [self]

  // No failure counts as a success, and the reason is the one that the handler gave.
  claim (result is none) == (Supervisor.call_handler returned _) except [self]
  claim every Supervisor.call_handler failed failure {
    match failure {
      TransferError(error) => result == :transfer_failed(error)
      HandlerFailed(failed) => result == :handler_failed(failed.reason)
    }
  } except [self]

  @call_handler(job, position) catch e {
    return match e {
      TransferError(error) => :transfer_failed(error)
      HandlerFailed(failed) => :handler_failed(failed.reason)
    }
  }

  none
}

// A claim can't name the calls of a stored function, so they all go through here.
fn Supervisor.call_handler(self, job: Job, position: Size) fails TransferError | HandlerFailed {
  driver = @drivers[position]
  driver.handler(Link { device: driver.device, recovery: job.recovery })
}
