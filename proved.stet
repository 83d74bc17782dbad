// This file is only here for its proofs, which are about whole runs of the queue.

import tasks { Notify }
import ./line { Line, Request }
import ./roster { Roster }

// Anything that can happen to the queue. A new roster may pause or resume any devices.
pub type Step = join(Request) | try_start(Notify) | leave(Notify) | set_roster(Roster)

// The longest wait that jobs' requests have for the bus, or else that queued transfers have.
// It's measured in the other kind's requests, including one that already had the bus.
pub fn longest_wait(for_jobs: Bool, steps: [Step]) -> Int {
  // No backlog holds up a handler, and no handler shuts out the devices that are back.
  claim result <= 1

  var line = Line.new(), roster = Roster.new()
  var other_has_bus = false, wait = 0, longest = 0
  for step in steps {
    invariant 0 <= wait <= 1 and longest <= 1
    invariant if other_has_bus { line.holder is not none }
    invariant if wait == 1 or other_has_bus { line.was_job_last != for_jobs }

    is_waiting = line.queue.any(request => match request.purpose {
      :job(number) => for_jobs and number == roster.recoveries
      :queued(position) => not for_jobs and roster.is_ready(position)
    })

    if not is_waiting {
      wait = if other_has_bus { 1 } else { 0 }
    }

    match step {
      :join(request) => line.join(request)
      :try_start(ticket) => {
        before = count_queued(line, for_jobs)
        if line.try_start(ticket, roster) {
          other_has_bus = count_queued(line, for_jobs) == before
          wait = if other_has_bus { wait + 1 } else { 0 }
        }
      }
      :leave(ticket) => {
        if line.holder == ticket { other_has_bus = false }
        line.leave(ticket)
      }
      :set_roster(changed) => roster = changed
    }

    longest = max(longest, wait)
  }

  longest
}

fn count_queued(line: Line, for_jobs: Bool) -> Int {
  line.queue.count(request => (request.purpose is :job(_)) == for_jobs)
}
