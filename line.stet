// The queue for the bus, which carries one transfer or reset at a time. There are two kinds of
// request, which alternate: those of a job, which is a recovery or a restore, and queued transfers.

import tasks { Notify }
import ./roster { Roster }

internal type Purpose =
  | job(Int)  // A reset or a handler's transfer. This was the latest recovery when its job began.
  | queued(Size)  // A queued transfer, to the device at this position.

// The ticket identifies the request, and is what its task waits on.
pub data Request { ticket: Notify, purpose: Purpose }

fn Request.is_for_job(self) -> Bool { @purpose is :job(_) }

pub type Line {
  pub readonly queue: List<Request> = [],
  pub readonly holder: Notify? = none,

  // Which kind of request has the bus, or had it last.
  pub readonly was_job_last: Bool = false,

  // This saves searching a long backlog for a job's request when there's none.
  job_requests: Size = 0,
}
  claim @job_requests == @queue.count(request => request.is_for_job())

pub fn Line.new() -> Line { Line {} }

pub fn Line.join(edit self, request: Request) {
  claim @queue == old @queue + [request] and @holder == old @holder
  claim @was_job_last == old @was_job_last

  @queue.push(request)
  if request.is_for_job() { @job_requests += 1 }
}

// The ticket that may have the bus now. That's the oldest of the kind that didn't have it last, or
// else of the other kind. Those that are held back don't count, so a paused device delays nobody.
pub fn Line.next(self, roster: Roster) -> Notify? {
  // The bus is never left idle while something could be sent.
  claim (result is none)
    == (@holder is not none or every request in @queue { is_held_back(request, roster) })

  @queue[try @next_index(roster)].ticket
}

fn Line.next_index(self, roster: Roster) -> Size? {
  if @holder is not none { return none }
  if @was_job_last {
    @oldest_ready_transfer(roster) else @oldest_job_request(roster)
  } else {
    @oldest_job_request(roster) else @oldest_ready_transfer(roster)
  }
}

fn Line.oldest_job_request(self, roster: Roster) -> Size? {
  if @job_requests == 0 { return none }
  @queue.find_where(request => request.purpose == :job(roster.recoveries))
}

fn Line.oldest_ready_transfer(self, roster: Roster) -> Size? {
  @queue.find_where(request => request.purpose is :queued(position) and roster.is_ready(position))
}

// The rule for holding a request, in terms of what the roster has recorded.
spec fn is_held_back(request: Request, roster: Roster) -> Bool {
  match request.purpose {
    :job(number) => number != roster.recoveries
    :queued(position) => position >= roster.outcomes.size or roster.outcomes[position] is not :ready
  }
}

spec fn is_same_kind(a: Request, b: Request) -> Bool {
  (a.purpose is :job(_)) == (b.purpose is :job(_))
}

// Gives the bus to a ticket if it's next, and returns whether it did.
pub fn Line.try_start(edit self, ticket: Notify, roster: Roster) -> Bool {
  claim result == ((old self).next(roster) == ticket)
  claim if result { old @holder is none and @holder == ticket } else { identical(self, old self) }

  // The request isn't one that's held back, and it alone leaves the queue. Of its own kind, it
  // passes only those that are held back. Its kind only goes twice in a row if no other is waiting.
  spec waiting = old @queue
  claim if result {
    any at in 0..waiting.size {
      waiting[at].ticket == ticket
        and not is_held_back(waiting[at], roster)
        and @queue == waiting[..at] + waiting[at + 1..]
        and @was_job_last == (waiting[at].purpose is :job(_))
        and (every earlier in waiting[..at] {
          is_held_back(earlier, roster) or not is_same_kind(earlier, waiting[at])
        })
        and (@was_job_last != old @was_job_last or every other in waiting {
          is_held_back(other, roster) or is_same_kind(other, waiting[at])
        })
    }
  }

  index = @next_index(roster) else return false
  if @queue[index].ticket != ticket { return false }
  @was_job_last = @queue.remove(index).is_for_job()
  if @was_job_last { @job_requests -= 1 }
  @holder = ticket
  true
}

// Frees the bus if the ticket has it, and otherwise takes the ticket out of the queue.
pub fn Line.leave(edit self, ticket: Notify) {
  claim if old @holder == ticket {
    @holder is none and @queue == old @queue
  } else {
    @holder == old @holder and @queue == (old @queue).filter(request => request.ticket != ticket)
  }

  claim @was_job_last == old @was_job_last

  if @holder == ticket {
    @holder = none
  } else {
    @queue.retain(request => request.ticket != ticket)
    if @job_requests > 0 {
      @job_requests = @queue.count(request => request.is_for_job())
    }
  }
}
