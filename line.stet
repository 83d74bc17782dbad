// The queue for the bus, which carries one transfer or reset at a time.

import tasks { Notify }
import ./roster { Roster }

internal type Purpose =
  | recovery        // A reset, or a handler's own transfer.
  | transfer(Size)  // A queued transfer, to the device at this position.

// The ticket identifies the request, and is what its task waits on.
pub data Request { ticket: Notify, purpose: Purpose }

pub type Line { pub readonly queue: List<Request> = [], pub readonly holder: Notify? = none }

pub fn Line.new() -> Line { Line {} }

pub fn Line.join(edit self, request: Request) {
  claim @queue == old @queue + [request] and @holder == old @holder

  @queue.push(request)
}

// The ticket that may have the bus now. That's the oldest one that isn't being held back, so a
// paused device doesn't delay the others.
pub fn Line.next(self, roster: Roster) -> Notify? {
  // The bus is never left idle while something could be sent.
  claim (result is none)
    == (@holder is not none or every request in @queue { is_held_back(request, roster) })

  @queue[try @next_index(roster)].ticket
}

fn Line.next_index(self, roster: Roster) -> Size? {
  if @holder is not none { return none }
  @queue.find_where(request => may_go(request.purpose, roster))
}

fn may_go(purpose: Purpose, roster: Roster) -> Bool {
  match purpose {
    :recovery => true
    :transfer(position) => roster.is_ready(position)
  }
}

// The rule for holding a transfer, in terms of what the latest recovery has recorded.
spec fn is_held_back(request: Request, roster: Roster) -> Bool {
  request.purpose is :transfer(position)
    and roster.recoveries > 0
    and (position >= roster.outcomes.size or roster.outcomes[position] is not :resumed)
}

// Gives the bus to a ticket if it's next, and returns whether it did.
pub fn Line.try_start(edit self, ticket: Notify, roster: Roster) -> Bool {
  claim result == ((old self).next(roster) == ticket)
  claim if result { old @holder is none and @holder == ticket } else { identical(self, old self) }

  // The request isn't one that's held back, it passes only those that are, and it alone leaves the
  // queue.
  spec waiting = old @queue
  claim if result {
    any at in 0..waiting.size {
      waiting[at].ticket == ticket
        and not is_held_back(waiting[at], roster)
        and (every earlier in waiting[..at] { is_held_back(earlier, roster) })
        and @queue == waiting[..at] + waiting[at + 1..]
    }
  }

  index = @next_index(roster) else return false
  if @queue[index].ticket != ticket { return false }
  _ = @queue.remove(index)
  @holder = ticket
  true
}

// Frees the bus if the ticket has it, and otherwise takes the ticket out of the queue.
pub fn Line.leave(edit self, ticket: Notify) {
  claim if old @holder == ticket {
    @holder is none and @queue == old @queue
  } else {
    @holder == old @holder and @queue == (old @queue).filter(request => request.ticket != ticket)
  }

  if @holder == ticket {
    @holder = none
  } else {
    @queue.retain(request => request.ticket != ticket)
  }
}
