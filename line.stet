// The queue for the bus, which carries one transfer or reset at a time.

import tasks { Notify }
import ./roster { Roster }

internal type Purpose =
  | recovery        // A reset, or a handler's own transfer.
  | transfer(Size)  // A queued transfer, to the device at this position.

// The ticket identifies the request, and is what its task waits on.
pub data Request { ticket: Notify, purpose: Purpose }

pub type Line { pub readonly queue: List<Request> = [], pub readonly holder: Notify? = none }

pub fn Line.new() -> Line { Line {} }

pub fn Line.join(edit self, request: Request) {
  claim @queue == old @queue + [request] and @holder == old @holder

  @queue.push(request)
}

// The ticket that may have the bus now. That's the oldest one that isn't being held back, so a
// paused device doesn't delay the others.
pub fn Line.next(self, roster: Roster) -> Notify? { @queue[try @next_index(roster)].ticket }

fn Line.next_index(self, roster: Roster) -> Size? {
  if @holder is not none { return none }
  @queue.find_where(request => may_go(request.purpose, roster))
}

fn may_go(purpose: Purpose, roster: Roster) -> Bool {
  match purpose {
    :recovery => true
    :transfer(position) => roster.is_ready(position)
  }
}

// Gives the bus to a ticket if it's next, and returns whether it did.
pub fn Line.try_start(edit self, ticket: Notify, roster: Roster) -> Bool {
  claim result == ((old self).next(roster) == ticket)
  claim if result { old @holder is none and @holder == ticket } else { identical(self, old self) }

  index = @next_index(roster) else return false
  if @queue[index].ticket != ticket { return false }
  _ = @queue.remove(index)
  @holder = ticket
  true
}

// Frees the bus if the ticket has it, and otherwise takes the ticket out of the queue.
pub fn Line.leave(edit self, ticket: Notify) {
  if @holder == ticket {
    @holder = none
  } else {
    @queue.retain(request => request.ticket != ticket)
  }
}
