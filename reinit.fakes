// A bus for testing drivers without hardware. A test that says `with reinit` gets a new FakeBus and
// a new Scheduler, and controls the fake through its port, as in `Bus.unplug("valve")`.

import sim

with Bus = replaceable(FakeBus.new()), Traffic = replaceable(Scheduler.new())

// A reset or a transfer that got through.
pub type BusEvent = reset | transfer(Text, List<u8>)

// Any name is a device that's plugged in, and that replies with no bytes unless it's given a reply.
// The fake doesn't know about multiplexers, so unplugging one leaves the devices behind it working.
// Inside `simulate`, any reset or transfer may also fail by itself.
pub shared type FakeBus {
  // Everything that got through, oldest first.
  pub readonly events: List<BusEvent> = [],

  replies: Map<(Text, List<u8>), List<u8>> = Map(),
  unplugged: Set<Text> = Set(),
  is_line_held: Bool = false,
  is_hung: Bool = false,
  has_reset_fault: Bool = false,
}

pub fn FakeBus.new() -> FakeBus { FakeBus {} }

// Sets what a device replies to a request from now on.
pub fn FakeBus.set_reply(edit self, device: Str, request: [u8], reply: [u8]) {
  @replies[(copy device, copy request)] = copy reply
}

// Transfers to the device get `:no_answer` until it's plugged in again.
pub fn FakeBus.unplug(edit self, device: Str) { @unplugged.add(device) }

pub fn FakeBus.plug_in(edit self, device: Str) { @unplugged.swap_remove(device) }

// Every transfer gets `:line_held` until the bus has been reset.
pub fn FakeBus.hold_line(edit self) { @is_line_held = true }

// No transfer is answered until the bus has been reset. One that has no deadline times out after a
// simulated day.
pub fn FakeBus.hang(edit self) { @is_hung = true }

pub fn FakeBus.fail_next_reset(edit self) { @has_reset_fault = true }

// The requests that a device has received since the latest reset, which wiped the earlier ones.
pub fn FakeBus.received(self, device: Str) -> List<List<u8>> {
  var requests = List<List<u8>>()
  for event in @events {
    match event {
      :reset => requests.clear()
      :transfer(name, request) => if name == device { requests.push(request) }
    }
  }

  requests
}

pub FakeBus is Bus {
  fn reset(edit self) -> Bus.reset {
    if replace(edit @has_reset_fault, false) or sim.should_fail("reset") { return :failed }
    @is_line_held = false
    @is_hung = false
    @events.push(:reset)
    :done
  }

  fn transfer(edit self, device: Str, request: [u8]) -> Bus.transfer {
    if @is_hung { return :timed_out }  // From a fake, this means that there's no answer yet.
    if sim.should_fail("transfer", "line_held") { @is_line_held = true }
    if @is_line_held { return :line_held }
    if @unplugged.has(device) or sim.should_fail("transfer", "no_answer") { return :no_answer }
    @events.push(:transfer(device, request))
    :replied(@replies.get((copy device, copy request)) else [])
  }
}
