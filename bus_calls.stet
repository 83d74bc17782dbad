// Waiting for the bus, and making a call on it.

part of reinit

// Sends a request once it has the bus. A recovery cuts it off, since a transfer that hangs would
// otherwise keep the bus from the reset that's meant to free it.
fn queue_and_send(purpose: Purpose, device: Device, request: [u8]) -> List<u8> fails TransferError {
  place = join_line(purpose)

  // A queued transfer keeps its place through a recovery, so it's only watched once it has the bus.
  // A handler's is withdrawn by one, so it's watched while it waits too. Other tasks may run as the
  // watch starts. By then a handler's must have its place in the queue, but not yet the bus, or it
  // could be sent after a recovery had started.
  outlasts_recoveries = purpose is :queued(_)
  if outlasts_recoveries { place.wait_for_bus() }
  cancel_if_stopped(:transfer(Traffic.latest_recovery()), () => {
    if not outlasts_recoveries { place.wait_for_bus() }
    send(device, request)
  })
}

fn send(device: Device, request: [u8]) -> List<u8> fails TransferError {
  outcome = Bus.transfer(device.name, request)

  // The call may have held the core. The tasks that fell due meanwhile run before the bus is given
  // up, as they would have if it had waited.
  let_others_run()
  match outcome {
    :replied(reply) => reply
    :no_answer => fail :no_answer
    :line_held => fail :line_held
    :timed_out | :canceled | :malformed => fail :unconfirmed
  }
}

fn reset_bus(job: Job) -> Bool {
  // No transfer can be under way during the reset.
  claim before Bus.reset { has_bus(:job(job.recovery)) }
  claim has_left_line()

  claim Bus.reset.calls.size <= 1
  claim result == (Bus.reset returned :done)

  place = join_line(:job(job.recovery)) catch _ { return false }
  place.wait_for_bus() catch _ { return false }
  outcome = Bus.reset()
  let_others_run()  // As with a transfer, the call may have held the core.
  outcome is :done
}

// A place in the queue, and then the use of the bus. It's given up however its task ends.
unique type Place { ticket: Notify, purpose: Purpose } cleanup Traffic.leave(ticket)

// Fails with `:withdrawn` if the request could never have the bus.
fn join_line(purpose: Purpose) -> Place fails TransferError {
  fail_if_canceled(TransferError.withdrawn)
  if purpose is :job(number) and Traffic.is_superseded(number) {
    let_others_run()  // A shielded handler that keeps retrying would otherwise never wait.
    fail :withdrawn
  }

  place = Place { ticket: Notify.new(), purpose }
  Traffic.join(place.ticket, purpose)
  place
}

// The bus is then the caller's until it drops its place. Fails with `:withdrawn` if the caller is
// canceled or runs out of time first.
fn Place.wait_for_bus(self) fails TransferError {
  if not @ticket.wait_until(() => may_take_bus(@purpose) and Traffic.try_start(@ticket)) {
    fail :withdrawn
  }
}

// A canceled caller doesn't take the bus, since the other kind would then go next. Nor does a
// handler whose cancel is on its way.
fn may_take_bus(purpose: Purpose) -> Bool {
  not tasks.is_canceled() and not (purpose is :job(_) and Traffic.is_cancel_on_its_way())
}

// Gives way to the tasks that are ready or due, and takes no time if there are none. Without the
// shield, a caller that's out of time would go straight on.
fn let_others_run() { _ = as_cleanup(() => tasks.sleep(0s)) }

// The caller queued for this purpose, was given the bus, and hasn't given it up.
spec fn has_bus(wanted: Purpose) -> Bool {
  any Traffic.join(ticket, purpose) returned _ {
    purpose == wanted
      and Traffic.try_start(ticket) returned true
      and Traffic.leave(ticket) never called
  }
}

// The caller has given up the bus, or its place in the queue, so nobody is stuck behind it.
spec fn has_left_line() -> Bool {
  after Traffic.join(ticket, _) returned _ { Traffic.leave(ticket) called }
}

// What each failure tells the caller of a transfer.
spec fn has_happened(error: TransferError) -> Bool {
  match error {
    :no_answer => Bus.transfer returned :no_answer
    :line_held => Bus.transfer returned :line_held
    :withdrawn => Bus.transfer never called
    :unconfirmed => Bus.transfer returned :timed_out | :canceled | :malformed
  }
}
