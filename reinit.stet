// Runs drivers' re-initialization handlers after a shared serial bus has been reset, and holds each
// device's transfers until its handler has succeeded.

pub module

part bus_calls, jobs, scheduler, stopping

import runs
import tasks { Notify }
import ./failures { Interruption, recovery_error }
import ./line { Line, Purpose, Request }
import ./roster { Entry, Roster, is_in_branch, suspension_covers_branch }

pub type DuplicateName = failures.DuplicateName
pub type TransferError = failures.TransferError
pub type HandlerFailed = failures.HandlerFailed
pub type RecoveryError = failures.RecoveryError
pub type RestoreError = Interruption
pub type PauseReason = failures.PauseReason
pub type DeviceState = roster.DeviceState

// The hardware, which the daemon provides in its own protocol. It gets one call at a time, and sets
// its own timeouts. A canceled call has to return promptly, since a recovery waits for it, and no
// call may send anything after it has returned.
pub port Bus {
  // Frees the lines. Every device loses its configuration.
  reset() within forever -> done | failed

  // Selects the device, through its multiplexers if it has any, sends it the request and reads its
  // reply.
  transfer(device: Str, request: [u8]) within forever -> replied(List<u8>) | no_answer | line_held
}

// Each of these has claims that it waits for the bus.
claim never uses Bus except [Supervisor.transfer, Link.transfer, reset_bus]
claim never uses Bus.transfer except [Supervisor.transfer, Link.transfer]

// A reset anywhere else would wipe devices that are still taken to be ready.
claim never uses Bus.reset except [Supervisor.run_recovery]
claim never uses Supervisor.run_recovery except [Supervisor.recover]
claim never uses Traffic.begin_recovery except [Supervisor.recover]

// Only a device's turn in a recovery or a restore runs its handler, or resumes it.
claim never uses Supervisor.call_handler except [Supervisor.give_turn]
claim never uses Traffic.record except [Supervisor.give_turn]
claim never uses Supervisor.give_turn except [Supervisor.give_turns]
claim never uses Supervisor.give_turns except [Supervisor.run_recovery, Supervisor.restore]

// Only the daemon suspends a device, or lifts a suspension.
claim never uses Traffic.suspend except [Supervisor.suspend]
claim never uses Traffic.begin_restore except [Supervisor.restore]

// What the tasks that use one bus share. Provide it with a new Scheduler, around `supervise`.
pub shared port Traffic = Scheduler

// Sets a device up again. It talks to the device through the Link, and may wait and use its
// driver's own ports.
pub type Handler = later fn(Link) fails TransferError | HandlerFailed

// A registered device. Use it only with the Supervisor that it came from.
pub type Device { pub readonly name: Text, owner: SupervisorId, position: Size }

pub Device is Equal

// A handler's way to its own device while that's paused. It can't outlast the handler's call, and
// it stops working once a newer recovery has started.
pub unique type Link { pub readonly device: Device, recovery: Int }

// Keeps the drivers' handlers, and runs them after each reset.
pub unique type Supervisor { id: SupervisorId, drivers: List<Driver> }
  // Each device knows its own position, and no other has its name.
  claim every position, driver in @drivers {
    driver.device.position == position
      and every earlier in @drivers[..position] { earlier.device.name != driver.device.name }
  }

type Driver { device: Device, handler: Handler }

// How a recovery or a restore ended. Each device that it covered is in one of the lists, which are
// in the order of registration. The resumed ones are all that are ready, even if they already were.
pub data Report { resumed: List<Text>, paused: List<Paused> }
pub data Paused { name: Text, reason: PauseReason }

// Calls `work` with a Supervisor that has no devices yet. Its handlers are kept until `work` ends.
pub fn supervise<R: Owned, E>(work: scope fn(edit Supervisor) -> R fails E) -> R fails E
    uses Traffic {
  id = Traffic.attach() else panic("each call of supervise needs its own Scheduler")

  runs.keeping(() => {
    var supervisor = Supervisor { id, drivers: [] }
    work(edit supervisor)
  })
}

// Registers a device, and the handler that sets it up after each reset. `behind` is its parent
// multiplexer. The handler isn't called until a recovery or a restore, which gives an `urgent`
// device its turn as early as it can.
pub fn Supervisor.register(
  edit self,
  name: Str,
  behind: Device? = none,
  urgent: Bool = false,
  take handler: Handler,
) -> Device fails DuplicateName uses Traffic {
  require behind is not some(mux) or @has(mux), "the multiplexer is another Supervisor's"

  // Only a name that's taken is refused, and that changes nothing.
  claim fails == (old @drivers).any(driver => driver.device.name == name)
  claim if fails {
    identical(@drivers, old @drivers) and Traffic.add never called
  }

  // The handler is kept with the new device, and the other devices keep theirs.
  claim if succeeds {
    result.name == name
      and identical(@drivers, old @drivers + [Driver { device: result, handler: old handler }])
  }

  // The roster gets the device once, behind the multiplexer that was given, and not some other
  // device that has its position. It's urgent only if it was marked.
  claim if succeeds { Traffic.add.calls.size == 1 }
  claim before Traffic.add(added, parent, is_urgent) {
    added == name and is_urgent == urgent and match parent {
      some(at) => at < (old @drivers).size and behind == (old @drivers)[at].device
      none => behind is none
    }
  }

  check_scheduler(@id)
  if @drivers.any(driver => driver.device.name == name) { fail DuplicateName { name } }
  device = Device { name, owner: @id, position: @drivers.size }
  Traffic.add(name, behind?.position, urgent)
  @drivers.push(Driver { device, handler })
  device
}

// Sends a request to a device, and returns its reply. It waits in the queue while the bus is busy
// or the device is paused, which may be until a later recovery or restore, so give it a deadline if
// the request would go stale.
pub fn Supervisor.transfer(self, device: Device, request: [u8]) -> List<u8> fails TransferError
    uses Bus, Traffic, tasks {
  require @has(device), "the device is another Supervisor's"

  // The request is sent at most once, and only while it has the bus, for which it queued as a
  // transfer to this device.
  claim Bus.transfer.calls.size <= 1
  claim before Bus.transfer(name, bytes) { name == device.name and bytes == request }
  claim before Bus.transfer { has_bus(:queued(device.position)) }
  claim has_left_line()

  // The caller is told what happened. In particular, it's safe to repeat a withdrawn request.
  claim if succeeds { Bus.transfer returned :replied(result) }
  claim every error: TransferError {
    if fails error { has_happened(error) }
  }

  check_scheduler(@id)
  queue_and_send(:queued(device.position), device, request)
}

// Says whether a device is ready, or why it's paused. It never waits.
pub fn Supervisor.state(self, device: Device) -> DeviceState uses Traffic {
  require @has(device), "the device is another Supervisor's"

  claim Traffic.state(device.position) returned result

  check_scheduler(@id)
  Traffic.state(device.position)
}

// Takes a device out of service, and pauses it and everything behind it. Their queued transfers are
// kept, and one that has the bus is left to finish. A handler of theirs that's running is canceled.
// It never waits.
pub fn Supervisor.suspend(self, device: Device) uses Traffic, tasks {
  require @has(device), "the device is another Supervisor's"

  claim Traffic.suspend(device.position) called and Traffic.suspend.calls.size == 1

  check_scheduler(@id)
  Traffic.suspend(device.position)
}

// Pauses every device, resets the bus, and runs the handlers one at a time, with the urgent
// devices' as early as they can be. A handler that fails doesn't fail the recovery, but shows in
// the report.
//
// It may be called at any time. Whatever has the bus is canceled, and so are an earlier recovery
// and every restore, which fail with `:superseded`.
pub fn Supervisor.recover(self) -> Report fails RecoveryError uses Bus, Traffic, tasks {
  // It starts one recovery, which pauses the devices before the reset, and always counts as ended.
  claim Traffic.begin_recovery.calls.size <= 1 except [self]
  claim Supervisor.run_recovery.calls.size <= 1 except [self]
  claim before Supervisor.run_recovery(job: started) {
    Traffic.begin_recovery returned started and Traffic.end_job never called
  } except [self]

  claim after Traffic.begin_recovery returned own { Traffic.end_job(own) called } except [self]

  claim if succeeds { Supervisor.run_recovery returned result } except [self]

  check_scheduler(@id)

  // A caller that can't finish a recovery mustn't pause the devices or supersede one that can.
  fail_if_canceled(RecoveryError.canceled)

  recovery = JobInProgress { job: Traffic.begin_recovery() }
  @run_recovery(recovery.job)
}

// Lifts a device's own suspension, and sets up whatever is paused in its branch, without a reset.
// It first waits for any recovery and for earlier restores. The report is on that branch alone.
//
// It may be called at any time. If it fails, the suspension stays lifted and the devices that
// resumed stay ready.
pub fn Supervisor.restore(self, device: Device) -> Report fails RestoreError uses Traffic, tasks {
  require @has(device), "the device is another Supervisor's"

  // It lifts this device's suspension and no other's, and always counts as ended.
  claim Traffic.begin_restore.calls.size <= 1 except [self]
  claim before Traffic.begin_restore(root) { root == device.position } except [self]
  claim after Traffic.begin_restore returned own { Traffic.end_job(own) called } except [self]

  // It gives turns to that branch alone, after every earlier job has ended and before it ends.
  claim before Supervisor.give_turns(_, running, positions) {
    Traffic.begin_restore returned running
      and Traffic.may_run(running) returned true
      and Traffic.end_job never called
      and Supervisor.give_turns never called
      and Traffic.branch(device.position) returned positions
  } except [self]

  claim if succeeds { Supervisor.give_turns returned result } except [self]

  // It gives up only for the reason that it names, and never because a handler failed.
  claim if fails :superseded { Traffic.is_superseded returned true } except [self]
  claim if fails :canceled {
    fail_if_canceled failed _
      or interruption returned some(:canceled)
      or wait_for_earlier_jobs returned false
  } except [self]

  check_scheduler(@id)
  fail_if_canceled(RestoreError.canceled)

  restore = JobInProgress { job: Traffic.begin_restore(device.position) }
  @run_job(restore.job, () => Traffic.branch(device.position))
}

// Sends a request to the device that's being set up, and returns its reply. Once a newer recovery
// has started, the request is cut off or withdrawn, even if it's shielded from cancels.
pub fn Link.transfer(self, request: [u8]) -> List<u8> fails TransferError uses Bus, Traffic, tasks {
  // The request is sent at most once, to the handler's own device, and only while it has the bus.
  claim Bus.transfer.calls.size <= 1
  claim before Bus.transfer(name, bytes) { name == @device.name and bytes == request }
  claim before Bus.transfer { has_bus(:job(@recovery)) }
  claim has_left_line()

  // The handler is told what happened, so it can't take a lost request for a successful one.
  claim if succeeds { Bus.transfer returned :replied(result) }
  claim every error: TransferError {
    if fails error { has_happened(error) }
  }

  check_scheduler(@device.owner)
  queue_and_send(:job(@recovery), @device, request)
}

// Another Scheduler wouldn't know which devices are paused, or who has the bus.
fn check_scheduler(owner: SupervisorId) {
  if not Traffic.is_owned_by(owner) { panic("Traffic isn't this Supervisor's Scheduler") }
}

fn Supervisor.has(self, device: Device) -> Bool {
  device.position < @drivers.size and @drivers[device.position].device == device
}
