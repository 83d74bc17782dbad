// Generated trees of devices, with several tasks that transfer, recover, suspend and restore at the
// same time. What the package says and does is checked against a plain model.

import reinit {
  Bus, Device, DeviceState, Handler, HandlerFailed, Link, PauseReason, Paused, Report, Supervisor,
  TransferError, supervise,
}
import tasks
import ../helpers/buses { TimedBus }
import ../helpers/state_model { Devices, Model }
import ../helpers/timeline { Slots, Timeline, tick }
import ../helpers/trees { Part, indexes, register_tree, tree_of }

with reinit, Timeline = Slots.new(), Model = Devices.new()

// Without faults, every action has long ended by this time, but for transfers that are held.
const quiet_ms = 600_000

type Ticks = Int where 0 <= it <= 20
type Pick = Int where 0 <= it < 4

type Driver = sound | broken | slow | shielded | silent
type Parts = List<Part<Driver>> where 1 <= it.size <= 4

type Call = transfer | recover | suspend | restore | suspend_and_restore
data Action { at: Ticks, call: Call, device: Pick, time_limit: Ticks? }
type Actions = List<Action> where it.size <= 10

// Passes each call on, once it has checked that a queued transfer's device is ready.
type ReadinessCheck {}

ReadinessCheck is Bus {
  fn transfer(self, device: Str, request: [u8]) -> Bus.transfer {
    index = device.to_int() else panic("each device is named by its index")
    expect request == "setup"
      or Model.states_at(Timeline.now()).any(states => states[index] is :ready)
    Bus.transfer(device, request)
  }

  forward reset
}

fn set_up(link: Link, driver: Driver) fails TransferError | HandlerFailed {
  match driver {
    :sound => _ = link.transfer("setup")
    :broken => {
      _ = link.transfer("setup")
      fail HandlerFailed { reason: "broken" }
    }
    :slow => _ = tasks.sleep(1s)
    :shielded => tasks.uncanceled(1h, () => {
      _ = tasks.sleep(tick)
      _ = link.transfer("setup")
    })
    :silent => {}
  }
}

fn end_handler(driver: Driver, failure: PauseReason?) {
  // A handler is canceled at once when it's abandoned, and otherwise only by its caller's deadline.
  match Model.abandoned_at() {
    some(time) => expect time == Timeline.now() or driver is :shielded
    none => expect tasks.cancel_reason() is none or tasks.cancel_reason() == :timed_out
  }

  Model.end_handler(failure, tasks.is_canceled(), Timeline.now())
}

fn handler(index: Int, driver: Driver) -> Handler {
  link => {
    Model.begin_handler(index)
    set_up(link, driver) catch e {
      end_handler(driver, match e {
        TransferError(error) => :transfer_failed(error)
        HandlerFailed(failed) => :handler_failed(failed.reason)
      })

      fail e
    }

    end_handler(driver, none)
  }
}

fn register_parts(edit supervisor: Supervisor, parts: Parts) -> List<Device> {
  tree = tree_of(parts)
  for node in tree { Model.add(node.mux) }
  register_tree(edit supervisor, tree, index => handler(index, parts[index].driver))
}

fn report_on(covered: [Int], states: [DeviceState]) -> Report {
  var report = Report { resumed: [], paused: [] }
  for index in covered {
    match states[index] {
      :ready => report.resumed.push("{index}")
      :paused(reason) => report.paused.push(Paused { name: "{index}", reason })
    }
  }

  report
}

fn expect_true_report(report: Report, covered: [Int]) {
  expect Model.states_at(Timeline.now()).any(states => report == report_on(covered, states))
}

fn suspend(supervisor: Supervisor, devices: [Device], index: Int) {
  Model.suspend(index, Timeline.now())
  supervisor.suspend(devices[index])
  expect devices.map(device => supervisor.state(device)) == Model.states()
}

fn restore(supervisor: Supervisor, devices: [Device], index: Int) {
  if not tasks.is_canceled() { Model.lift(index, Timeline.now()) }
  report = supervisor.restore(devices[index]) catch e {
    expect e is :superseded or tasks.is_canceled()
    return
  }

  expect_true_report(report, Model.branch(index))
}

fn recover(supervisor: Supervisor, devices: [Device]) {
  if not tasks.is_canceled() { Model.begin_recovery(Timeline.now()) }
  report = supervisor.recover() catch e {
    expect e is not :canceled or tasks.is_canceled()
    return
  }

  expect_true_report(report, indexes(devices.size))
}

// How a queued transfer ended.
data Sent { device: Int, error: TransferError?, ended_at: Int, was_canceled: Bool }

fn transfer(supervisor: Supervisor, devices: [Device], index: Int) -> Sent {
  var error: TransferError? = none
  _ = supervisor.transfer(devices[index], "queued") catch e { error = e }
  Sent { device: index, error, ended_at: Timeline.now(), was_canceled: tasks.is_canceled() }
}

fn perform(supervisor: Supervisor, devices: [Device], action: Action) -> Sent? {
  index = action.device % devices.size
  var sent: Sent? = none
  _ = tasks.sleep(tick * action.at)
  tasks.limit_waits(action.time_limit.map(ticks => tick * ticks) else 1h, () => match action.call {
    :transfer => sent = transfer(supervisor, devices, index)
    :recover => recover(supervisor, devices)
    :suspend => suspend(supervisor, devices, index)
    :restore => restore(supervisor, devices, index)
    :suspend_and_restore => {
      suspend(supervisor, devices, index)
      restore(supervisor, devices, index)
    }
  })

  expect devices.map(device => supervisor.state(device)) == Model.states()
  sent
}

// Performs the actions, and then restores every device in turn.
fn service(parts: Parts, actions: [Action], has_faults: Bool) -> List<Sent> {
  sent = with Bus = TimedBus {} {
    with Bus = ReadinessCheck {} {
      supervise(supervisor => {
        devices = register_parts(edit supervisor, parts)
        endings = if has_faults {
          // A request that arrives after its call has returned breaks the port's contract.
          simulate(except: [:late_request], () => perform_all(supervisor, devices, actions))
        } else {
          simulate(only: [], () => perform_all(supervisor, devices, actions))
        }

        for index in 0..devices.size { restore(supervisor, devices, index) }
        expect devices.map(device => supervisor.state(device)) == Model.states()
        endings
      })
    }
  }

  // The restores have given every handler that can be reached its chance.
  expect Model.states().all(state => state is not :paused(:suspended | :not_set_up))
  expect Bus.events.count(event => event is :reset)
    <= actions.count(action => action.call is :recover)
  sent
}

fn perform_all(supervisor: Supervisor, devices: [Device], actions: [Action]) -> List<Sent> {
  tasks.map(actions, action => perform(supervisor, devices, action)).filter_map(sent => sent)
}

test "in any order of tasks, devices are serviced as the model says" (
  parts: Parts,
  actions: Actions,
) {
  recovery_times =
    actions.filter(action => action.call is :recover).map(action => (tick * action.at).ms())
  for sent in service(parts, actions, has_faults: false) {
    // Only a recovery or its own deadline cuts a transfer off.
    match sent.error {
      some(:unconfirmed) => expect sent.was_canceled or recovery_times.has(sent.ended_at)
      some(error) => expect error is :withdrawn and sent.was_canceled
      none => {}
    }

    // A ready device's transfers aren't held.
    expect sent.ended_at < quiet_ms or Model.states_at(quiet_ms)[0][sent.device] is not :ready
  }
}

test "whatever the bus loses, the devices' states follow the model" (
  parts: Parts,
  actions: Actions,
) {
  _ = service(parts, actions, has_faults: true)
}
