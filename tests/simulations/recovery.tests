// Generated trees of devices, with several tasks that transfer and recover at the same time. The
// rules are checked against what reached the bus, with no help from the package's own records.

import reinit {
  Bus, BusEvent, Device, Handler, HandlerFailed, Paused, Report, Supervisor, TransferError,
  supervise,
}
import tasks
import ../helpers/order_model { turn_order }
import ../helpers/trees { Part, indexes, register_tree, tree_of }

with reinit, Wire = WireProbe {}, Starts = StartLog {}

// A pick chooses among the devices that there are.
type Pick = Int where 0 <= it < 6
type Millis = Int where 0 <= it <= 60

type Driver = sound | broken
type Parts = List<Part<Driver>> where 1 <= it.size <= 6

data Action { at: Millis, kind: ActionKind, time_limit: Millis? }
type ActionKind = transfer(Pick) | recover
type Actions = List<Action> where it.size <= 8

type Ending = sent | not_sent(TransferError) | recovered(Report) | not_recovered

// A handler sends both of these, unless it's broken. A queued transfer sends its action's index.
const setup_begins: List<u8> = [0xf0]
const setup_ends: List<u8> = [0xf1]

// Makes each call take time, and fails the test if two overlap. As the port requires, it leaves
// nothing under way when it returns, so a call that has been passed on isn't canceled.
type OneCallBus {}

OneCallBus is Bus {
  fn reset(self) -> Bus.reset {
    if occupy_wire() { tasks.uncanceled(1m, () => Bus.reset()) } else { :canceled }
  }

  fn transfer(self, device: Str, request: [u8]) -> Bus.transfer {
    if occupy_wire() {
      tasks.uncanceled(1m, () => Bus.transfer(device, request))
    } else {
      :canceled
    }
  }
}

shared port Wire = WireProbe { occupy, release }

type WireProbe { is_busy: Bool = false }

fn WireProbe.occupy(edit self) {
  if replace(edit @is_busy, true) { panic("two calls overlap on the bus") }
}

fn WireProbe.release(edit self) { @is_busy = false }

fn occupy_wire() -> Bool {
  Wire.occupy()
  end = tasks.sleep(2ms)
  Wire.release()
  end is :woke
}

// What the callers and handlers started, in order, which the bus can't see.
shared port Starts = StartLog { add, all }

type StartLog { list: List<Start> = [] }
type Start = queued(Int) | recovery_started | handler_started(Int)

fn StartLog.add(edit self, start: Start) { @list.push(start) }

fn StartLog.all(self) -> List<Start> { @list }

fn mux_of(parts: Parts, index: Int) -> Int? { tree_of(parts)[index].mux }

// Whether a device comes back from a recovery in which the bus works.
fn is_sound(parts: Parts, index: Int) -> Bool {
  parts[index].driver is :sound and (mux_of(parts, index) is not some(mux) or is_sound(parts, mux))
}

fn handler(index: Int, driver: Driver) -> Handler {
  link => {
    expect link.device.name == "{index}"
    Starts.add(:handler_started(index))
    _ = link.transfer(setup_begins)
    _ = tasks.sleep(3ms)
    if driver is :broken { fail HandlerFailed { reason: "broken" } }
    _ = link.transfer(setup_ends)
  }
}

fn register_parts(edit supervisor: Supervisor, parts: Parts) -> List<Device> {
  register_tree(edit supervisor, tree_of(parts), index => handler(index, parts[index].driver))
}

fn recover(supervisor: Supervisor) -> Report {
  if not tasks.is_canceled() { Starts.add(:recovery_started) }
  supervisor.recover()
}

fn perform(supervisor: Supervisor, devices: [Device], index: Int, action: Action) -> Ending {
  _ = tasks.sleep(1ms * action.at)
  tasks.limit_waits(action.time_limit.map(ms => 1ms * ms) else 1h, () => {
    :transfer(pick) =
      action.kind else return :recovered(recover(supervisor) catch _ { return :not_recovered })

    Starts.add(:queued(index))
    _ = supervisor.transfer(devices[pick % devices.size], [u8(index)]) catch e {
      return :not_sent(e)
    }

    :sent
  })
}

fn expect_safe_traffic(parts: Parts, events: [BusEvent]) {
  var started = Set<Int>(), configured = Set.of(indexes(parts.size))
  for event in events {
    :transfer(name, request) = event else {
      started = Set()
      configured = Set()
      continue
    }

    index = name.to_int() else panic("each device is named by its index")
    expect mux_of(parts, index) is not some(mux) or configured.has(mux)
    if request == setup_begins {
      expect not started.has(index) and not configured.has(index)
      started.add(index)
    } else if request == setup_ends {
      expect started.has(index) and not configured.has(index)
      configured.add(index)
    } else {
      expect configured.has(index)
    }
  }
}

fn expect_honest_endings(parts: Parts, endings: [Ending], events: [BusEvent]) {
  for index, ending in endings {
    times_sent = events.count(event => event is :transfer(_, request) and request == [u8(index)])
    match ending {
      :sent => expect times_sent == 1
      :not_sent(:unconfirmed) => expect times_sent <= 1
      :not_sent(_) | :not_recovered => expect times_sent == 0
      :recovered(report) => {
        names = report.resumed + report.paused.map(paused => paused.name)
        expect names.sorted() == List.filled_by(parts.size, each => "{each}")
      }
    }
  }
}

// Each device gets its transfers in the order that they were queued.
fn expect_transfers_in_order(parts: Parts, actions: [Action], events: [BusEvent]) {
  queued = Starts.all().filter_map(start => if start is :queued(index) { index } else { none })
  for device in 0..parts.size {
    sent = events.filter_map(event => match event {
      :transfer(name, [index]) if name == "{device}" and index < actions.size => Int(index)
      else => none
    })

    expect sent == queued.filter(index => sent.has(index))
    expect sent.all(index => actions[index].kind is :transfer(pick) and pick % parts.size == device)
  }
}

// Since the start of any recovery, handlers have started in order and only once, so none was an
// earlier recovery's. The last recovery ran just those that it could reach.
fn expect_handlers_once(parts: Parts) {
  order = turn_order(tree_of(parts), indexes(parts.size))
  var started = List<Int>()
  for start in Starts.all() {
    match start {
      :queued(_) => {}
      :recovery_started => started.clear()
      :handler_started(index) => {
        place = order.find(index) else panic("every device has a turn")
        expect started.all(earlier => order[..place].has(earlier))
        expect place == 0 or started.has(order[0])
        started.push(index)
      }
    }
  }

  expect started
    == order.filter(index => mux_of(parts, index) is not some(mux) or is_sound(parts, mux))
}

fn expected_report(parts: Parts) -> Report {
  var report = Report { resumed: [], paused: [] }
  for index in 0..parts.size {
    if is_sound(parts, index) {
      report.resumed.push("{index}")
    } else if mux_of(parts, index) is some(mux) and not is_sound(parts, mux) {
      report.paused.push(Paused { name: "{index}", reason: :behind("{mux}") })
    } else {
      report.paused.push(Paused { name: "{index}", reason: :handler_failed("broken") })
    }
  }

  report
}

fn perform_all(supervisor: Supervisor, devices: [Device], actions: [Action]) -> List<Ending> {
  tasks.map_index(actions.size, index => perform(supervisor, devices, index, actions[index]))
}

test "in any order of tasks, every sound device gets its transfers" (
  parts: Parts,
  actions: Actions,
) {
  (endings, last_report) = with Bus = OneCallBus {} {
    supervise(supervisor => {
      devices = register_parts(edit supervisor, parts)
      simulate(
        only: [],
        () => tasks.all(
          () => perform_all(supervisor, devices, actions),
          () => {
            _ = tasks.sleep(10m)
            recover(supervisor)
          },
        ),
      )
    })
  }

  expect_safe_traffic(parts, Bus.events)
  expect_honest_endings(parts, endings, Bus.events)
  expect_transfers_in_order(parts, actions, Bus.events)
  expect_handlers_once(parts)
  expect last_report == expected_report(parts)
  for index, action in actions {
    // A handler's transfer only fails if its recovery does, so every report is the same.
    if endings[index] is :recovered(report) { expect report == last_report }

    // Only a deadline or a broken device keeps a transfer from being sent.
    if action.kind is :transfer(pick) and endings[index] is :not_sent(:withdrawn) {
      expect action.time_limit is not none or not is_sound(parts, pick % parts.size)
    }
  }
}

test "whatever the bus loses, a later recovery works" (parts: Parts, actions: Actions) {
  (endings, last_report) = with Bus = OneCallBus {} {
    supervise(supervisor => {
      devices = register_parts(edit supervisor, parts)

      // A request that arrives after its call has returned breaks the port's contract, and nothing
      // could detect it.
      endings = simulate(except: [:late_request], () => perform_all(supervisor, devices, actions))
      (endings, recover(supervisor))
    })
  }

  expect_safe_traffic(parts, Bus.events)
  expect_honest_endings(parts, endings, Bus.events)
  expect_transfers_in_order(parts, actions, Bus.events)
  expect_handlers_once(parts)
  expect last_report == expected_report(parts)
}
