// Generated handlers and backlogs, in any order of tasks. The rules for alternating are checked
// against when each request was made and when the bus carried it.

import reinit { Bus, Device, HandlerFailed, Link, Supervisor, TransferError, supervise }
import tasks
import ../helpers/buses { TimedBus }
import ../helpers/timeline { Slot, Slots, Timeline, tick }

with reinit, Timeline = Slots.new(), Requests = RequestLog {}

type Ticks = Int where 0 <= it <= 30
type Pick = Int where 0 <= it < 3

type Move = send | send_two_at_once | sleep(Pick)
type Moves = List<Move> where it.size <= 4
data Driver { moves: Moves, is_broken: Bool, is_urgent: Bool }
type Drivers = List<Driver> where 2 <= it.size <= 3

// Several transfers that are queued together, from 5 ms into the reset. Their callers give up by a
// deadline or by a cancel.
data Burst { at: Ticks, device: Pick, extra: Pick, time_limit: Ticks?, is_canceled: Bool }
type Bursts = List<Burst> where it.size <= 4

// A request, whose label is its position in the log. A handler's has no device.
data Call { label: Text, device: Int?, made_at: Int, ended_at: Int? = none }

// When each request was made and ended, and when each device resumed.
shared port Requests = RequestLog { begin, end, resume, calls, waiting_from }

type RequestLog { list: List<Call> = [], resumed_at: Map<Int, Int> = Map() }

fn RequestLog.begin(edit self, device: Int?, now: Int) -> Int {
  @list.push(Call { label: "{@list.size}", device, made_at: now })
  @list.size - 1
}

fn RequestLog.end(edit self, index: Int, now: Int) { @list[index].ended_at = now }

fn RequestLog.resume(edit self, device: Int, now: Int) { @resumed_at[device] = now }

fn RequestLog.calls(self) -> List<Call> { @list }

// When a request began to count as waiting. That's never, if its device stayed paused.
fn RequestLog.waiting_from(self, call: Call) -> Int? {
  device = call.device else return call.made_at
  max(call.made_at, try @resumed_at.get(device))
}

fn record(device: Int?, transfer: fn(Str) -> List<u8> fails TransferError) {
  index = Requests.begin(device, Timeline.now())
  label = "{index}"
  _ = transfer(label) catch e {
    // One that's canceled between leaving the queue and calling the Bus has had the bus too.
    if e is :unconfirmed and not Timeline.all().any(slot => slot.label == label) {
      Timeline.add(Slot { label, from: Timeline.now(), to: Timeline.now() })
    }
  }

  Requests.end(index, Timeline.now())
}

fn send(link: Link) { record(none, label => link.transfer(label)) }

fn register_drivers(edit supervisor: Supervisor, drivers: [Driver]) -> List<Device> {
  var devices = List<Device>()
  for index, each_driver in drivers {
    driver = copy each_driver
    device = supervisor.register("{index}", urgent: driver.is_urgent, link => {
      for move in driver.moves {
        match move {
          :send => send(link)
          :send_two_at_once => tasks.each_index(2, _ => send(link))
          :sleep(ticks) => _ = tasks.sleep(tick * (ticks + 1))
        }
      }

      if driver.is_broken { fail HandlerFailed { reason: "broken" } }
      Requests.resume(index, Timeline.now())
    })

    devices.push(device)
  }

  devices
}

fn queue(supervisor: Supervisor, devices: [Device], index: Int) {
  record(index, label => supervisor.transfer(devices[index], label))
}

fn queue_burst(supervisor: Supervisor, devices: [Device], burst: Burst) {
  index = burst.device % devices.size
  _ = tasks.sleep(tick * (burst.at + 1))
  limit = burst.time_limit.map(ticks => tick * ticks) else 1m
  tasks.each_index(burst.extra + 1, _ => {
    if burst.is_canceled {
      tasks.cancel_when(() => queue(supervisor, devices, index), () => { _ = tasks.sleep(limit) })
    } else {
      tasks.limit_waits(limit, () => queue(supervisor, devices, index))
    }
  })
}

fn is_same_kind(a: Call, b: Call) -> Bool { (a.device is none) == (b.device is none) }

// Checks what the bus carried while one request was waiting for it.
fn expect_fair_wait(calls: [Call], position: Int, slots: [Slot]) {
  call = calls[position]
  own_slot = slots.first_where(slot => slot.label == call.label)
  expect slots.count(slot => slot.label == call.label) <= 1

  from = Requests.waiting_from(call) else {
    expect own_slot is none
    return
  }

  to = own_slot?.from else call.ended_at else panic("every call has ended")
  expect own_slot is none or from <= to

  var busy_until = from, previous: Call? = none
  for slot in slots.filter(slot => slot.to > from and slot.from < to) {
    // The bus is never idle.
    expect slot.from <= busy_until
    busy_until = slot.to

    other_position = slot.label.to_int() else continue
    other = calls[other_position]
    if is_same_kind(other, call) {
      // A newer one only goes first if it started while this one's device was still paused.
      expect other_position < position or (other.device != call.device and slot.from <= from)
    } else {
      // The other kind never goes twice in a row.
      expect previous is not some(last) or is_same_kind(last, call)
    }

    previous = other
  }

  expect busy_until >= to
}

test "neither kind of transfer waits for two of the other in a row, or for an idle bus" (
  drivers: Drivers,
  bursts: Bursts,
) {
  with Bus = TimedBus {} {
    supervise(supervisor => {
      devices = register_drivers(edit supervisor, drivers)
      _ = simulate(
        only: [],
        () => tasks.all(
          () => supervisor.recover(),
          () => tasks.map(bursts, burst => queue_burst(supervisor, devices, burst)),
        ),
      )
    })
  }

  calls = Requests.calls()
  for position in 0..calls.size { expect_fair_wait(calls, position, Timeline.all()) }
}
