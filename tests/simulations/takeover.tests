// Generated handlers that shield any of their steps, on a bus that may hang, with recoveries,
// restores and suspensions in any order of tasks. No earlier handler may get in a recovery's way.

import reinit { Bus, Device, Link, Supervisor, TransferError, supervise }
import tasks
import ../helpers/buses { TimedBus }
import ../helpers/timeline { Slots, Timeline, tick }

with reinit, Timeline = Slots.new(), Takeovers = TakeoverLog {}

type Ticks = Int where 0 <= it <= 20
type Pick = Int where 0 <= it < 3

type Shield = unshielded | as_cleanup | uncanceled
type Move = send | send_two_at_once | sleep(Pick)
data Step { move: Move, shield: Shield }
type Driver = List<Step> where it.size <= 3
type Drivers = List<Driver> where 1 <= it.size <= 2

type Call = transfer | recover | suspend | restore
data Action { at: Ticks, call: Call, device: Pick, time_limit: Ticks? }
type Actions = List<Action> where it.size <= 5

// When each recovery started, and when the latest handler ended.
shared port Takeovers = TakeoverLog {
  begin_recovery,
  end_handler,
  recovery_starts,
  handler_ended_at,
}

type TakeoverLog { starts: List<Int> = [], ended_at: Int = 0 }

fn TakeoverLog.begin_recovery(edit self, now: Int) { @starts.push(now) }

fn TakeoverLog.end_handler(edit self, now: Int) { @ended_at = now }

fn TakeoverLog.recovery_starts(self) -> List<Int> { @starts }

fn TakeoverLog.handler_ended_at(self) -> Int { @ended_at }

// Passes each call on, once it has checked it. A handler's request is the number of recoveries that
// had started when that handler did.
type TakeoverCheck {}

TakeoverCheck is Bus {
  fn reset(self) -> Bus.reset {
    // The reset waits for a handler to end, and for nothing else.
    started_at = Takeovers.recovery_starts().last() else panic("only a recovery resets the bus")
    expect Timeline.now() == max(started_at, Takeovers.handler_ended_at())
    Bus.reset()
  }

  fn transfer(self, device: Str, request: [u8]) -> Bus.transfer {
    expect request == "queued" or request == "{Takeovers.recovery_starts().size}"
    Bus.transfer(device, request)
  }
}

fn send(link: Link, recoveries: Int) {
  made_at = Timeline.now()
  is_late = Takeovers.recovery_starts().size > recoveries
  var error: TransferError? = none
  _ = link.transfer("{recoveries}") catch e { error = e }
  match Takeovers.recovery_starts().get(recoveries) {
    // Once a recovery has started, the request takes no more time.
    some(started_at) => expect Timeline.now() == max(made_at, started_at)
    // Until then, only a cancel that reaches it makes it fail.
    none => expect error is none or tasks.is_canceled()
  }

  if is_late { expect error == :withdrawn }
}

fn make_move(link: Link, move: Move, recoveries: Int) {
  match move {
    :send => send(link, recoveries)
    :send_two_at_once => tasks.each_index(2, _ => send(link, recoveries))
    :sleep(ticks) => _ = tasks.sleep(tick * (ticks + 1))
  }
}

fn set_up(link: Link, driver: [Step]) {
  recoveries = Takeovers.recovery_starts().size
  for step in driver {
    match step.shield {
      :unshielded => make_move(link, step.move, recoveries)
      :as_cleanup => as_cleanup(() => make_move(link, step.move, recoveries))
      :uncanceled => tasks.uncanceled(1h, () => make_move(link, step.move, recoveries))
    }
  }

  Takeovers.end_handler(Timeline.now())
}

fn recover(supervisor: Supervisor) -> List<Text> {
  if not tasks.is_canceled() { Takeovers.begin_recovery(Timeline.now()) }
  supervisor.recover().resumed
}

fn perform(supervisor: Supervisor, device: Device, action: Action) {
  _ = tasks.sleep(tick * (action.at + 10))
  tasks.limit_waits(action.time_limit.map(ticks => tick * ticks) else 1m, () => match action.call {
    :transfer => _ = supervisor.transfer(device, "queued") catch _ {}
    :recover => _ = recover(supervisor) catch _ {}
    :suspend => supervisor.suspend(device)
    :restore => {
      supervisor.suspend(device)
      _ = supervisor.restore(device) catch _ {}
    }
  })
}

test "once a recovery has started, no earlier handler gets the bus or holds it" (
  drivers: Drivers,
  actions: Actions,
  hangs_at: Ticks?,
) {
  with Bus = TimedBus { hangs_at: hangs_at.map(ticks => (tick * (ticks + 10)).ms()) } {
    with Bus = TakeoverCheck {} {
      supervise(supervisor => {
        var devices = List<Device>()
        for index, each_driver in drivers {
          driver = copy each_driver
          devices.push(supervisor.register("{index}", link => set_up(link, driver)))
        }

        _ = simulate(
          only: [],
          () => tasks.all(
            () => {
              _ = recover(supervisor) catch :superseded {}
            },
            () => tasks.map(actions, action => {
              perform(supervisor, devices[action.device % devices.size], action)
            }),
            () => {
              // A last recovery frees the bus, and brings back every device that isn't suspended.
              _ = tasks.sleep(1s)
              expect recover(supervisor)
                == devices
                  .filter(device => supervisor.state(device) is not :paused(:suspended))
                  .map(device => device.name)
            },
          ),
        )
      })
    }
  }
}
