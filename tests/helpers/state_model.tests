// A plain model of the devices' states. It's told what the callers and handlers do, and never looks
// at the package's records. Devices are named by their indexes, and times are in milliseconds.

import reinit { DeviceState, PauseReason }

pub shared port Model = Devices {
  add,
  suspend,
  lift,
  begin_recovery,
  begin_handler,
  end_handler,
  abandoned_at,
  branch,
  states,
  states_at,
}

pub type Devices { list: List<Known>, running: Run?, history: List<Change> }

data Known { mux: Int?, is_ready: Bool, is_suspended: Bool, failure: PauseReason? }
data Run { device: Int, abandoned_at: Int? }
data Change { at: Int, states: List<DeviceState> }

pub fn Devices.new() -> Devices { Devices { list: [], running: none, history: [] } }

pub fn Devices.add(edit self, mux: Int?) {
  @list.push(Known { mux, is_ready: true, is_suspended: false, failure: none })
  @history = [Change { at: 0, states: @states() }]
}

fn Devices.is_in_branch(self, device: Int, root: Int) -> Bool {
  device == root or (@list[device].mux is some(mux) and @is_in_branch(mux, root))
}

pub fn Devices.branch(self, root: Int) -> List<Int> {
  List.filled_by(@list.size, device => device).filter(device => @is_in_branch(device, root))
}

fn Devices.pause(edit self, device: Int, now: Int) {
  @list[device].is_ready = false
  if edit @running is some(run) and run.device == device {
    run.abandoned_at = run.abandoned_at else now
  }
}

fn Devices.note_change(edit self, now: Int) { @history.push(Change { at: now, states: @states() }) }

pub fn Devices.suspend(edit self, root: Int, now: Int) {
  @list[root].is_suspended = true
  for device in @branch(root) { @pause(device, now) }
  @note_change(now)
}

pub fn Devices.lift(edit self, device: Int, now: Int) {
  @list[device].is_suspended = false
  @note_change(now)
}

pub fn Devices.begin_recovery(edit self, now: Int) {
  for device in 0..@list.size {
    @pause(device, now)
    @list[device].failure = none
  }

  @note_change(now)
}

pub fn Devices.begin_handler(edit self, device: Int) {
  if @running is not none { panic("two handlers are running") }
  if @list[device].is_ready { panic("a ready device's handler has started") }
  if @list[device].mux is some(mux) and not @list[mux].is_ready {
    panic("a handler has started behind a paused multiplexer")
  }

  for root, known in @list {
    if known.is_suspended and @is_in_branch(device, root) {
      panic("a handler has started in a suspended branch")
    }
  }

  @running = Run { device, abandoned_at: none }
}

// When a suspension or a recovery first abandoned the handler that's running, if one has.
pub fn Devices.abandoned_at(self) -> Int? { (try @running).abandoned_at }

pub fn Devices.end_handler(edit self, take failure: PauseReason?, is_canceled: Bool, now: Int) {
  run = @running.take() else panic("no handler is running")
  if is_canceled or run.abandoned_at is not none { return }
  @list[run.device].is_ready = failure is none
  @list[run.device].failure = failure
  @note_change(now)
}

pub fn Devices.states(self) -> List<DeviceState> { @list.map(known => @state(known)) }

fn Devices.state(self, known: Known) -> DeviceState {
  if known.is_ready { return :ready }
  if known.is_suspended { return :paused(:suspended) }
  if known.mux is some(mux) and not @list[mux].is_ready { return :paused(:behind("{mux}")) }
  :paused(known.failure else :not_set_up)
}

// Every set of states that the devices were in during one millisecond.
pub fn Devices.states_at(self, time: Int) -> List<List<DeviceState>> {
  first = @history.find_last_where(change => change.at < time) else 0
  @history[first..].filter(change => change.at <= time).map(change => change.states)
}
