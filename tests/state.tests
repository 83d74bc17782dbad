// Asking whether a device is ready, and why not.

import reinit { Bus, supervise }
import tasks
import ./helpers/rig { configure, register_rig }
import ./helpers/timeline { settle }

with reinit

test "a device is ready until a recovery, and is then in the state that the report gives" {
  supervise(supervisor => {
    rig = register_rig(edit supervisor)
    expect rig.states(supervisor) == [:ready, :ready, :ready, :ready]

    Bus.unplug("inner")
    _ = supervisor.recover()
    expect rig.states(supervisor)
      == [:ready, :paused(:transfer_failed(:no_answer)), :paused(:behind("inner")), :ready]
  })
}

test "a new recovery forgets a failure, even if its reset fails" {
  supervise(supervisor => {
    rig = register_rig(edit supervisor)
    Bus.unplug("valve")
    _ = supervisor.recover()
    Bus.fail_next_reset()
    expect supervisor.recover() fails :reset_failed
    expect rig.states(supervisor) == [
      :paused(:not_set_up),
      :paused(:behind("outer")),
      :paused(:behind("inner")),
      :paused(:not_set_up),
    ]
  })
}

test "a device isn't set up while its handler runs, or if it's registered late" {
  supervise(supervisor => {
    valve = supervisor.register("valve", link => configure(link))
    heater = supervisor.register("heater", _ => { _ = tasks.sleep(1m) })
    _ = tasks.all(
      () => supervisor.recover(),
      () => {
        settle()
        expect supervisor.state(valve) == :ready
        expect supervisor.state(heater) == :paused(:not_set_up)
      },
    )

    expect supervisor.state(heater) == :ready
    late = supervisor.register("late", link => configure(link))
    expect supervisor.state(late) == :paused(:not_set_up)
  })
}
