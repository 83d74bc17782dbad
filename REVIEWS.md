# Reviews

## 2027-01-07, at e56f34e
**No bug found.**

### What I tried
- README.md's examples in a separate project, and its claim against calling the `Bus` directly,
  which is also enforced in handlers.
- 17 ways of writing a call of `register`, before and after `urgent` was added. All still build,
  except passing a multiplexer by position in a variable that's itself called `urgent`, which the
  compiler refuses clearly.
- A built daemon for 60 s, with 8 tasks that transfer, recover, suspend and restore on random trees,
  under deadlines, bus faults, shielded handlers and panics. In 528,000 transfers and 34,000 resets,
  none reached an unconfigured device or went twice or out of order, no two handlers or bus calls
  overlapped, and nothing got stuck.
- The order of recoveries and restores against a model of my own, on 30,000 random trees of up to
  2,000 devices, and on a chain of 20,000 multiplexers.
- Empty and look-alike names, handlers that send several requests at once, and calls from a cleanup.
- Backlogs for a suspended device. 10,000 transfers drain in 30 ms, and 100,000 in some 6 s.

### Gaps, for the owner to decide
README.md or NOTES.md allows each of these, and I saw each one. The times are on a bus that takes
50 ms to reset and 10 ms for each transfer, with a recovery that starts at 0 ms.

1. **A suspended urgent device delays a working one.** This is the open question in NOTES.md.
   Register an unmarked mux that warms up for 2 s, an urgent fan behind it, and an urgent valve.
   Suspend the fan. A request that's queued for the valve at 20 ms gets its reply at 2,080 ms,
   though the fan is never set up. If the fan is suspended but unmarked, the reply comes at 70 ms.
2. **One faulty urgent device keeps the whole bus paused.** Register a sensor and then an urgent
   valve. If the valve's handler hangs, or leaves the line held, the sensor stays paused in every
   recovery until the valve is suspended. The owner accepted this for the "later" devices, but a
   mark now makes nearly every other device a later one.
3. **A canceled handler can still write to a suspended device.** A fan's handler sleeps, and then
   sends a request inside `as_cleanup`. Suspend the fan at 80 ms, during the sleep, and that request
   has the bus from 80 to 90 ms. So `suspend` returning doesn't mean that the device is safe to work
   on, and no call waits until it is.
4. **An urgent device that just misses its turn comes back last.** With twelve thermometers that
   each warm up for 200 ms, and an urgent valve that's suspended, restore the valve at 55 ms. It's
   back at 2,580 ms. The ticket does say that a restore waits for any recovery.
5. **A recovery under another `Bus` reports success without resetting the right one.** The other bus
   got the reset, the device's own bus got just its setup, and it was listed as resumed. The owner
   has accepted this.
6. **A report can be out of date when it's returned.** In 1 of the daemon's 26,000 finished
   recoveries, a device that was listed as resumed had already been paused again by another task.
   Its transfers are still held, so this only misleads a caller that trusts the list over `state`.

### What's called proved
I planted these slips one at a time in a copy. Each passed `stet prove`, and failed the tests.
- A turn calls a failed handler a second time, calls one that isn't due, or skips one that is.
- `supervise` adds a stray device to the scheduler, so that handlers and records don't line up.
- A request stops waiting for the bus after 1 s, or the helper that wakes tasks does nothing.
- A turn sleeps between checking that its device isn't suspended and starting the handler.
- The end of one restore makes the scheduler forget another job's running handler.

## 2027-01-07, at fd2235c
**No bug found.** This review looked at where the package meets Stet's runtime, and at using it
from another project. The gaps above still stand, since the code hasn't changed.

### What I tried
- Built daemons on a bus that answers at once, and on one whose calls block, with a handler that
  polls without a pause. Queued transfers, suspensions, deadlines and recoveries all got through.
- Stopping a caller partway: 3,000 stops by a CPU limit, and stops by a memory limit, by a panic in
  the `Bus`, and by a panic beside a handler's request that had the bus. The next recovery and
  transfer always worked.
- 5 million rounds of transfer, recover, suspend and restore, in a steady 1.5 MB. 12,000 suspensions
  of a running restore in one unit of work. 10,000 recoveries at once, and as many restores, in
  0.3 s each.
- SIGTERM during a recovery, calls under `tasks.within`, and shielded calls on a hung bus.
- The fake bus in a driver's own tests, two buses in two tasks, and a release of the demo from a
  separate project.
- Ten misuses, such as sharing a supervisor between cores, forging a `Link`, calling `Traffic`, and
  registering while other tasks run. The compiler refuses each.

I didn't try a real serial line, since this copy of Stet leaves out std/serial.

### More gaps, for the owner to decide
README.md or NOTES.md allows each of these, and I saw each one. Times are as above.

7. **A shutdown during a recovery can leave a valve open.** Register a sensor that warms up for 2 s,
   and then a valve. SIGTERM cancels the recovery at 500 ms, and the daemon's `as_cleanup` sends the
   request to shut the valve. The valve is still paused, so that waits for 5 s and is withdrawn. If
   the cleanup restores the valve first, it's shut at 522 ms. README.md doesn't mention shutdown.
8. **Suspending doesn't get rid of a handler that retries until its device answers.** The handler
   catches each failed transfer, sleeps for 10 ms and tries again, and its device is unplugged.
   After `suspend`, or a second `recover`, the loop spins at nearly a whole core, and the recovery
   never returns. The later devices stay paused, and I had to kill the daemon. README.md offers
   suspending as the cure for a handler that hangs, but doesn't say that a handler has to stop once
   it's canceled. The compiler does warn about this loop's sleep.
9. **A shielded handler keeps a hung bus from being reset.** The bus hangs on a request that a
   handler sent inside `as_cleanup`, and `recover` is called at 1 s. The reset waits until 6 s. With
   `tasks.uncanceled(1h, …)` it waits for the hour, if the `Bus` has no shorter timeout of its own.
   A queued transfer that's shielded in either way is cut off at once.
10. **A recovery with a short deadline can undo one that would have finished.** Two handlers take
    200 ms each, on a bus that takes no time. At 300 ms another task calls `recover` with a limit of
    100 ms. The first fails as superseded and the second as canceled, and both devices are still
    paused a day later. The demo ignores `:superseded`, so a daemon that copies it relies on the
    last caller to try again.
11. **A `Bus` whose calls block takes away much of what a mark gains.** Say that each call holds the
    core, as an ioctl would, and that a sensor's handler sends 50 requests. A task that's due to
    shut an urgent valve at 20 ms doesn't run until 160 ms, and gets its reply at 180 ms. On a bus
    that waits, that's 70 ms. A task that's due to suspend the sensor at 95 ms runs at 180 ms. The
    lag is about a dozen transfers, so it's over 1.2 s if each takes 100 ms. README.md doesn't say
    that a `Bus` should wait rather than block.
12. **A sound driver's test can fail under a plain `simulate`.** With `with reinit`, race one
    transfer against a recovery, and expect the setup to be the first thing that the device gets
    after the reset. That fails under `--thorough`, since the simulator delivers the request after
    its call has returned, which the `Bus` contract forbids. The package's own tests pass
    `except: [:late_request]`, but README.md doesn't tell a driver's author to. Likewise,
    `sim.with_crashes` around a caller can leave the bus taken for good, which no real stop did.
