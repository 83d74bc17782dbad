# Reviews

## 2027-01-07, at e56f34e
**No bug found.**

### What I tried
- README.md's examples in a separate project, and its claim against calling the `Bus` directly,
  which is also enforced in handlers.
- 17 ways of writing a call of `register`, before and after `urgent` was added. All still build,
  except passing a multiplexer by position in a variable that's itself called `urgent`, which the
  compiler refuses clearly.
- A built daemon for 60 s, with 8 tasks that transfer, recover, suspend and restore on random trees,
  under deadlines, bus faults, shielded handlers and panics. In 528,000 transfers and 34,000 resets,
  none reached an unconfigured device or went twice or out of order, no two handlers or bus calls
  overlapped, and nothing got stuck.
- The order of recoveries and restores against a model of my own, on 30,000 random trees of up to
  2,000 devices, and on a chain of 20,000 multiplexers.
- Empty and look-alike names, handlers that send several requests at once, and calls from a cleanup.
- Backlogs for a suspended device. 10,000 transfers drain in 30 ms, and 100,000 in some 6 s.

### Gaps, for the owner to decide
README.md or NOTES.md allows each of these, and I saw each one. The times are on a bus that takes
50 ms to reset and 10 ms for each transfer, with a recovery that starts at 0 ms.

1. **A suspended urgent device delays a working one.** This is the open question in NOTES.md.
   Register an unmarked mux that warms up for 2 s, an urgent fan behind it, and an urgent valve.
   Suspend the fan. A request that's queued for the valve at 20 ms gets its reply at 2,080 ms,
   though the fan is never set up. If the fan is suspended but unmarked, the reply comes at 70 ms.
2. **One faulty urgent device keeps the whole bus paused.** Register a sensor and then an urgent
   valve. If the valve's handler hangs, or leaves the line held, the sensor stays paused in every
   recovery until the valve is suspended. The owner accepted this for the "later" devices, but a
   mark now makes nearly every other device a later one.
3. **A canceled handler can still write to a suspended device.** A fan's handler sleeps, and then
   sends a request inside `as_cleanup`. Suspend the fan at 80 ms, during the sleep, and that request
   has the bus from 80 to 90 ms. So `suspend` returning doesn't mean that the device is safe to work
   on, and no call waits until it is.
4. **An urgent device that just misses its turn comes back last.** With twelve thermometers that
   each warm up for 200 ms, and an urgent valve that's suspended, restore the valve at 55 ms. It's
   back at 2,580 ms. The ticket does say that a restore waits for any recovery.
5. **A recovery under another `Bus` reports success without resetting the right one.** The other bus
   got the reset, the device's own bus got just its setup, and it was listed as resumed. The owner
   has accepted this.
6. **A report can be out of date when it's returned.** In 1 of the daemon's 26,000 finished
   recoveries, a device that was listed as resumed had already been paused again by another task.
   Its transfers are still held, so this only misleads a caller that trusts the list over `state`.

### What's called proved
I planted these slips one at a time in a copy. Each passed `stet prove`, and failed the tests.
- A turn calls a failed handler a second time, calls one that isn't due, or skips one that is.
- `supervise` adds a stray device to the scheduler, so that handlers and records don't line up.
- A request stops waiting for the bus after 1 s, or the helper that wakes tasks does nothing.
- A turn sleeps between checking that its device isn't suspended and starting the handler.
- The end of one restore makes the scheduler forget another job's running handler.
