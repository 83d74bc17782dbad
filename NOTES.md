# Notes

## Open questions
- **Does a handler run if its multiplexer's handler failed?** The spec says that every handler runs
  exactly once, and also that everything behind a failed device stays paused. Such a device keeps
  its place in the run order and in the report, but its handler isn't called, since its bytes could
  reach the wrong device through a multiplexer that isn't set up.
- **What does a second recovery run?** "Handlers from the first one are not run again" is read as:
  the first recovery is abandoned, and is never resumed or retried. The second reset wipes every
  device too, so the second recovery runs each handler once, even one that succeeded in the first.
- **May a device be registered before its multiplexer?** No. It names its multiplexer by the value
  that registering the multiplexer returned, so a cycle or a missing parent can't be written.
- **Should a handler's transfers go ahead of queued ones?** They don't. They wait behind the backlog
  of the devices that have already resumed, and that counts against any limit that the handler sets.
  So a healthy device can fail with `:withdrawn`, and stay paused until the next recovery. Letting
  them go first would make that rare, but would delay the devices that are already back.
- **May one bad device keep unrelated ones paused?** It can, although a handler that just fails
  doesn't. If a handler leaves the line held, the later ones fail too, and if it hangs or panics,
  they don't run. That repeats in each recovery. The package could put a limit on each handler, and
  reset again without the culprit, but the earlier handlers would then run twice.
- **Should a supervisor be tied to one `Bus`?** It isn't, since a provider has no identity to check.
  A `recover` that's called under another `Bus` resets that one, runs the handlers on the one that
  they were registered under, and reports success. The port could have an operation that names the
  bus, which every provider would then have to add.

## Rules that must always hold
1. A recovery gives every registered device exactly one turn.
2. A multiplexer is set up before any device behind it.
3. Nothing that I queued reaches my device until its handler has succeeded after the latest reset.
4. If a handler fails, that device and everything behind it stay paused, and the others resume.
5. Once a second recovery starts, the first starts no more handlers and resumes no device.
6. My transfers are sent one at a time, in order for each device, and none is dropped or sent twice.
7. The report says which devices really came back, and which didn't.

## Other rules
- Until the first recovery, every device is ready, and no handler has run. To have the handlers do
  the first setup too, call `recover` at the start.
- A device that's registered after a recovery has started is paused until the next one.
- A name can be registered only once, and a device can't be removed.
- A device belongs to the supervisor that registered it. Another bus's is refused even if it has the
  same name.
- The package never starts a recovery by itself, even if a transfer gets `:line_held`. If a handler
  leaves the line held, the later handlers fail too, and the report gives that as their reason.
- A device resumes as soon as its own handler succeeds, while later handlers are still to run.
- A recovery cancels the transfer that has the bus. That one is never sent again, since it may have
  moved an actuator. The transfers that were still queued are kept.
- A transfer has the bus from when it leaves the queue, a moment before the `Bus` is called. So one
  may fail with `:unconfirmed` without having been sent, or go out just after `recover` was called,
  though always before the reset.
- A recovery cancels an earlier one's handler, and waits for it to end before it resets the bus.
- If the reset fails, or the recovery's caller is canceled, the devices that hadn't resumed stay
  paused until the next recovery. A caller that's already canceled changes nothing.
- A canceled caller that keeps retrying doesn't keep other tasks from running.
- A panic in a handler isn't treated as a failure. It ends the unit of work that called `recover`.
