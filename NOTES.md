# Notes

## Open questions
None.

## Rules that must always hold
1. A recovery gives every registered device exactly one turn.
2. A multiplexer is registered, and set up, before any device behind it.
3. Nothing that I queued reaches my device until its handler has succeeded after the latest reset.
4. If a handler fails, that device and everything behind it stay paused, and the others resume.
5. A second recovery abandons the first, which starts no more handlers and resumes no device. The
   second runs each handler once, afresh, even one that succeeded in the first.
6. My transfers are sent one at a time, in order for each device, and none is dropped or sent twice.
7. The report says which devices really came back, and which didn't.
8. A handler isn't called while its multiplexer is paused.
9. One recovery never resets the bus twice.
10. However long the backlog is, a handler that sends one request at a time waits for at most one
    queued transfer before each.
11. However much a handler sends, the oldest queued transfer that may be sent waits for at most one
    of the handler's.
12. A handler's transfer never cuts off the transfer that has the bus.

## Other rules
- Until the first recovery, every device is ready, and no handler has run. To have the handlers do
  the first setup too, call `recover` at the start.
- A device that's registered after a recovery has started is paused until the next one.
- A name can be registered only once, and a device can't be removed.
- A device belongs to the supervisor that registered it. Another bus's is refused even if it has the
  same name.
- A supervisor isn't tied to one `Bus`. A `recover` that's called under another `Bus` resets that
  one, runs the handlers on the one that they were registered under, and reports success.
- The package never starts a recovery by itself, even if a transfer gets `:line_held`. If a handler
  leaves the line held, the later handlers fail too, and the report gives that as their reason.
- A recovery puts no limit of its own on a handler. The limit is the driver's to set.
- A device resumes as soon as its own handler succeeds, while later handlers are still to run.
- A recovery cancels the transfer that has the bus. That one is never sent again, since it may have
  moved an actuator. The transfers that were still queued are kept.
- A transfer has the bus from when it leaves the queue, a moment before the `Bus` is called. So one
  may fail with `:unconfirmed` without having been sent, or go out just after `recover` was called,
  though always before the reset.
- A transfer that's withdrawn while it waits takes no turn, even if it was about to go.
- A recovery cancels an earlier one's handler, and waits for it to end before it resets the bus.
  A request of that handler's that's still waiting is withdrawn, unless it's shielded from cancels.
- If the reset fails, or the recovery's caller is canceled, the devices that hadn't resumed stay
  paused until the next recovery. A caller that's already canceled changes nothing.
- A canceled caller that keeps retrying doesn't keep other tasks from running.
- A panic in a handler isn't treated as a failure. It ends the unit of work that called `recover`.
