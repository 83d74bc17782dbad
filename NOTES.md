# Notes

## Open questions
None.

## Rules that must always hold
1. A recovery gives every registered device exactly one turn.
2. A multiplexer is registered, and set up, before any device behind it.
3. Nothing that I queued reaches my device until its handler has succeeded after the latest reset.
4. If a handler fails, that device and everything behind it stay paused, and the others resume.
5. A second recovery abandons the first, which starts no more handlers and resumes no device. The
   second runs each handler once, afresh, even one that succeeded in the first, unless it's in a
   suspended branch. A recovery abandons every restore in the same way, running or waiting.
6. My transfers are sent one at a time, in order for each device, and none is dropped or sent twice.
7. A report gives each device's state at the moment when it's made.
8. A handler isn't called while its multiplexer is paused.
9. One recovery never resets the bus twice.
10. However long the backlog is, a handler that sends one request at a time waits for at most one
    queued transfer before each.
11. However much a handler sends, the oldest queued transfer that may be sent waits for at most one
    of the handler's.
12. A handler's transfer never cuts off the transfer that has the bus.
13. From suspending a device until restoring it, no handler in its branch starts and no queued
    transfer to the branch is given the bus, whatever recoveries happen.
14. Suspending and restoring never reset the bus, and never pause, set up or cut off a device
    outside the branch.
15. No two handlers ever run at once.
16. A device is said to be ready exactly when its queued transfers may be sent.
17. A paused device becomes ready only by its own handler's success, and is never ready while its
    multiplexer is paused.
18. In every recovery and restore, the urgent devices get their turns as early as they can, in the
    order of registration. Ahead of one go only the earlier urgent devices, their multiplexers and
    its own. The rest follow in the order of registration.
19. If I mark no device as urgent, the turns are in the order of registration.
20. Once a recovery has started, no handler of an earlier recovery or restore is given the bus, and
    none of its requests holds up the reset, even if it's shielded from cancels.
21. A task that falls due during a call on the bus runs after two more calls at most, even if the
    calls block. The package adds no delay between calls.
22. An urgent device brings its multiplexers forward even while it's suspended. The run order is the
    same whichever devices are suspended.

## Other rules
- An unmarked multiplexer isn't urgent, even with an urgent device behind it. It goes just ahead of
  the first such device, and so after any urgent device that was registered before that one.
- A mark doesn't pass to the devices behind an urgent multiplexer.
- An urgent device gets no second turn. If it's restored after its turn in a recovery has passed, it
  waits for the rest of that recovery.
- Until the first recovery, a device is ready as soon as it's registered, without its handler. To
  have the handlers do the first setup too, call `recover` at the start.
- A device that's registered after a recovery has started, or behind a paused multiplexer, is paused
  until a recovery or a restore sets it up.
- A name can be registered only once, and a device can't be removed.
- A device belongs to the supervisor that registered it. Another bus's is refused even if it has the
  same name.
- A supervisor isn't tied to one `Bus`. A `recover` that's called under another `Bus` resets that
  one, runs the handlers on the one that they were registered under, and reports success.
- If a handler leaves the line held, the later handlers fail too, and the report gives that as their
  reason.
- A recovery or a restore puts no limit on a handler. The limit is the driver's to set.
- A device resumes as soon as its own handler succeeds, while later handlers are still to run.
- A recovery cancels the transfer that has the bus. That one is never sent again, since it may have
  moved an actuator. The transfers that were still queued are kept. It also cancels one that a
  suspension had left to finish.
- A transfer has the bus from when it leaves the queue, a moment before the `Bus` is called. So one
  may fail with `:unconfirmed` without having been sent, or go out just after `recover` was called,
  though always before the reset. It may also go out just after `suspend` was called.
- A transfer that's withdrawn while it waits takes no turn, even if it was about to go.
- A handler that has lost the bus to a recovery doesn't get it back, even if that recovery's caller
  gives up before the reset.
- When a suspension cancels a handler, its waiting request is withdrawn, unless that's shielded.
- The result of a handler that a suspension canceled doesn't count, even if the device is restored
  before the handler ends. That restore runs the handler afresh.
- A handler's failure outlasts a suspension, and a later run whose result doesn't count. It's the
  device's reason again once the suspension is lifted and its multiplexer is ready.
- If the reset fails, or the recovery's caller is canceled, the devices that hadn't resumed stay
  paused until a recovery or a restore sets them up. A caller that's already canceled changes
  nothing.
- A caller that's canceled can still suspend a device, and ask its state.
- A restore that's superseded leaves the suspension lifted, so the recovery sets the branch up.
- Suspending a device while its restore is waiting or running doesn't fail the restore, which leaves
  the device alone and reports it as suspended.
- A caller that keeps retrying after it's canceled doesn't keep other tasks from running. Nor does a
  shielded handler that has lost the bus.
- If a call on the bus ends over 5 s after its caller's cancel or deadline, Stet logs that a cleanup
  may not have finished. The caller still gets that call's result, and the bus is freed.
- A panic in a handler isn't treated as a failure. It ends the unit of work that called `recover`
  or `restore`.
