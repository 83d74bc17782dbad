# Notes

## Open questions
None.

## Rules that must always hold
1. A recovery resets the bus at most once, and gives every registered device exactly one turn.
2. In every recovery and restore, the urgent devices get their turns as early as they can, in the
   order of registration. Ahead of one go only the earlier urgent devices, their multiplexers and
   its own. The rest follow in the order of registration. Suspensions don't change this order.
3. A multiplexer is registered, and set up, before any device behind it. While it's paused, none of
   those is ready, and none of their handlers is called.
4. Nothing that I queued reaches my device until its handler has succeeded after the latest reset. A
   paused device becomes ready only by its own handler's success.
5. If a handler fails, that device and everything behind it stay paused, and the others resume.
6. A recovery abandons every earlier recovery and restore, running or waiting. Those start no more
   handlers and resume no device. Their handlers aren't given the bus, and none of their requests
   holds up the reset, even if it's shielded from cancels. The new recovery runs each handler once,
   afresh, even one that had just succeeded, unless it's in a suspended branch.
7. No two handlers ever run at once.
8. My transfers are sent one at a time, in order for each device, and none is dropped or sent twice.
9. However long the backlog is, a handler that sends one request at a time waits for at most one
   queued transfer before each, and never cuts off the one that has the bus. However much a handler
   sends, the oldest queued transfer that may be sent waits for at most one of the handler's.
10. From suspending a device until restoring it, no handler in its branch starts and no queued
    transfer to the branch is given the bus, whatever recoveries happen.
11. Suspending and restoring never reset the bus, and never pause, set up or cut off a device
    outside the branch.
12. A device is said to be ready exactly when its queued transfers may be sent. A report gives each
    device's state at the moment when it's made.
13. A task that falls due during a call on the bus runs after two more calls at most, even if the
    calls block. The package adds no delay between calls.

## Other rules
**Devices**
- A device that's registered after a recovery has started, or behind a paused multiplexer, is paused
  until a recovery or a restore sets it up.
- A device resumes as soon as its own handler succeeds, while later handlers are still to run.
- A handler's failure outlasts a suspension, and a later run whose result doesn't count. It's the
  device's reason again once the suspension is lifted and its multiplexer is ready.
- If a handler leaves the line held, the report gives that as the later devices' reason.
- A panic in a handler isn't treated as a failure. It ends the unit of work that called `recover`
  or `restore`.

**The bus**
- When the two kinds of transfer alternate, a reset counts as a handler's. A paused device's
  transfer doesn't count, and nor does one that's withdrawn, even if it was about to go.
- A recovery cuts off the transfer that has the bus, even one that a suspension had left to finish.
  That one is never sent again, since it may have moved an actuator. Those still queued are kept.
- A transfer has the bus from when it leaves the queue, a moment before the `Bus` is called. So one
  may fail with `:unconfirmed` without having been sent, or go out just after `suspend` or `recover`
  was called, though always before the reset.
- A handler that has lost the bus to a recovery doesn't get it back, even if that recovery's caller
  gives up before the reset.

**Suspending and restoring**
- When a suspension cancels a handler, its waiting request is withdrawn, unless that's shielded. If
  the device is restored before the handler ends, that restore runs the handler afresh.
- Suspending a device while its restore is waiting or running doesn't fail the restore, which leaves
  the device alone and reports it as suspended.

**Canceled callers**
- A caller that's already canceled changes nothing by a transfer, a recovery or a restore. It can
  still suspend a device, and ask its state.
- If it keeps retrying, it doesn't keep other tasks from running. Nor does a shielded handler that
  has lost the bus.
- If a call on the bus ends over 5 s after its caller's cancel or deadline, Stet logs that a cleanup
  may not have finished. The caller still gets that call's result, and the bus is freed.
