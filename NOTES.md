# Notes

## Open questions
- **Does a handler run if its multiplexer's handler failed?** The spec says that every handler runs
  exactly once, and also that everything behind a failed device stays paused. Such a device keeps
  its place in the run order and in the report, but its handler isn't called, since its bytes could
  reach the wrong device through a multiplexer that isn't set up.
- **What does a second recovery run?** "Handlers from the first one are not run again" is read as:
  the first recovery is abandoned, and is never resumed or retried. The second reset wipes every
  device too, so the second recovery runs each handler once, even one that succeeded in the first.
- **May a device be registered before its multiplexer?** No. It names its multiplexer by the value
  that registering the multiplexer returned, so a cycle or a missing parent can't be written.

## Rules that must always hold
1. A recovery gives every registered device exactly one turn.
2. A multiplexer is set up before any device behind it.
3. Nothing that I queued reaches my device until its handler has succeeded after the latest reset.
4. If a handler fails, that device and everything behind it stay paused, and the others resume.
5. Once a second recovery starts, the first starts no more handlers and resumes no device.
6. My transfers are sent one at a time, in order for each device, and none is dropped or sent twice.
7. The report says which devices really came back, and which didn't.
