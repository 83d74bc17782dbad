// What each failure says when it's printed.

import reinit { RecoveryError, RestoreError, supervise }

with reinit

test "a name that's registered twice is named in the failure" {
  supervise(supervisor => {
    _ = supervisor.register("valve", _ => {})
    var message = ""
    _ = supervisor.register("valve", _ => {}) catch e { message = "{e}" }
    expect message == "a device called valve is already registered"
  })
}

test "a recovery and a restore each fail in their own words" {
  expect "{RecoveryError.reset_failed}" == "the bus couldn't be reset"
  expect "{RecoveryError.superseded}" == "another recovery has started"
  expect "{RecoveryError.canceled}" == "the recovery was canceled"
  expect "{RestoreError.superseded}" == "a recovery has taken over"
  expect "{RestoreError.canceled}" == "its caller gave up"
}
