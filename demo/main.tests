import system { FakeLog, FakeStdout }

test "the west side comes back, and the east side stays paused until it's restored" {
  var stdout = FakeStdout.new()
  code = with Console = edit stdout, Log = FakeLog.new() { main() }
  expect code == 0
  expect stdout.out.utf8_lossy().lines() == [
    "east thermometer: a device is holding the line",
    "west mux is back",
    "west thermometer is back",
    "east mux stays paused: the device didn't answer",
    "east thermometer stays paused: it's behind east mux, which is paused",
    "west thermometer: 21 °C",
    "west thermometer: 21 °C",
    "east thermometer: the transfer was withdrawn before it was sent",
    "restoring east mux, since the device didn't answer",
    "east mux is back",
    "east thermometer is back",
    "east thermometer: 21 °C",
    "west thermometer: 21 °C",
  ]
}
