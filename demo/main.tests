import system { FakeLog, FakeStdout }

test "the west side comes back, and the east side stays paused until it's restored" {
  var stdout = FakeStdout.new()
  code = with Console = edit stdout, Log = FakeLog.new() { main() }
  expect code == 0
  expect stdout.out.utf8_lossy().lines() == [
    "east thermometer: a device is holding the line",
    "west mux is back",
    "west thermometer is back",
    "east mux stays paused: the device didn't answer",
    "east thermometer stays paused: it's behind east mux, which is paused",
    "west thermometer: 21 °C",
    "west thermometer: 21 °C",
    "east thermometer: the transfer was withdrawn before it was sent",
    "restoring east mux, since the device didn't answer",
    "east mux is back",
    "east thermometer is back",
    "east thermometer: 21 °C",
    "west thermometer: 21 °C",
  ]
}

with Bus = PretendBus {}, Traffic = Scheduler.new()

// Runs the daemon, and returns the last two lines that it printed.
fn last_lines() -> List<Text> {
  var stdout = FakeStdout.new()
  with Console = edit stdout { run_greenhouse() }
  stdout.out.utf8_lossy().lines().last_items(2).map(line => copy line)
}

const both_readings: List<Text> = ["east thermometer: 21 °C", "west thermometer: 21 °C"]

test "both thermometers give a reading in the end, even if the first reset fails" {
  Bus.reset.answer_next(:failed)
  expect last_lines() == both_readings
}

test "the daemon tries a reset until it works, and three times at most" {
  failures = each(0..6)
  for _ in 0..failures { Bus.reset.answer_next(:failed) }
  expect (last_lines() == both_readings) == (failures < 3)
  expect Bus.reset.calls.size == min(failures + 1, 3)
}
