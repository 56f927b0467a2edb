import system { FakeLog, FakeStdout }

test "the keys come back 3 dB apart, and the held fader stays with the guitar" {
  var stdout = FakeStdout.new()
  code = with Console = edit stdout, Log = FakeLog.new() { main() }
  expect code == 0

  printed = stdout.out.utf8_lossy()
  expect printed.contains("again.\n  engine  Keys L = -10.0 dB\n  engine  Keys R = -7.0 dB\n")
  expect printed.contains(
    "ignored.\nThe held fader is still the guitar.\n  engine  Guitar = -4.0 dB\n"
  )
}
