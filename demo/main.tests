import system { FakeLog, FakeStdout }

test "the demo prints a verdict for each window and each joint" {
  var stdout = FakeStdout.new()
  with Console = edit stdout, Log = FakeLog.new() { main() }
  expect stdout.out.utf8_lossy() == """
    good bolt: PASS
      torque    pass
      angle     pass
      gradient  pass
    slipping bolt: FAIL
      torque    pass
      angle     pass
      gradient  fail at sample 4: too low
    spinning bolt: FAIL
      torque    fail at sample 3: too low
      angle     fail at sample 3: threshold torque not reached
      gradient  fail at sample 3: threshold torque not reached
    unlisted bolt: not judged, there's no spec for this joint

    """
}
