import system { FakeLog, FakeStdout }

test "the derivations that took the step are gone, and another has taken their place" {
  var stdout = FakeStdout.new()
  code = with Console = edit stdout, Log = FakeLog.new() { main() }
  expect code == 0
  expect stdout.out.utf8_lossy() == """
    38 fewer bytes in frames, 128 more free
    noctem > nocte > notte
    noctem > nocte > nokte

    """
}
