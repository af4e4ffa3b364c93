import system { FakeLog, FakeStdout }

test "the demo prints its derivations, and leaves nothing in the region" {
  var stdout = FakeStdout.new()
  code = with Console = edit stdout, Log = FakeLog.new() { main() }
  expect code == 0
  expect stdout.out.utf8_lossy() == """
    lupum
      > lupu     final m is lost
      > lopo     u lowers to o
      > lobo     p is voiced between vowels
    noctem
      > nocte    final m is lost
      > noite    c becomes a glide before t
      > noche    the glide palatalizes t
    filium
      > filiu    final m is lost
      > filio    u lowers to o
      > fijo     li becomes j
      > hijo     initial f weakens to h
    no chain of changes leads from canem to perro
    0 branches and 0 bytes are still in use

    """
}
