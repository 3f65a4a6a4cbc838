import system { FakeLog, FakeStdout }

test "the upgrade needs 650 MB in place of 1600" {
  var stdout = FakeStdout.new()
  code = with Console = edit stdout, Log = FakeLog.new() { main() }
  expect code == 0
  expect stdout.out.utf8_lossy() == """
    As listed, the upgrade needs 1600 MB free.
    In this order, it needs 650 MB:
      compress logs        900 MB left
      download             500 MB left
      install              200 MB left  (tightest)
      remove old version  1200 MB left
      rebuild index       1150 MB left

    """
}
