import system { FakeLog, FakeStdout }

test "the record of overrulings survives a restart" {
  var stdout = FakeStdout.new()
  code = with Console = edit stdout, Log = FakeLog.new() { main() }
  expect code == 0
  expect stdout.out.utf8_lossy().trim_end() == """
    Ann was overruled by Bob
    at least deny, at most deny (by Bob)
    there is already a case 'Ann'
    """
}
