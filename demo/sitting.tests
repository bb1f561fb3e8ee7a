import system { FakeLog, FakeStdout }

test "the third sitting is entered" {
  var stdout = FakeStdout.new()
  code = with Console = edit stdout, Log = FakeLog.new() { main() }
  expect code == 0
  expect stdout.out.utf8_lossy().trim_end() == """
    the sitting goes outside the bounds: 'Fay' contradicts 'Cat'; 'Dee' contradicts 'Ann'
    the sitting contradicts itself: Eve is at least as strong as Dee, but got a lower grade
    at least half (by Bob, Dee), at most full
    """
}
