import system { FakeLog, FakeStdout }

test "the history is settled by setting Ann aside" {
  var stdout = FakeStdout.new()
  code = with Console = edit stdout, Log = FakeLog.new() { main() }
  expect code == 0
  expect stdout.out.utf8_lossy().trim_end() == """
    Before: at least full (by Ann), at most deny (by Bob, Cat), so no grade is allowed
    Proposed: Ann got full, which is too high: the precedents that stay allow at least deny, at most deny (by Bob, Cat)
    To keep Ann: Bob got deny, which is too low: the precedents that stay allow at least full (by Ann), at most full
    To keep Ann: Cat got deny, which is too low: the precedents that stay allow at least full (by Ann), at most full
    To keep Ann: Dee got half, which is too low: the precedents that stay allow at least full (by Ann), at most full
    Refused: the settlement leaves a contradiction: Dee is at least as strong as Ann, but got a lower grade
    Set aside: Ann
    On record: Ann was overruled by Audit
    After: at least deny, at most deny (by Bob, Cat)
    """
}
