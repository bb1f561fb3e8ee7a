import system { FakeLog, FakeStdout }

test "the fund ends up consistent" {
  var stdout = FakeStdout.new()
  code = with Console = edit stdout, Log = FakeLog.new() { main() }
  expect code == 0
  expect stdout.out.utf8_lossy().trim_end() == """
    Audit
      Fay is at least as strong as Ben, but got a lower grade.
      Ada is redundant.
      Eve is redundant.
    Gus: at least loan (by Ben), at most half grant (by Dee)
      not bound by Cal, which got half grant: incomparable on housing (owing rent vs unsafe)
      stronger than Ben, so at least loan: stronger on income (1500 vs 1800), stronger on needs ([children] vs [])
      weaker than Dee, so at most half grant: weaker on income (1500 vs 1200), weaker on housing (owing rent vs homeless)
      Refused 'full grant': the decision contradicts 'Dee', which it doesn't overrule.
      Decided 'half grant'.
    Hal: at least loan (by Ben), at most nothing (by Fay), so no grade is allowed
      Refused 'loan': the decision contradicts 'Fay', which it doesn't overrule.
      Decided 'loan'.
    Audit
      The precedents are consistent.
      Eve is redundant.
      Fay was overruled by Hal.
    """
}
