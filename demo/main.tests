import system { FakeLog, FakeStdout }

test "the drift is noticed while every jar is within its limits" {
  var stdout = FakeStdout.new()
  code = with Console = edit stdout, Log = FakeLog.new() { main() }
  expect code == 0
  printed = stdout.out.utf8_lossy()
  expect printed.lines()[6..] == [
    "jar 6: missing, accept",
    "jar 7: 502.3 g, accept",
    "jar 8: 504.4 g, warn",
    "  6 rising or falling: jars 2, 3, 4, 5, 7, 8",
    "jar 9: 503.0 g, accept",
    "jar 10: 504.8 g, warn",
    "  2 of 3 beyond 2 sigma: jars 8, 10",
    "  4 of 5 beyond 1 sigma: jars 7, 8, 9, 10",
    "At a mean of 500 g, a zone rule fires after 98.2 jars on average.",
    "At a mean of 502 g, a zone rule fires after 9.7 jars on average.",
  ]
}
