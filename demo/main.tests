import system { FakeLog, FakeStdout }

test "the demo plans, compares and blends" {
  var stdout = FakeStdout.new()
  code = with Console = edit stdout, Log = FakeLog.new() { main() }
  printed = stdout.out.utf8_lossy()
  expect code == 0
  expect printed.contains("South keeps 3\nThat costs 100, and no plan costs less than 100.")
  expect printed.contains("takes 15.73, within 0.1% of the best.")
  expect printed.contains(" 50% |                 ▁▂▃▄▅▅▄▃▂▁ ")
}
