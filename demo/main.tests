import system { FakeLog, FakeStdout }

test "the demo prints every site's outlook, and five visits for each weekday" {
  var stdout = FakeStdout.new()
  code = with Console = edit stdout, Log = FakeLog.new() { main() }
  expect code == 0

  output = stdout.out.utf8_lossy()
  lines = output.lines()
  expect lines[1] == "Refinery 1     7.14%   -$2021.43"
  expect lines[80] == "Bakery 10      0.00%     $200.00"
  expect lines[82] == "With 5 inspectors, cheating pays at most $863.46 a day."
  expect lines[83] == "It would take 11 to deter everyone."
  expect lines[85..].map(line => line.split(',').count()) == [5, 5, 5, 5, 5]
}
