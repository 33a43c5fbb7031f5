import system { FakeLog, FakeStdout }

test "the demo prints every site's outlook, a team's chances, and each weekday's visits" {
  var stdout = FakeStdout.new()
  code = with Console = edit stdout, Log = FakeLog.new() { main() }
  expect code == 0

  output = stdout.out.utf8_lossy()
  lines = output.lines()
  expect lines[1] == "Refinery 1     7.14%   -$2021.43"
  expect lines[80] == "Bakery 10      0.00%     $200.00"
  expect lines[82] == "With 5 inspectors, cheating pays at most $863.46 a day."
  expect lines[83] == "It would take 11 to deter everyone."
  expect lines[85..90].map(line => line.split(',').count()) == [5, 5, 5, 5, 5]

  expect lines[91] == "If only Ann may enter a refinery, cheating pays at most $1139.97 a day."
  expect lines[92] == "It would take 6 more to deter everyone."
  expect lines[104] == "Refinery 10   16.04%   0.00%   0.00%   0.00%   0.00%"
  expect lines[114] == "Quarry 10      0.00%   6.13%   6.13%   6.13%   6.13%"
  expect lines[176..].map(line => line.split(',').count()) == [5, 5, 5, 5, 5]
  expect lines[176..].all(line => line.contains("Ann to Refinery") and line.count("Refinery") == 1)
}
