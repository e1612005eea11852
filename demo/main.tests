import system { FakeLog, FakeStdout }

test "the poll finds the true order, and warns about the unbeaten oak" {
  var stdout = FakeStdout.new()
  code = with Console = edit stdout, Log = FakeLog.new() { main() }
  printed = stdout.out.utf8_lossy()
  expect code == 0
  expect printed.contains("ballots suggest oak > ash > birch > cedar > elm")
  expect printed.contains(`no other item was ever ranked above ["oak"]`)
}
