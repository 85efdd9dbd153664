import system { FakeLog, FakeStdout }

test "the sign that node 3 wrote survives its eviction" {
  var stdout = FakeStdout.new()
  code = with Console = edit stdout, Log = FakeLog.new() { main() }
  expect code == 0
  expect stdout.out.utf8_lossy().lines().filter(line => line.starts_with("  node")) == [
    "  node 1 read CLOSED",
    "  node 2 read CLOSED",
    "  node 1 read CLOSED",
    "  node 3 wrote over CLOSED",
    "  node 1 read OPEN",
    "  node 3 evicted its copy",
  ]
}
