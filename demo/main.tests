import system { FakeLog, FakeStdout }

test "the worker with twice the capacity keeps about twice the birds" {
  var stdout = FakeStdout.new()
  code = with Console = edit stdout, Log = FakeLog.new() { main() }
  expect code == 0
  lines = stdout.out.utf8_lossy().lines().map(line => Text(line))
  expect lines.filter(line => line.starts_with("worker 0")) == [
    "worker 0: capacity 2, 41 birds, neighbors [1, 2]",
    "worker 0: capacity 2, 42 birds, neighbors [1, 2]",
    "worker 0: capacity 2, 39 birds, neighbors [1, 2]",
  ]
}
