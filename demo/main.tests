import system { FakeLog, FakeStdout }

test "the demo rolls back once, and then replaces the field" {
  var stdout = FakeStdout.new()
  code = with Console = edit stdout, Log = FakeLog.new() { main() }
  printed = stdout.out.utf8_lossy()
  expect code == 0 and printed.contains("  rolled back, leaving fax\n")
  expect printed.ends_with("  applied, leaving email, by_email\n")
}
