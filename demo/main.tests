import system { FakeStdout }

test "each alert comes with the upload that earns it, and not at a level that was changed" {
  var stdout = FakeStdout.new()
  _ = with Console = edit stdout { main() }
  expect stdout.out.utf8_lossy().lines() == [
    "ann uploads 450 MB",
    "cy uploads 150 MB",
    "bo uploads 350 MB",
    "  design: 80% used",
    "  sales: quota reached",
    "design buys a larger plan",
    "ann uploads 1 MB at a time",
    "  design: quota reached",
    "That took 99200 uploads. In all, triggers were woken 31 times.",
  ]
}
