import system { FakeLog, FakeStdout }

test "the rescuer gets the disk flushed, and the canceled reset doesn't run again" {
  var stdout = FakeStdout.new()
  code = with Console = edit stdout, Log = FakeLog.new() { main() }
  output = stdout.out.utf8_lossy()
  expect code == 0
  expect output.count("starts on the rescuer") == 2 and output.contains(" 18 ms  The flush is done")
  expect output.count("refill ring starts") == 1 and output.count("reset link starts") == 1
  expect output.contains(" 41 ms  It's now safe to unload the driver.")
}
