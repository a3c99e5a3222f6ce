import system { FakeLog, FakeStdout }

test "Osaka's disk is usable when Tokyo goes silent" {
  var stdout = FakeStdout.new()
  code = with Console = edit stdout, Log = FakeLog.new() { main() }
  expect code == 0
  expect stdout.out.ends_with("Osaka's disk is Tokyo's as of write 95,980, byte for byte.\n")
}
