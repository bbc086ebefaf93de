import system { FakeLog, FakeStdout }

test "the screen and the mute both take effect, and accepting invitations doesn't revive the screen" {
  var stdout = FakeStdout.new()
  code = with Console = edit stdout, Log = FakeLog.new() { main() }
  expect code == 0

  printed = stdout.out.utf8_lossy()
  expect printed.contains("Ann rolls back")
  expect printed.contains("Ann changes voice: sends opus, receives nothing")
  expect printed.contains("Bob starts screen: sends nothing, receives vp8")
  expect printed.ends_with("Ann stops screen\n  Bob sends answer 6\n  Bob stops screen\n")
}
