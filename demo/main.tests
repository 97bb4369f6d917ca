import system { FakeLog, FakeStdout }

test "the demo shows guards being shared and reclaimed" {
  var stdout = FakeStdout.new()
  code = with Console = edit stdout, Log = FakeLog.new() { main() }
  expect code == 0
  lines = stdout.out.utf8_lossy().lines().map(line => Text(line.trim_chars(".")))
  expect lines.has("  bank 0  ##--AAAA--BBBBBBBB--CCC--")
  expect lines.has("  bank 0  ##--AAAA--........--CCC--")
  expect lines.last_items(2) == ["Safe for Ann: true", "Safe for Bob: false"]
}
