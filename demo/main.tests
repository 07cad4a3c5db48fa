import system { FakeStdout }

test "the demo activates a song and the lamp, and cancels the other two presses" {
  var stdout = FakeStdout.new()
  code = with Console = edit stdout { main() }
  expect code == 0
  printed = stdout.out.utf8_lossy()
  endings = printed.lines().filter(line => line.contains("ACTIVATED") or line.contains("canceled"))
  expect endings.map(line => line.trim()) == [
    "280 ms  ACTIVATED Clair de Lune",
    "510 ms  canceled Clair de Lune (became_scroll)",
    "950 ms  canceled Clair de Lune (tracking_lost)",
    "1460 ms  ACTIVATED Lamp",
  ]
}
