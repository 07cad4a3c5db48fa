import system { FakeStdout }

test "the demo activates two songs and the lamp, cancels two presses, and catches its list" {
  var stdout = FakeStdout.new()
  code = with Console = edit stdout { main() }
  expect code == 0
  printed = stdout.out.utf8_lossy()
  endings = printed.lines().filter(line => line.contains("ACTIVATED") or line.contains("canceled"))
  expect endings.map(line => line.trim()) == [
    "280 ms  ACTIVATED Clair de Lune",
    "510 ms  canceled Clair de Lune (became_scroll)",
    "1050 ms  canceled Clair de Lune (tracking_lost)",
    "1560 ms  ACTIVATED Lamp",
    "2300 ms  ACTIVATED Prelude 8",
  ]

  offsets = printed.lines().filter(line => line.contains("the list is"))
  expect offsets.map(line => line.trim()) == [
    "the list is still, at 60 mm",
    "the list is coasting, at 414 mm",
    "the list is still, at 434 mm",
    "the list is still, at 434 mm",
  ]
}
