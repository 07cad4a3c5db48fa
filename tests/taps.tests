// A finger turns at the bottom of a tap, and comes out another way than it went in. Depths and
// paces here are in mm.

import ./lists { Desk, click, finger, lost }

// Goes straight in from 30 mm in front, rests, and comes out upward at 45 degrees.
fn Desk.hooked_tap(edit self, depth: Int, pace: Int, rest: Duration = 0s) {
  for z in 0..=30 + depth by pace { @show(finger(0.0, -0.01, F64(30 - z) / 1000.0)) }
  @wait(rest)
  for _ in 0..(30 + depth) / pace {
    @nudge(0.0, F64(pace) / 1000.0, F64(pace) / 1000.0)
    @frame()
  }
}

test "a straight tap that comes out at 45 degrees activates its row, from any depth" {
  (depth, pace, rest) = if each(true, false) {
    (each(12, 15, 18), 3, 0s)
  } else {
    (each(9..=18), 1, each(0s, 200ms))
  }

  var desk = Desk(0.4)
  desk.hooked_tap(depth, pace, rest)
  desk.wait(1s)
  expect desk.drain() == click("r12") and desk.offset() == 0.4
}

test "one that comes out over 24 mm away scrolls, and doesn't coast" {
  var desk = Desk(0.4)
  desk.hooked_tap(21, 3)
  desk.wait(1s)
  expect desk.drain()[..2] == lost("r12", :became_scroll) and desk.is_at(0.426)
}

test "such a tap stops a coasting list for good" {
  var desk = Desk()
  desk.flick()
  desk.wait(200ms)
  _ = desk.drain()
  desk.hooked_tap(15, 3)
  desk.wait(1s)
  expect desk.is_at(0.42, 0.015) and desk.drain() == []
}
