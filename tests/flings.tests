// Content coasts after a pinch lets go.

import random
import thinair { Settings }
import ./kit/hands { ray }
import ./kit/rig { Rig }
import ./kit/room { between }

// Returns a feed that has been pinched and dragged up by 40 cm at 1 m/s, to a y of 0.1.
fn dragged(settings: Settings = Settings {}) -> Rig {
  var rig = Rig.with_feed(settings)
  rig.show(ray(0.0, -0.3, 0.06))
  rig.show(ray(0.0, -0.3, 0.005))
  rig.wait(200ms)
  rig.sweep(-0.3, 0.01, List.filled(40, 0.005))
  rig
}

// Moves the ray up from `y` by `step` for each gap.
fn Rig.sweep(edit self, y: F64, step: F64, gaps: [F64]) {
  for i, gap in gaps { @show(ray(0.0, y + step * F64(i + 1), gap)) }
}

test "a pinch that lets go on the move flings at its pace" {
  var rig = dragged(Settings { max_aim_shift: each(0.09, 0.0) })
  rig.sweep(0.1, 0.01, [0.015, 0.025, 0.035])
  rig.wait(1s)
  expect rig.is_at(0.9)
}

test "opening the fingers after a rest doesn't fling" {
  var rig = dragged()
  rig.wait(200ms)
  rig.sweep(0.1, 0.1 / 3.0, [0.015, 0.025, 0.035])
  rig.wait(1s)
  expect rig.is_at(0.4)
}

test "opening them at any pace neither flings nor brakes" (seed: u32) {
  var rng = random.new(seed), rig = dragged()
  is_resting = each(true, false)
  if is_resting { rig.wait(100ms) }
  (widening, shift) = (between(0.00025, 0.012, edit rng), between(-6.0, 6.0, edit rng))
  var gap = 0.005
  while gap < 0.0301 {
    gap += widening
    rig.show(ray(0.0, 0.1 + shift * (gap - 0.005), gap))
    if rig.drain().has(:scroll_ended("feed")) { break }
  }

  from = rig.offset()
  rig.wait(1s)
  expect rig.is_at(from + if is_resting { 0.0 } else { 0.5 })
}

test "a wobble that came before the release isn't taken for it" {
  (step, end) = each((0.01, 1.1), (0.0, 0.4))
  var rig = dragged()
  rig.sweep(0.1, step, List.filled_by(20, i => if i % 2 == 0 { 0.008 } else { 0.005 }))
  rig.sweep(0.1 + 20.0 * step, 0.0, [0.02, 0.04])
  rig.wait(1s)
  expect rig.is_at(end)
}

test "a pinch has to be sliding, and be seen to let go" {
  (step, is_seen, coasts) = each((0.0053, true, true), (0.0052, true, false), (0.01, false, false))
  var rig = dragged()
  rig.sweep(0.1, step, List.filled(10, 0.005))
  if not is_seen { rig.show(none) }
  rig.sweep(0.1 + 10.0 * step, 0.0, [0.04])
  expect rig.is_coasting() == coasts
}

test "a pinch that slides off the panel flings it" {
  var rig = dragged()
  rig.sweep(0.1, 0.01, List.filled(50, 0.005))
  rig.wait(1s)
  expect rig.is_at(1.3)
}

test "two hands that pinch a coasting feed a microsecond apart both press nothing" {
  var rig = dragged()
  rig.sweep(0.1, 0.01, [0.015, 0.025, 0.035])
  expect rig.is_coasting()
  _ = rig.drain()
  rig.lag = 1us
  for gap in List.filled(30, 0.06) + [0.005, 0.005, 0.06] {
    rig.hands = [ray(0.0, 0.2, gap), ray(0.0, -0.2, gap)]
    rig.frame()
  }

  expect rig.is_at(0.66, 0.015) and not rig.is_coasting()
  expect rig.drain(0) == [] and rig.drain(1) == []
}
