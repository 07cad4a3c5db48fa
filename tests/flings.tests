// Content coasts after a pinch lets go.

import random
import thinair { Settings }
import ./kit/hands { ray }
import ./kit/room { between }
import ./lists { Desk }

// Returns a feed that has been pinched and dragged up by 40 cm at 1 m/s, to a y of 0.1.
fn dragged(settings: Settings = Settings {}) -> Desk {
  var desk = Desk.with_feed(settings)
  desk.show(ray(0.0, -0.3, 0.06))
  desk.show(ray(0.0, -0.3, 0.005))
  desk.wait(200ms)
  desk.sweep(-0.3, 0.01, List.filled(40, 0.005))
  desk
}

// Moves the ray up from `y` by `step` for each gap.
fn Desk.sweep(edit self, y: F64, step: F64, gaps: [F64]) {
  for i, gap in gaps { @show(ray(0.0, y + step * F64(i + 1), gap)) }
}

test "a pinch that lets go on the move flings at its pace" {
  var desk = dragged(Settings { max_aim_shift: each(0.09, 0.0) })
  desk.sweep(0.1, 0.01, [0.015, 0.025, 0.035])
  desk.wait(1s)
  expect desk.is_at(0.9)
}

test "opening the fingers after a rest doesn't fling" {
  var desk = dragged()
  desk.wait(200ms)
  desk.sweep(0.1, 0.1 / 3.0, [0.015, 0.025, 0.035])
  desk.wait(1s)
  expect desk.is_at(0.4)
}

test "opening them at any pace neither flings nor brakes" (seed: u32) {
  var rng = random.new(seed), desk = dragged()
  is_resting = each(true, false)
  if is_resting { desk.wait(100ms) }
  (widening, shift) = (between(0.00025, 0.012, edit rng), between(-6.0, 6.0, edit rng))
  var gap = 0.005
  while gap < 0.0301 {
    gap += widening
    desk.show(ray(0.0, 0.1 + shift * (gap - 0.005), gap))
    if desk.drain().has(:scroll_ended("feed")) { break }
  }

  from = desk.offset()
  desk.wait(1s)
  expect desk.is_at(from + if is_resting { 0.0 } else { 0.5 })
}

test "a wobble that came before the release isn't taken for it" {
  (step, end) = each((0.01, 1.1), (0.0, 0.4))
  var desk = dragged()
  desk.sweep(0.1, step, List.filled_by(20, i => if i % 2 == 0 { 0.008 } else { 0.005 }))
  desk.sweep(0.1 + 20.0 * step, 0.0, [0.02, 0.04])
  desk.wait(1s)
  expect desk.is_at(end)
}

test "a pinch has to be sliding, and be seen to let go" {
  (step, is_seen, coasts) = each((0.0053, true, true), (0.0052, true, false), (0.01, false, false))
  var desk = dragged()
  desk.sweep(0.1, step, List.filled(10, 0.005))
  if not is_seen { desk.show(none) }
  desk.sweep(0.1 + 10.0 * step, 0.0, [0.04])
  expect desk.is_coasting() == coasts
}

test "a pinch that slides off the panel flings it" {
  var desk = dragged()
  desk.sweep(0.1, 0.01, List.filled(50, 0.005))
  desk.wait(1s)
  expect desk.is_at(1.3)
}

test "two hands that pinch a coasting feed a microsecond apart both press nothing" {
  var desk = dragged()
  desk.sweep(0.1, 0.01, [0.015, 0.025, 0.035])
  expect desk.is_coasting()
  _ = desk.drain()
  desk.lag = 1us
  for gap in List.filled(30, 0.06) + [0.005, 0.005, 0.06] {
    desk.hands = [ray(0.0, 0.2, gap), ray(0.0, -0.2, gap)]
    desk.frame()
  }

  expect desk.is_at(0.66, 0.015) and not desk.is_coasting()
  expect desk.drain(0) == [] and desk.drain(1) == []
}
