// The gap between the fingers wobbles while a pinch drags a list.

import math { tau }
import random { Rng }
import thinair { Panel }
import ./kit/checks { total_scroll }
import ./kit/panels { page }
import ./kit/rig { Rig }
import ./kit/room { between }

// Returns a rig that has closed a pinch low on a list, in `steps` samples, and held it for 200 ms.
fn pinching(gap: F64, steps: Int) -> Rig {
  var rig = Rig([Panel { ..page(), scrolling: :vertical }])
  rig.point(0.0, -0.2, List.filled_by(steps, step => 0.06 + (gap - 0.06) * F64(step) / F64(steps)))
  rig.point(0.0, -0.2, List.filled(20, gap))
  rig
}

fn Rig.scrolled(self) -> F64 { total_scroll(@events[0]).0.y }

// Drags up by 40 cm, a sample for each gap, and returns how far behind the list was at each.
fn Rig.drag_ray(edit self, gaps: [F64]) -> List<F64> {
  var lags = List<F64>()
  for i, gap in gaps {
    dragged = 0.4 * F64(i + 1) / F64(gaps.size)
    @point(0.0, dragged - 0.2, [gap])
    lags.push(dragged - @scrolled())
  }

  lags
}

test "a drag keeps up, and scrolls all the way, while the gap wobbles" {
  (period, first) = each((2, 0), (2, 1), (10, 0), (10, 9))
  var rig = pinching(0.005, each(1, 5, 20))
  lags = rig.drag_ray(List.filled_by(100, i => if i % period == first { 0.004 } else { 0.007 }))
  rig.point(0.0, 0.2, List.filled(20, 0.005) + [0.02, 0.04])
  expect (rig.scrolled() - 0.4).abs() < 1e-9
  expect lags[9..].all(lag => lag <= 0.05)
}

// Returns gaps from `low` to `high` that jitter, swing or switch, at any pace.
fn wobble(low: F64, high: F64, count: Size, edit rng: Rng) -> List<F64> {
  (shape, period, start) = (rng.below(3), between(2.0, 60.0, edit rng), rng.float())
  var gaps = List<F64>()
  for i in 0..count {
    swing = (tau * (start + F64(i) / period)).sin()
    part = [rng.float(), (swing + 1.0) / 2.0, if swing > 0.0 { 1.0 } else { 0.0 }][shape]
    gaps.push(low + (high - low) * part)
  }

  gaps
}

test "any wobble of up to 8 mm scrolls as far as steady fingers, at any speed" (seed: u32) {
  var rng = random.new(seed)
  low = between(0.0, 0.007, edit rng)
  high = low + between(0.0, 0.008, edit rng)
  var rig = pinching(between(low, high, edit rng), 1 + rng.below(40))
  _ = rig.drag_ray(wobble(low, high, 20 + rng.below(400), edit rng))
  rig.point(0.0, 0.2, [low, 0.04])
  expect (rig.scrolled() - 0.4).abs() < 1e-9
}

test "a quick wobble of any size keeps up, wherever the gap is" (seed: u32) {
  var rng = random.new(seed)
  low = between(0.0, 0.029, edit rng)
  high = between(low, 0.0299, edit rng)

  // A pinch that's too wide to close has to begin tight.
  var rig = pinching(if low < 0.015 { low } else { 0.0 }, 1)
  rig.point(0.0, -0.2, List.filled(20, low))
  lags = rig.drag_ray(List.filled_by(100, i => if i % 2 == 0 { high } else { low }))
  expect lags[13..].all(lag => lag <= 0.004 + 1e-9) and lags[99].abs() < 1e-9
}

test "letting go after a wobble doesn't jog the list, even with rests on the way" (seed: u32) {
  var rng = random.new(seed), rig = pinching(0.005, 1)
  _ = rig.drag_ray(wobble(0.004, 0.007, 100, edit rng))
  rig.point(0.0, 0.2, List.filled(20, 0.004))
  before = rig.scrolled()

  // Opening turns the ray by up to the 6 mm for each mm that's excused.
  shift = between(-6.0, 6.0, edit rng)
  var gap = 0.004
  while gap < 0.03 {
    gap += between(0.0021, 0.012, edit rng)
    rig.point(0.0, 0.2 + shift * (gap - 0.004), List.filled([1, 2, 30][rng.below(3)], gap))
  }

  expect rig.scrolled() == before and rig.drain().has(:scroll_ended("page"))
}

test "fingers that stay over 8 mm wider have loosened, and what that excuses isn't scrolled" {
  (wider, moved, scrolled) = each((0.008, 0.04, 0.04), (0.009, 0.04, 0.0), (0.009, 0.06, 0.06))
  var rig = pinching(0.005, 1)
  rig.point(0.0, 0.0, [0.005])
  rig.point(0.0, moved, List.filled(20, 0.005 + wider))
  rig.point(0.0, moved + 0.1, [0.005 + wider])
  expect (rig.scrolled() - 0.3 - scrolled).abs() < 1e-9
}

test "fingers that loosen by over 8 mm as a drag begins excuse its start, even in two steps" {
  var rig = pinching(0.0, 1)
  rig.point(0.0, -0.2, List.filled(20, 0.0075))
  _ = rig.drag_ray(List.filled_by(100, i => if i < 4 { 0.0075 } else { 0.009 }))
  expect (rig.scrolled() - 0.38).abs() < 1e-9
}

test "a gap that changes by no more than the tracker's noise holds nothing back" {
  var rig = pinching(0.005, 1)
  lags = rig.drag_ray(List.filled_by(400, i => if i % 2 == 0 { 0.0069 } else { 0.005 }))
  expect lags[60..].all(lag => lag.abs() < 1e-9)
}
