// A finger turns at the bottom of a tap, and comes out another way than it went in. Depths and
// paces here are in mm.

import math { tau }
import random { Rng }
import vectors { vec3 }
import ./kit/checks { click, lost }
import ./kit/hands { finger }
import ./kit/panels { on_list }
import ./kit/rig { Rig }
import ./kit/room { between, jitter }

// Goes straight in from 30 mm in front, rests, and comes out upward at 45 degrees.
fn Rig.hooked_tap(edit self, depth: Int, pace: Int, rest: Duration = 0s) {
  for z in 0..=30 + depth by pace { @show(finger(0.0, -0.01, F64(30 - z) / 1000.0)) }
  @wait(rest)
  for _ in 0..(30 + depth) / pace {
    @nudge(0.0, F64(pace) / 1000.0, F64(pace) / 1000.0)
    @frame()
  }
}

test "a straight tap that comes out at 45 degrees activates its row, from any depth" {
  (depth, pace, rest) = if each(true, false) {
    (each(12, 15, 18), 3, 0s)
  } else {
    (each(9..=18), 1, each(0s, 200ms))
  }

  var rig = Rig.with_list(0.4)
  rig.hooked_tap(depth, pace, rest)
  rig.wait(1s)
  expect rig.drain() == click(on_list("r12")) and rig.offset() == 0.4
}

test "one that comes out over 24 mm away scrolls, and doesn't coast" {
  var rig = Rig.with_list(0.4)
  rig.hooked_tap(21, 3)
  rig.wait(1s)
  expect rig.drain()[..2] == lost(on_list("r12"), :became_scroll) and rig.is_at(0.426)
}

test "such a tap stops a coasting list for good" {
  var rig = Rig.with_list()
  rig.flick()
  rig.wait(200ms)
  _ = rig.drain()
  rig.hooked_tap(15, 3)
  rig.wait(1s)
  expect rig.is_at(0.42, 0.015) and rig.drain() == []
}

// Moves a finger to a height at up to 56 degrees, at any pace, heading up the list or down it.
fn Rig.go_steeply(edit self, height: F64, way: F64, edit rng: Rng) {
  rise = height - 0.5 - (@hands[0]?.index_tip.z else panic("the hand should be in view"))
  (samples, slant) = (1 + rng.below(8), between(0.0, 56.0, edit rng).to_radians().tan())
  for _ in 0..samples {
    @nudge(0.0, way * slant * rise.abs() / F64(samples), rise / F64(samples))
    @frame()
  }
}

test "a finger that's never flatter than 56 degrees doesn't fling, even after a drag" (seed: u32) {
  var rng = random.new(seed), rig = Rig.with_list(0.8)
  way = each(1.0, -1.0)
  rig.land(0.0, -0.03 - 0.1 * way)
  if each(true, false) {
    rig.drag(0.01 * way, 3)
    rig.wait(110ms)
  }

  for _ in 0..1 + rng.below(4) {
    rig.go_steeply(between(-0.025, 0.004, edit rng), way, edit rng)
  }

  rig.go_steeply(0.006, way, edit rng)
  expect not rig.is_coasting() and rig.view().push is none
}

test "a shaky tap that comes out at 45 degrees still activates its row" (seed: u32) {
  var rng = random.new(seed), rig = Rig.with_list(0.4)
  (depth, pace) = (between(0.011, 0.017, edit rng), between(0.0002, 0.003, edit rng))
  var gone = -0.03
  while gone < 0.03 {
    tip = vec3(0.0, max(gone, 0.0) - 0.01, gone.abs() - depth) + jitter(0.0005, edit rng)
    rig.show(finger(tip.x, tip.y, tip.z))
    gone += pace
  }

  expect rig.drain() == click(on_list("r12")) and rig.offset() == 0.4
}

test "a drag scrolls however slow it is, though its depth trembles" (seed: u32) {
  var rng = random.new(seed), rig = Rig.with_list(0.4)
  (samples, period) = (20 + rng.below(300), between(8.0, 30.0, edit rng))
  rig.land(0.0, -0.1)
  for i in 1..=samples {
    tremor = 0.002 * (tau * F64(i) / period).sin() + between(-0.0005, 0.0005, edit rng)
    rig.show(finger(0.0, 0.1 * F64(i) / F64(samples) - 0.1, tremor - 0.01))
  }

  expect rig.is_at(0.5, 0.015)
}

test "a swipe that dips in and out in one curve still coasts" {
  (depth, samples) = (each(0.004, 0.015, 0.04), each(5, 10, 20))
  var rig = Rig.with_list(0.4)
  rig.show(finger(0.0, -0.1, 0.02))
  for i in 0..=samples {
    done = F64(i) / F64(samples)
    rig.show(finger(0.0, 0.15 * done - 0.09, -depth * (done * tau / 2.0).sin()))
  }

  rig.show(finger(0.0, 0.09, 0.02))
  expect rig.is_coasting()
}
