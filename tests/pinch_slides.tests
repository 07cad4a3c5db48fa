// When a pinch's ray is dragging, and when it's only being moved by the fingers.

import math { tau }
import random { Rng }
import thinair { Panel, Vec2, Vec3 }
import vectors { vec2, vec3 }
import ./kit/checks { click, is_near, lost, total_scroll }
import ./kit/hands { closed, open, ray, shut, steps_between }
import ./kit/panels { page, right, scrolling_keypad }
import ./kit/rig { Rig, pinching_right, post }
import ./kit/room { between, leaning, spot_in }
import ./kit/walk { Walk, walk_open, walk_shut }

test "a pinch that's dragged to the next key activates neither" {
  var rig = pinching_right()
  rig.aim([(0.05, 0.0, closed), (-0.09, 0.0, closed), (-0.09, 0.0, open)])
  expect rig.drain() == [:canceled(right, :slid_off)]
}

test "a pinch that's dragged along a list scrolls it" {
  var rig = pinching_right()
  rig.aim([(0.05, 0.0, closed), (0.05, -0.15, closed), (0.05, -0.15, open)], each(1, 20))
  (total, others) = total_scroll(rig.drain())
  expect others == [:canceled(right, :became_scroll), :scroll_started("pad"), :scroll_ended("pad")]
  expect (total - vec2(0.0, -0.15)).length() < 1e-9
}

test "a pinch slides once the ray has turned by 1.5 degrees, at any slant to the panel" {
  slant = each(0.0, 45.0, 70.0).to_radians()
  (degrees, is_slide) = each((1.35, false), (1.6, true))
  facing = vec3(0.0, slant.sin(), slant.cos())
  var rig = Rig([Panel { ..scrolling_keypad(), facing, size: vec2(0.4, 1.0) }])
  rig.aim([(0.05, 0.0, open), (0.05, 0.0, closed)])
  expect rig.drain() == [:pressed(right)]
  rig.aim([(0.05, 2.0 * degrees.to_radians().tan(), closed)])
  expect rig.drain().has(:scroll_started("pad")) == is_slide
}

test "a drag starts from the aim, and letting go doesn't jog the list" {
  var rig = Rig([scrolling_keypad()])
  rig.aim([(0.05, 0.0, open), (0.05, -0.1, shut)], 1)
  expect is_near(rig.view().cursor?.position, vec3(0.05, 0.0, 0.0))
  rig.aim([(0.05, -0.1, shut), (0.05, -0.25, shut), (0.05, -0.15, open)], each(5, 20, 100))
  (total, others) = total_scroll(rig.drain())
  expect others.last() == :scroll_ended("pad") and (total.y + 0.15).abs() < 0.005
}

test "a pinch that leaves its panel scrolls from where it was aimed to the edge" {
  var rig = Rig.with_feed()
  rig.point(0.0, 0.0, List.filled(20, 0.06))
  rig.point(0.0, -0.1, List.filled(20, 0.005))
  rig.glide(vec3(0.0, -0.1, 0.005), vec3(0.0, 0.6, 0.005), 350)
  expect rig.drain().last() == :scroll_ended("feed")
  expect rig.is_at(0.5) and not rig.is_coasting()
}

test "opening the fingers by 3 cm excuses a turn of about 5 degrees" {
  (shifted, is_excused) = each((-0.17, true), (-0.19, false))
  var rig = Rig([scrolling_keypad()])
  rig.aim([(0.05, 0.0, open), (0.05, 0.0, shut), (0.05, shifted, shut + 0.03)], 1)
  expect rig.drain().has(:activated(right)) == is_excused
}

test "a ray that turns straight after the pinch closes is a drag" {
  var rig = Rig([scrolling_keypad()])
  rig.aim([(0.05, 0.0, open), (0.05, 0.0, 0.014), (0.05, 0.06, 0.014)], 1)
  expect rig.drain().has(:scroll_started("pad"))
}

test "fingers that begin to open during a brief loss don't jog the list" {
  var rig = Rig([scrolling_keypad()])
  rig.aim([(0.05, 0.0, open), (0.05, 0.0, shut), (0.05, -0.15, shut)])
  expect rig.drain().has(:scroll_started("pad"))
  rig.hide(each(50ms, 110ms, 190ms))
  rig.aim([(0.05, -0.07, 0.025)])
  expect rig.drain() == []
}

test "a drag goes on once fingers that loosened have rested for 100 ms" {
  var rig = Rig([scrolling_keypad()])
  rig.aim([(0.05, 0.0, open), (0.05, 0.0, shut), (0.05, -0.1, shut)])
  for _ in 0..10 { rig.aim([(0.05, -0.1, 0.02)]) }
  _ = rig.drain()
  rig.aim([(0.05, -0.15, 0.02)])
  (total, _) = total_scroll(rig.drain())
  expect (total.y + 0.05).abs() < 1e-9
}

test "opening a pinch scrolls nothing, however far apart its samples are" (seed: u32) {
  var walk = Walk(seed)
  walk.board.scrolling = :both
  walk.board.size = vec2(2.0, 2.0)
  shoulder = leaning(45.0.to_radians(), edit walk.rng) * 2.0
  (from, to) = (vec2(0.0, 0.0), vec2(0.0, 0.5))
  walk.move_ray(shoulder, (from, walk_open), (from, walk_shut))
  walk.move_ray(shoulder, (from, walk_shut), (to, walk_shut))
  expect walk.rig.drain().has(:scroll_started("pad"))

  var gap = walk_shut
  while gap < walk_open {
    gap += between(0.005, 0.02, edit walk.rng)
    for _ in 0..walk.rng.below(walk.settings.grace / 10ms) { walk.show(none) }
    walk.point(shoulder, to + spot_in(vec2(0.2, 0.2), edit walk.rng), gap)
  }

  expect walk.rig.drain() == [:scroll_ended("pad")]
}

// In these, the ray drifts a little before the fingers open.

// Returns a feed that's been pinched at its center, and whose ray has then drifted and rested.
fn drifted(drift: Vec2) -> Rig {
  var rig = Rig.with_feed()
  rig.point(0.0, 0.0, List.filled(20, 0.06) + List.filled(20, 0.005))
  rig.glide(vec3(0.0, 0.0, 0.005), Vec3.of(drift, 0.005), 10)
  rig.wait(200ms)
  rig
}

fn Rig.has_clicked(edit self) -> Bool { @drain() == click(post) and @offset() == 0.0 }

test "a drift and an opening that are each a click are a click together" {
  (drift, turn, samples) =
    each((0.03, 0.1, 3), (0.03, 0.1, 5), (0.03, 0.1, 10), (0.03, 0.1, 15), (0.01, 0.16, 10))

  var rig = drifted(vec2(0.0, drift))
  rig.glide(vec3(0.0, drift, 0.005), vec3(0.0, drift + turn, 0.035), samples)
  expect rig.has_clicked()
}

// Returns a feed that's been pinched at its center, and whose ray has then stepped up by 3 cm.
fn stepped() -> Rig {
  var rig = Rig.with_feed()
  rig.point(0.0, 0.0, List.filled(20, 0.06) + List.filled(20, 0.005))
  rig.point(0.0, 0.03, [0.005])
  rig.wait(200ms)
  rig
}

test "a turn may run ahead of fingers that have only just begun to widen" {
  var rig = stepped()
  rig.point(0.0, 0.07, [0.006, 0.035])
  expect rig.has_clicked()
}

test "a ray that keeps under twice its pace after a wobble is dragging, and a faster one isn't" {
  (y, ending, offset) = each((0.061, click(post), 0.0), (0.059, lost(post, :became_scroll), 0.059))
  var rig = stepped()
  for (at, gap) in [(0.03, 0.009), (0.04, 0.005), (y, 0.01), (y, 0.035)] {
    rig.show(ray(0.0, at, gap))
  }

  expect rig.drain()[..2] == ending and rig.is_at(offset)
}

test "a drift of 7 cm, or a turn of 30 cm as the fingers open, scrolls" {
  (drift, turn) = each((0.07, 0.1), (0.03, 0.3))
  var rig = drifted(vec2(0.0, drift))
  rig.glide(vec3(0.0, drift, 0.005), vec3(0.0, drift + turn, 0.035), 10)
  expect rig.drain()[..2] == lost(post, :became_scroll)
}

// A slide takes 51.4 mm on the feed, and each mm of opening excuses 6. Parting takes 0.2 mm a
// sample.

test "no drift short of a slide uses up any of the turn that opening excuses" (seed: u32) {
  var rng = random.new(seed)
  heading = spot_in(vec2(1.0, 1.0), edit rng).normalize() else vec2(0.0, 1.0)
  drift = heading * each(0.051, between(-0.051, 0.051, edit rng))
  shift = heading * each(5.99, between(0.0, 5.99, edit rng))
  var rig = drifted(drift), pose = Vec3.of(drift, 0.005)

  // The fingers open in legs, each at a pace of its own, and may rest between them.
  while pose.z < 0.0301 {
    (samples, pace) = (1 + rng.below(30), 0.000201 * between(1.0, 60.0, edit rng).pow(rng.float()))
    gap = min(pose.z + pace * F64(samples), 0.04)
    to = Vec3.of(drift + shift * (gap - 0.005), gap)
    rig.glide(pose, to, samples)
    rig.wait([0s, 0s, 50ms, 300ms][rng.below(4)])
    pose = to
  }

  expect rig.has_clicked()
}

test "a drift while the gap wobbles or tightens uses up none of what opening excuses" (seed: u32) {
  var rng = random.new(seed), rig = Rig.with_feed()
  rig.point(0.0, 0.0, [0.06, 0.012])
  (drift, samples) = (between(0.0, 0.05, edit rng), 1 + rng.below(60))
  for spot in steps_between(Vec3.zero(), vec3(0.0, drift, 0.0), samples) {
    rig.show(ray(0.0, spot.y, between(0.005, 0.012, edit rng)))
  }

  rig.show(ray(0.0, drift, 0.005))
  rig.glide(vec3(0.0, drift, 0.005), vec3(0.0, drift + 0.179, 0.035), 1 + rng.below(140))
  expect rig.has_clicked()
}

test "a ray that turns by more than opening excuses slides, after any drift" (seed: u32) {
  var rng = random.new(seed)
  (drift, turn) = (between(0.0, 0.051, edit rng), between(0.181, 0.3, edit rng))
  var rig = drifted(vec2(0.0, drift))
  rig.glide(vec3(0.0, drift, 0.005), vec3(0.0, drift + turn, 0.035), 1 + rng.below(140))
  expect rig.drain()[..2] == lost(post, :became_scroll)
}

test "what loosening excuses after a drift isn't scrolled, or excused a second time" {
  var rig = drifted(vec2(0.0, 0.03))
  rig.glide(vec3(0.0, 0.03, 0.005), vec3(0.0, 0.11, 0.02), 5)
  rig.wait(200ms)
  rig.show(ray(0.0, 0.18, each(0.02, 0.0301)))
  expect rig.is_at(0.07)
}

// In these, the gap between the fingers wobbles while a pinch drags a list.

// Returns a rig that has closed a pinch low on a list, in `steps` samples, and held it for 200 ms.
fn pinching(gap: F64, steps: Int) -> Rig {
  var rig = Rig([Panel { ..page(), scrolling: :vertical }])
  rig.point(0.0, -0.2, List.filled_by(steps, step => 0.06 + (gap - 0.06) * F64(step) / F64(steps)))
  rig.point(0.0, -0.2, List.filled(20, gap))
  rig
}

fn Rig.scrolled(self) -> F64 { total_scroll(@events[0]).0.y }

// Drags up by 40 cm, a sample for each gap, and returns how far behind the list was at each.
fn Rig.drag_ray(edit self, gaps: [F64]) -> List<F64> {
  var lags = List<F64>()
  for i, gap in gaps {
    dragged = 0.4 * F64(i + 1) / F64(gaps.size)
    @point(0.0, dragged - 0.2, [gap])
    lags.push(dragged - @scrolled())
  }

  lags
}

test "a drag keeps up, and scrolls all the way, while the gap wobbles" {
  (period, first) = each((2, 0), (2, 1), (10, 0), (10, 9))
  var rig = pinching(0.005, each(1, 5, 20))
  lags = rig.drag_ray(List.filled_by(100, i => if i % period == first { 0.004 } else { 0.007 }))
  rig.point(0.0, 0.2, List.filled(20, 0.005) + [0.02, 0.04])
  expect (rig.scrolled() - 0.4).abs() < 1e-9
  expect lags[9..].all(lag => lag <= 0.05)
}

// Returns gaps from `low` to `high` that jitter, swing or switch, at any pace.
fn wobble(low: F64, high: F64, count: Size, edit rng: Rng) -> List<F64> {
  (shape, period, start) = (rng.below(3), between(2.0, 60.0, edit rng), rng.float())
  var gaps = List<F64>()
  for i in 0..count {
    swing = (tau * (start + F64(i) / period)).sin()
    part = [rng.float(), (swing + 1.0) / 2.0, if swing > 0.0 { 1.0 } else { 0.0 }][shape]
    gaps.push(low + (high - low) * part)
  }

  gaps
}

test "any wobble of up to 8 mm scrolls as far as steady fingers, at any speed" (seed: u32) {
  var rng = random.new(seed)
  low = between(0.0, 0.007, edit rng)
  high = low + between(0.0, 0.008, edit rng)
  var rig = pinching(between(low, high, edit rng), 1 + rng.below(40))
  _ = rig.drag_ray(wobble(low, high, 20 + rng.below(400), edit rng))
  rig.point(0.0, 0.2, [low, 0.04])
  expect (rig.scrolled() - 0.4).abs() < 1e-9
}

test "a quick wobble of any size keeps up, wherever the gap is" (seed: u32) {
  var rng = random.new(seed)
  low = between(0.0, 0.029, edit rng)
  high = between(low, 0.0299, edit rng)

  // A pinch that's too wide to close has to begin tight.
  var rig = pinching(if low < 0.015 { low } else { 0.0 }, 1)
  rig.point(0.0, -0.2, List.filled(20, low))
  lags = rig.drag_ray(List.filled_by(100, i => if i % 2 == 0 { high } else { low }))
  expect lags[13..].all(lag => lag <= 0.004 + 1e-9) and lags[99].abs() < 1e-9
}

test "letting go after a wobble doesn't jog the list, even with rests on the way" (seed: u32) {
  var rng = random.new(seed), rig = pinching(0.005, 1)
  _ = rig.drag_ray(wobble(0.004, 0.007, 100, edit rng))
  rig.point(0.0, 0.2, List.filled(20, 0.004))
  before = rig.scrolled()

  // Opening turns the ray by up to the 6 mm for each mm that's excused.
  shift = between(-6.0, 6.0, edit rng)
  var gap = 0.004
  while gap < 0.03 {
    gap += between(0.0021, 0.012, edit rng)
    rig.point(0.0, 0.2 + shift * (gap - 0.004), List.filled([1, 2, 30][rng.below(3)], gap))
  }

  expect rig.scrolled() == before and rig.drain().has(:scroll_ended("page"))
}

test "fingers that stay over 8 mm wider have loosened, and what that excuses isn't scrolled" {
  (wider, moved, scrolled) = each((0.008, 0.04, 0.04), (0.009, 0.04, 0.0), (0.009, 0.06, 0.06))
  var rig = pinching(0.005, 1)
  rig.point(0.0, 0.0, [0.005])
  rig.point(0.0, moved, List.filled(20, 0.005 + wider))
  rig.point(0.0, moved + 0.1, [0.005 + wider])
  expect (rig.scrolled() - 0.3 - scrolled).abs() < 1e-9
}

test "fingers that loosen by over 8 mm as a drag begins excuse its start, even in two steps" {
  var rig = pinching(0.0, 1)
  rig.point(0.0, -0.2, List.filled(20, 0.0075))
  _ = rig.drag_ray(List.filled_by(100, i => if i < 4 { 0.0075 } else { 0.009 }))
  expect (rig.scrolled() - 0.38).abs() < 1e-9
}

test "a gap that changes by no more than the tracker's noise holds nothing back" {
  var rig = pinching(0.005, 1)
  lags = rig.drag_ray(List.filled_by(400, i => if i % 2 == 0 { 0.0069 } else { 0.005 }))
  expect lags[60..].all(lag => lag.abs() < 1e-9)
}
