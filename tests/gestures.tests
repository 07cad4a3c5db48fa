// Good gestures have to work: on any button, on a panel that faces any way and is being carried,
// with any settings, and at any speed. Hands are given in the panel's coordinates.

import thinair { Hand, Target, Vec3 }
import vectors { vec2, vec3 }
import ./kit/checks { click, is_near }
import ./kit/hands { hand_at }
import ./kit/room { between, leaning, spot_in }
import ./kit/walk { Walk, walk_open, walk_shut }

// Drops any number of samples that leaves the ones on either side within `max_dropout`, and within
// the grace period.
fn Walk.drop_samples(edit self) {
  for _ in 0..@rng.below(min(@settings.max_dropout, @settings.grace) / 10ms) { @show(none) }
}

test "dropouts anywhere on the way in change nothing about a poke or a pinch" (seed: u32) {
  var walk = Walk(seed)
  (spot, button) = walk.choose_button()
  target = Target { panel: "pad", button: button.id }
  shoulder = Vec3.of(spot, 0.0) + leaning(45.0.to_radians(), edit walk.rng) * 2.0
  shift = spot_in(vec2(1.0, 1.0), edit walk.rng) * walk.settings.max_aim_shift
  is_poke = each(true, false)
  steps = 1 + walk.rng.below(8)
  for step in List.filled_by(steps + 1, i => i) + [0] {
    if step > 0 { walk.drop_samples() }
    done = F64(step) / F64(steps)
    if is_poke {
      walk.show(hand_at(spot.x, spot.y, 0.051 - 0.09 * done))
    } else {
      walk.point(shoulder, spot + shift * done, walk_open + (walk_shut - walk_open) * done)
    }
  }

  expect walk.rig.drain() == click(target)
}

test "a pinch from any side activates what it was aimed at before it closed" (seed: u32) {
  var walk = Walk(seed)
  (spot, button) = walk.choose_button()
  target = Target { panel: "pad", button: button.id }
  distance = between(1.0, 4.0, edit walk.rng)
  shoulder = Vec3.of(spot, 0.0) + leaning(65.0.to_radians(), edit walk.rng) * distance
  shifted = spot + spot_in(vec2(1.0, 1.0), edit walk.rng) * (distance * walk.settings.max_aim_shift)

  walk.move_ray(shoulder, (spot, walk_open), (shifted, walk_shut))
  expect walk.rig.drain() == [:pressed(target)]
  expect is_near(walk.rig.view().cursor?.position, walk.board.to_world(Vec3.of(spot, 0.0)))
  expect walk.rig.depth_of("pad", button.id) == button.travel
  if each(false, true) { walk.blink() }
  walk.move_ray(shoulder, (shifted, walk_shut), (spot, walk_open))
  expect walk.rig.drain() == [:activated(target)]
}

test "a pinch lands on its aim, wherever the fingertip was as it began to close" (seed: u32) {
  var walk = Walk(seed)
  (spot, button) = walk.choose_button()
  shoulder = Vec3.of(spot, 0.0) + leaning(45.0.to_radians(), edit walk.rng) * 1.0
  shifted = spot + spot_in(vec2(1.0, 1.0), edit walk.rng) * walk.settings.max_aim_shift
  steps = 1 + walk.rng.below(10)
  for step in 0..=steps {
    // The hand may turn near or far at any sample, and is far as the pinch closes.
    done = F64(step) / F64(steps)
    height = if step == steps { 0.25 } else { between(0.02, 0.25, edit walk.rng) }
    gap = if step == steps { walk_shut } else { walk_open - 0.045 * done }
    index_tip = Vec3.of(spot, height)
    knuckle = shoulder.mix(Vec3.of(spot.mix(shifted, done), 0.0), 0.5)
    thumb_tip = index_tip + vec3(gap, 0.0, 0.0)
    walk.show(Hand { index_tip, thumb_tip, knuckle, shoulder, confidence: 1.0 })
  }

  expect walk.rig.drain() == [:pressed(Target { panel: "pad", button: button.id })]
  expect is_near(walk.rig.view().cursor?.position, walk.board.to_world(Vec3.of(spot, 0.0)))
}

test "opening a pinch scrolls nothing, however far apart its samples are" (seed: u32) {
  var walk = Walk(seed)
  walk.board.scrolling = :both
  walk.board.size = vec2(2.0, 2.0)
  shoulder = leaning(45.0.to_radians(), edit walk.rng) * 2.0
  (from, to) = (vec2(0.0, 0.0), vec2(0.0, 0.5))
  walk.move_ray(shoulder, (from, walk_open), (from, walk_shut))
  walk.move_ray(shoulder, (from, walk_shut), (to, walk_shut))
  expect walk.rig.drain().has(:scroll_started("pad"))

  var gap = walk_shut
  while gap < walk_open {
    gap += between(0.005, 0.02, edit walk.rng)
    for _ in 0..walk.rng.below(walk.settings.grace / 10ms) { walk.show(none) }
    walk.point(shoulder, to + spot_in(vec2(0.2, 0.2), edit walk.rng), gap)
  }

  expect walk.rig.drain() == [:scroll_ended("pad")]
}
