// Good gestures have to work: on any button, on a panel that faces any way and is being carried,
// with any settings, and at any speed. Hands are given in the panel's coordinates.

import thinair { Target, Vec3 }
import vectors { vec2 }
import ./kit/checks { click }
import ./kit/hands { hand_at }
import ./kit/room { leaning, spot_in }
import ./kit/walk { Walk, walk_open, walk_shut }

// Drops any number of samples that leaves the ones on either side within `max_dropout`, and within
// the grace period.
fn Walk.drop_samples(edit self) {
  for _ in 0..@rng.below(min(@settings.max_dropout, @settings.grace) / 10ms) { @show(none) }
}

test "dropouts anywhere on the way in change nothing about a poke or a pinch" (seed: u32) {
  var walk = Walk(seed)
  (spot, button) = walk.choose_button()
  target = Target { panel: "pad", button: button.id }
  shoulder = Vec3.of(spot, 0.0) + leaning(45.0.to_radians(), edit walk.rng) * 2.0
  shift = spot_in(vec2(1.0, 1.0), edit walk.rng) * walk.settings.max_aim_shift
  is_poke = each(true, false)
  steps = 1 + walk.rng.below(8)
  for step in List.filled_by(steps + 1, i => i) + [0] {
    if step > 0 { walk.drop_samples() }
    done = F64(step) / F64(steps)
    if is_poke {
      walk.show(hand_at(spot.x, spot.y, 0.051 - 0.09 * done))
    } else {
      walk.point(shoulder, spot + shift * done, walk_open + (walk_shut - walk_open) * done)
    }
  }

  expect walk.rig.drain() == click(target)
}
