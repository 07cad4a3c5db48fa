// A pinch's ray drifts a little before the fingers open.

import random
import thinair { Vec2, Vec3 }
import vectors { vec2, vec3 }
import ./kit/checks { click, lost }
import ./kit/hands { ray, steps_between }
import ./kit/rig { Rig, post }
import ./kit/room { between, spot_in }

// Returns a feed that's been pinched at its center, and whose ray has then drifted and rested.
fn drifted(drift: Vec2) -> Rig {
  var rig = Rig.with_feed()
  rig.point(0.0, 0.0, List.filled(20, 0.06) + List.filled(20, 0.005))
  rig.glide(vec3(0.0, 0.0, 0.005), Vec3.of(drift, 0.005), 10)
  rig.wait(200ms)
  rig
}

fn Rig.has_clicked(edit self) -> Bool { @drain() == click(post) and @offset() == 0.0 }

test "a drift and an opening that are each a click are a click together" {
  (drift, turn, samples) =
    each((0.03, 0.1, 3), (0.03, 0.1, 5), (0.03, 0.1, 10), (0.03, 0.1, 15), (0.01, 0.16, 10))

  var rig = drifted(vec2(0.0, drift))
  rig.glide(vec3(0.0, drift, 0.005), vec3(0.0, drift + turn, 0.035), samples)
  expect rig.has_clicked()
}

test "a longer drift or a wider turn still scrolls" {
  (drift, turn) = each((0.07, 0.1), (0.03, 0.3))
  var rig = drifted(vec2(0.0, drift))
  rig.glide(vec3(0.0, drift, 0.005), vec3(0.0, drift + turn, 0.035), 10)
  expect rig.drain()[..2] == lost(post, :became_scroll)
}

// A slide takes 51.4 mm on the feed, and each mm of opening excuses 6. Parting takes 0.2 mm a
// sample.

test "no drift short of a slide uses up any of the turn that opening excuses" (seed: u32) {
  var rng = random.new(seed)
  heading = spot_in(vec2(1.0, 1.0), edit rng).normalize() else vec2(0.0, 1.0)
  drift = heading * each(0.051, between(-0.051, 0.051, edit rng))
  shift = heading * each(5.99, between(0.0, 5.99, edit rng))
  var rig = drifted(drift), pose = Vec3.of(drift, 0.005)

  // The fingers open in legs, each at a pace of its own, and may rest between them.
  while pose.z < 0.0301 {
    (samples, pace) = (1 + rng.below(30), 0.000201 * between(1.0, 60.0, edit rng).pow(rng.float()))
    gap = min(pose.z + pace * F64(samples), 0.04)
    to = Vec3.of(drift + shift * (gap - 0.005), gap)
    rig.glide(pose, to, samples)
    rig.wait([0s, 0s, 50ms, 300ms][rng.below(4)])
    pose = to
  }

  expect rig.has_clicked()
}

test "nor does a drift while the gap wobbles, or while the fingers tighten" (seed: u32) {
  var rng = random.new(seed), rig = Rig.with_feed()
  rig.point(0.0, 0.0, [0.06, 0.012])
  (drift, samples) = (between(0.0, 0.05, edit rng), 1 + rng.below(60))
  for spot in steps_between(Vec3.zero(), vec3(0.0, drift, 0.0), samples) {
    rig.show(ray(0.0, spot.y, between(0.005, 0.012, edit rng)))
  }

  rig.show(ray(0.0, drift, 0.005))
  rig.glide(vec3(0.0, drift, 0.005), vec3(0.0, drift + 0.179, 0.035), 1 + rng.below(140))
  expect rig.has_clicked()
}

test "a ray that turns by more than opening excuses slides, after any drift" (seed: u32) {
  var rng = random.new(seed)
  (drift, turn) = (between(0.0, 0.051, edit rng), between(0.181, 0.3, edit rng))
  var rig = drifted(vec2(0.0, drift))
  rig.glide(vec3(0.0, drift, 0.005), vec3(0.0, drift + turn, 0.035), 1 + rng.below(140))
  expect rig.drain()[..2] == lost(post, :became_scroll)
}

test "what loosening excuses after a drift isn't scrolled, or excused a second time" {
  var rig = drifted(vec2(0.0, 0.03))
  rig.glide(vec3(0.0, 0.03, 0.005), vec3(0.0, 0.11, 0.02), 5)
  rig.wait(200ms)
  rig.show(ray(0.0, 0.18, each(0.02, 0.0301)))
  expect rig.is_at(0.07)
}
