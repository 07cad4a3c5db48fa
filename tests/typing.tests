// One pinch follows another on a row of keys.

import random
import thinair { Button, Panel, Target }
import vectors { vec2, vec3 }
import ./kit/checks { click, is_near }
import ./kit/hands { ray }
import ./kit/panels { page }
import ./kit/rig { Rig }
import ./kit/room { between }

// Keys that are 8 cm square, with the first at the center of the page.
fn keys(ids: [Str]) -> Panel {
  buttons = List.filled_by(ids.size, i => {
    Button { id: ids[i], center: vec2(0.08 * F64(i), 0.0), size: vec2(0.08, 0.08) }
  })

  Panel { ..page("keys"), buttons }
}

fn on_keys(button: Str) -> Target { Target { panel: "keys", button } }

test "a quick second pinch activates its own key, with samples 33 ms apart" {
  var rig = Rig([keys(["a", "b"])])
  first = List.filled(10, (0.0, 0.06)) + [(0.0, 0.045), (0.0, 0.01), (0.0, 0.01), (0.04, 0.022)]
  second = [(0.08, 0.035), (0.08, 0.022), (0.08, 0.01), (0.08, 0.01), (0.08, 0.04)]
  for (x, gap) in first + second {
    rig.hands[0] = ray(x, 0.0, gap)
    rig.frame(33ms)
  }

  expect rig.drain() == click(on_keys("a")) + click(on_keys("b"))
}

test "so it does when the fingers never stop between the two" {
  (samples, between_them) = (each(3..=10), each(0.035, 0.045))
  var rig = Rig([keys(["a", "b"])])
  rig.point(0.0, 0.0, List.filled(20, 0.06))
  rig.glide(vec3(0.0, 0.0, 0.06), vec3(0.0, 0.0, 0.005), samples)
  rig.glide(vec3(0.0, 0.0, 0.005), vec3(0.08, 0.0, between_them), samples)
  rig.glide(vec3(0.08, 0.0, between_them), vec3(0.08, 0.0, 0.005), samples)
  rig.glide(vec3(0.08, 0.0, 0.005), vec3(0.08, 0.0, 0.06), samples)
  expect rig.drain() == click(on_keys("a")) + click(on_keys("b"))
}

test "each pinch in a run lands where I pointed as my fingers began to close for it" (seed: u32) {
  ids = ["a", "b", "c"]
  var rng = random.new(seed), rig = Rig([keys(ids)]), pose = vec3(0.0, 0.0, 0.005)
  period = each(2ms, 10ms, 33ms)
  for _ in 0..20 {
    // A fourth of the pinches are on the bare panel, and half follow the least opening there is.
    key = rng.below(4)
    aim = 0.08 * F64(key) + between(-0.03, 0.03, edit rng)
    widest = if rng.below(2) == 0 { 0.030001 } else { between(0.030001, 0.07, edit rng) }
    opened = vec3(aim, 0.0, widest)
    rig.glide(pose, opened, 1 + rng.below(7), period)
    rig.glide(opened, opened, rng.below(3), period)
    _ = rig.drain()

    // Each sample is narrower than the last by more than the noise, and shifts the ray.
    gap = between(0.0, 0.014999, edit rng)
    pose = vec3(aim + between(-1.0, 1.0, edit rng) * min(5.0 * (widest - gap), 0.17), 0.0, gap)
    rig.glide(opened, pose, 1 + rng.below(7), period)
    rig.glide(pose, pose, rng.below(3), period)
    expect is_near(rig.view().cursor?.position, vec3(aim, 0.0, -2.0))
    expect rig.drain() == if ids.get(key) is some(id) { [:pressed(on_keys(id))] } else { [] }
  }
}
