// One pinch follows another on a row of keys.

import random
import thinair { Button, Panel, Target }
import vectors { vec2, vec3 }
import ./kit/checks { click, is_near }
import ./kit/panels { page }
import ./kit/rig { Rig }
import ./kit/room { between }

// Keys that are 8 cm square, with the first at the center of the page.
fn keys(ids: [Str]) -> Panel {
  buttons = List.filled_by(ids.size, i => {
    Button { id: ids[i], center: vec2(0.08 * F64(i), 0.0), size: vec2(0.08, 0.08) }
  })

  Panel { ..page("keys"), buttons }
}

fn on_keys(button: Str) -> Target { Target { panel: "keys", button } }

// Moves the ray's x and the gap evenly, from one pose to another.
fn Rig.leg(edit self, from: (F64, F64), to: (F64, F64), samples: Int, period: Duration = 10ms) {
  for step in 1..=samples {
    done = F64(step) / F64(samples)
    @now += period - 10ms
    @point(from.0 + (to.0 - from.0) * done, 0.0, [from.1 + (to.1 - from.1) * done])
  }
}

test "a quick second pinch activates its own key, with samples 33 ms apart" {
  var rig = Rig([keys(["a", "b"])])
  first = List.filled(10, (0.0, 0.06)) + [(0.0, 0.045), (0.0, 0.01), (0.0, 0.01), (0.04, 0.022)]
  second = [(0.08, 0.035), (0.08, 0.022), (0.08, 0.01), (0.08, 0.01), (0.08, 0.04)]
  for pose in first + second { rig.leg(pose, pose, 1, 33ms) }
  expect rig.drain() == click(on_keys("a")) + click(on_keys("b"))
}

test "so it does when the fingers never stop between the two" {
  (samples, between_them) = (each(3..=10), each(0.035, 0.045))
  var rig = Rig([keys(["a", "b"])])
  rig.point(0.0, 0.0, List.filled(20, 0.06))
  rig.leg((0.0, 0.06), (0.0, 0.005), samples)
  rig.leg((0.0, 0.005), (0.08, between_them), samples)
  rig.leg((0.08, between_them), (0.08, 0.005), samples)
  rig.leg((0.08, 0.005), (0.08, 0.06), samples)
  expect rig.drain() == click(on_keys("a")) + click(on_keys("b"))
}

test "each pinch in a run lands where I pointed as my fingers began to close for it" (seed: u32) {
  ids = ["a", "b", "c"]
  var rng = random.new(seed), rig = Rig([keys(ids)]), pose = (0.0, 0.005)
  period = each(2ms, 10ms, 33ms)
  for _ in 0..20 {
    // A fourth of the pinches are on the bare panel, and half follow the least opening there is.
    key = rng.below(4)
    aim = 0.08 * F64(key) + between(-0.03, 0.03, edit rng)
    open = (aim, if rng.below(2) == 0 { 0.030001 } else { between(0.030001, 0.07, edit rng) })
    rig.leg(pose, open, 1 + rng.below(7), period)
    rig.leg(open, open, rng.below(3), period)
    _ = rig.drain()

    // Each sample is narrower than the last by more than the noise, and shifts the ray.
    gap = between(0.0, 0.014999, edit rng)
    pose = (aim + between(-1.0, 1.0, edit rng) * min(5.0 * (open.1 - gap), 0.17), gap)
    rig.leg(open, pose, 1 + rng.below(7), period)
    rig.leg(pose, pose, rng.below(3), period)
    expect is_near(rig.view().cursor?.position, vec3(aim, 0.0, -2.0))
    expect rig.drain() == if ids.get(key) is some(id) { [:pressed(on_keys(id))] } else { [] }
  }
}
