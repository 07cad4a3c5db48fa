// When a poking finger is sliding, and when that loses its button.

import math { pi, tau }
import random
import thinair { Button, Event, Panel, Target, Vec2, Vec3 }
import vectors { vec2, vec3 }
import ./kit/checks { click, is_near, lost, one_scroll, total_scroll }
import ./kit/hands { finger }
import ./kit/panels { keypad, left, menu, ok, on_list, right, scrolling_keypad }
import ./kit/rig { Rig, pressing_right }
import ./kit/room { between, jitter, spot_in }
import ./kit/walk { Walk }

test "sliding to the next key cancels the first, and doesn't press the second" {
  var rig = pressing_right()
  rig.trace([(0.05, 0.0, -0.02), (-0.05, 0.0, -0.02), (-0.05, 0.0, 0.05)], each(1, 5, 100))
  expect rig.drain() == [:canceled(right, :slid_off)]
}

test "sliding from the bare panel onto a key doesn't press it" {
  var rig = Rig()
  rig.trace([(0.05, 0.15, 0.05), (0.05, 0.15, -0.001), (0.05, 0.0, -0.001), (0.05, 0.0, -0.02)])
  rig.tip(0.05, 0.0, 0.05)
  expect rig.drain() == []
}

test "sliding within a key, or a little past its edge, keeps the press" {
  var rig = pressing_right()
  rig.trace([(0.05, 0.0, -0.02), (-0.01, 0.0, -0.02), (-0.01, 0.0, 0.05)], each(1, 5, 100))
  expect rig.drain() == [:activated(right)]
}

test "a slanting poke keeps its key, though it ends up behind the next" {
  var rig = Rig()
  rig.trace([(-0.06, 0.0, 0.05), (0.07, 0.0, -0.08), (-0.06, 0.0, 0.05)], each(1, 5, 100))
  expect rig.drain() == click(left)
}

test "a swipe that dips steeply through a key doesn't activate it" {
  var rig = Rig()
  rig.trace([(-0.06, 0.0, 0.05), (0.04, 0.0, -0.05), (0.14, 0.0, 0.05)], each(1, 5, 100))
  expect rig.drain() == lost(left, :slid_off)
}

test "where a fast finger goes after it has left doesn't matter" {
  var rig = pressing_right()
  rig.tip(-0.15, 0.0, 0.3)
  expect rig.drain() == [:activated(right)]
}

test "sliding off the panel frees the finger, even if the key overhangs it" {
  var rig = pressing_right([Panel { ..keypad(), size: vec2(0.12, 0.4) }])
  rig.trace([(0.05, 0.0, -0.02), (0.1, 0.0, -0.02)])
  expect rig.drain() == [:canceled(right, :slid_off)]
  expect rig.view().fingertip == vec3(0.1, 0.0, -0.02)
}

test "a poke may slant by 56 degrees, and a flatter one slides" {
  (degrees, is_poke) = each((56.0, true), (57.0, false))
  across = degrees.to_radians().tan() * 0.06
  var rig = Rig()
  rig.trace([(0.05 + across, 0.0, 0.06), (0.05 - across, 0.0, -0.06)], each(1, 5, 100))
  expect rig.view().push?.target == if is_poke { some(right) } else { none }
}

test "a fingertip that has left its key's outline is held on the panel, and not under it" {
  (x, y, z) = each((-0.01, 0.0, -0.02), (0.05, 0.06, -0.02), (-0.04, 0.0, -0.1))
  var rig = pressing_right()
  rig.tip(x, y, z)
  expect rig.drain() == [] and rig.depth_of("pad", "right") == 0.008
  expect is_near(rig.view().fingertip, vec3(x, y, 0.0))
}

test "a finger that comes out over 24 mm from where it went in has slid" {
  (y, is_poke) = each((0.023, true), (0.025, false))
  var rig = pressing_right([scrolling_keypad()])
  rig.tip(0.05, y, 0.0051)
  expect rig.drain().has(:activated(right)) == is_poke
}

test "sliding across a list that scrolls up and down doesn't scroll it" {
  var rig = pressing_right([scrolling_keypad()])
  rig.trace([(0.05, 0.0, -0.02), (0.09, 0.005, -0.02), (0.09, 0.005, 0.05)])
  expect rig.drain() == [:activated(right)]
}

test "a slanting, shaky poke on a list is still a poke" (seed: u32) {
  var rig = Rig([scrolling_keypad()]), rng = random.new(seed)
  slant = rng.float() * 2.0 - 1.0
  for step in -40..=40 {
    z = F64(step.abs()) * 0.002 - 0.05
    shake = [rng.float(), rng.float(), rng.float()].map(x => (x - 0.5) * 0.002)
    rig.tip(0.05 + shake[0], z * slant + shake[1], z + shake[2])
  }

  expect rig.drain() == click(right)
}

test "a curved flick scrolls and activates nothing, however deep or fast" {
  depth = each(0.004, 0.015, 0.04)
  steps = each(3, 8, 100)
  var rig = Rig([scrolling_keypad()])
  rig.tip(0.05, -0.05, 0.02)
  for step in 0..=steps {
    done = F64(step) / F64(steps)
    rig.tip(0.05, -0.04 + 0.12 * done, -depth * (done * pi).sin())
  }

  rig.tip(0.05, 0.09, 0.02)
  (total, others) = total_scroll(rig.drain())
  expect total.y > 0.03 and others.last_items(2) == one_scroll
  expect not others.any(event => event is :activated(_))
}

// In these, a poke goes in at a slant, so the fingertip isn't under the spot where it landed.

// Goes into the list at 45 degrees to 30 mm deep, and drags up by 5 mm for each sample.
fn slanted_drag(samples: Int) -> Rig {
  var rig = Rig.with_list(0.4)
  for i in 0..=20 {
    rig.show(finger(0.0, 0.03 - 0.003 * F64(i), 0.03 - 0.003 * F64(i)))
  }

  rig.drag(0.005, samples)
  rig
}

test "a drag that rests 1 cm short of the edge goes on, after a slanting poke" {
  var rig = slanted_drag(34)
  rig.wait(1200ms)
  expect not rig.drain().has(:scroll_ended("list"))
  expect rig.is_at(0.57, 0.015) and not rig.is_coasting()
  expect is_near(rig.view().fingertip, vec3(0.0, 0.14, -0.5))
}

test "a drag after a slanting poke ends once the fingertip has left the panel" {
  var rig = slanted_drag(42)
  expect rig.drain().last() == :scroll_ended("list")
}

test "a slanting poke that slides back keeps its button until the fingertip has left it" {
  (x, samples, ending) =
    each((-0.03, 30, Event.activated(ok)), (-0.07, 50, Event.canceled(ok, :slid_off)))
  var rig = Rig([menu()])
  rig.trace([(-0.03, 0.0, -0.47), (0.03, 0.0, -0.53)], 20)
  rig.trace([(0.03, 0.0, -0.53), (x, 0.0, -0.53)], samples)
  rig.trace([(x, 0.0, -0.53), (x, 0.0, -0.47)], 20)
  expect rig.drain() == [:pressed(ok), ending]
}

// Pokes a spot at a slant, to below its button's travel, and returns where the fingertip ends up.
// That's toward `goal`, by as much as the depth allows.
fn Walk.slant_in(edit self, spot: Vec2, goal: Vec2) -> Vec3 {
  depth = between(0.031, @settings.push_through, edit @rng)
  part = min(1.4 * depth / (goal - spot).length(), 1.0)
  inside = Vec3.of(spot.mix(goal, part), -depth)
  @move_tip(inside.mix(Vec3.of(spot, 0.0), 1.0 + 0.011 / depth), inside)
  inside
}

test "a press lasts wherever the fingertip slides on its button, or may stray" (seed: u32) {
  var walk = Walk(seed)
  size = walk.board.size * between(0.1, 1.0, edit walk.rng)
  walk.board.buttons = [Button { id: "a", center: vec2(0.0, 0.0), size }]
  walk.board.scrolling = :off
  walk.show(none)
  margin = each(0.0, 0.02)
  walk.rig.scene.set_margin("pad", margin)
  range = size
    .map(x => x + 2.0 * margin)
    .min(walk.board.size)
    .map(x => x + 1.999 * walk.settings.poke_slop)

  var tip = walk.slant_in(spot_in(size, edit walk.rng), spot_in(range, edit walk.rng))
  for _ in 0..4 {
    to = Vec3.of(spot_in(range, edit walk.rng), tip.z)
    walk.move_tip(tip, to)
    tip = to
  }

  walk.move_tip(tip, Vec3.of(tip.xy(), 0.05))
  target = Target { panel: "pad", button: "a" }
  expect walk.rig.drain() == click(target)
}

test "a drag follows the fingertip all over the panel, and holds it there" (seed: u32) {
  var walk = Walk(seed)
  walk.board.scrolling = :both
  size = walk.board.size
  var tip = walk.slant_in(spot_in(size, edit walk.rng), spot_in(size, edit walk.rng))

  // It goes to the farthest corner first, which is sure to start a scroll.
  corner = Vec3.of(size * tip.xy().map(x => if x > 0.0 { -0.499 } else { 0.499 }), tip.z)
  walk.move_tip(tip, corner)
  expect total_scroll(walk.rig.drain()).1.last() == :scroll_started("pad")
  tip = corner
  for _ in 0..4 {
    to = Vec3.of(spot_in(size, edit walk.rng), tip.z)
    walk.move_tip(tip, to)
    (total, others) = total_scroll(walk.rig.drain())
    expect others == [] and (total - (to - tip).xy()).length() < 1e-9
    expect is_near(walk.rig.view().fingertip, walk.board.to_world(Vec3.of(to.xy(), 0.0)))
    tip = to
  }
}

// In these, a finger turns inside the panel, and comes out another way than it went in.

test "a straight tap that comes out at 45 degrees activates its row, from any depth" {
  (depth, pace, rest) = if each(true, false) {
    (each(12, 15, 18), 3, 0s)
  } else {
    (each(9..=18), 1, each(0s, 200ms))
  }

  var rig = Rig.with_list(0.4)
  rig.hooked_tap(depth, pace, rest)
  rig.wait(1s)
  expect rig.drain() == click(on_list("r12")) and rig.offset() == 0.4
}

test "a straight tap that comes out over 24 mm away scrolls, and doesn't coast" {
  var rig = Rig.with_list(0.4)
  rig.hooked_tap(21, 3)
  rig.wait(1s)
  expect rig.drain()[..2] == lost(on_list("r12"), :became_scroll) and rig.is_at(0.426)
}

test "a shaky tap that comes out at 45 degrees still activates its row" (seed: u32) {
  var rng = random.new(seed), rig = Rig.with_list(0.4)
  (depth, pace) = (between(0.011, 0.017, edit rng), between(0.0002, 0.003, edit rng))
  var gone = -0.03
  while gone < 0.03 {
    tip = vec3(0.0, max(gone, 0.0) - 0.01, gone.abs() - depth) + jitter(0.0005, edit rng)
    rig.show(finger(tip.x, tip.y, tip.z))
    gone += pace
  }

  expect rig.drain() == click(on_list("r12")) and rig.offset() == 0.4
}

test "a drag scrolls however slow it is, though its depth trembles" (seed: u32) {
  var rng = random.new(seed), rig = Rig.with_list(0.4)
  (samples, period) = (20 + rng.below(300), between(8.0, 30.0, edit rng))
  rig.land(0.0, -0.1)
  for i in 1..=samples {
    tremor = 0.002 * (tau * F64(i) / period).sin() + between(-0.0005, 0.0005, edit rng)
    rig.show(finger(0.0, 0.1 * F64(i) / F64(samples) - 0.1, tremor - 0.01))
  }

  expect rig.is_at(0.5, 0.015)
}

test "a poke that's never flatter than 56 degrees, and comes out near by, is no slide" (seed: u32) {
  var walk = Walk(seed)
  (spot, button) = walk.choose_button()
  walk.board.scrolling = :both
  walk.board.size = vec2(1.0, 1.0)
  (clearance, range) = (walk.settings.clearance, 1.99 * walk.settings.poke_slop)
  heading = spot_in(vec2(1.0, 1.0), edit walk.rng).normalize() else vec2(1.0, 0.0)
  var tip = Vec3.of(spot, -0.0001), along = 0.0
  walk.move_tip(Vec3.of(spot, 0.02), tip)

  // It turns any number of times, and reaches the bottom at least once.
  turns = 1 + walk.rng.below(5)
  bottom = walk.rng.below(turns)
  for turn in 0..=turns {
    deepest = -button.travel - 0.02
    z = if turn == turns {
      clearance
    } else {
      between(deepest, if turn == bottom { -button.travel } else { clearance }, edit walk.rng)
    }

    // It keeps to where it could still come out within range.
    reach = range + 1.48 * (clearance - z)
    along = (along + between(-0.5, 1.48, edit walk.rng) * (z - tip.z).abs()).clamp(-reach, reach)
    to = Vec3.of(spot + heading * along, z)
    walk.move_tip(tip, to)
    tip = to
  }

  walk.move_tip(tip, tip + vec3(0.0, 0.0, 0.02))
  target = Target { panel: "pad", button: button.id }
  expect walk.rig.drain() == click(target)
}
