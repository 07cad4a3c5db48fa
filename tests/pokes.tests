// How a finger lands on a button, presses it and lets go.

import thinair { Panel, Target, Vec3 }
import vectors { vec3 }
import ./kit/checks { click, is_near, lost }
import ./kit/panels { keypad, left, right }
import ./kit/rig { Rig }
import ./kit/room { between, leaning }
import ./kit/walk { Walk }

test "a poke presses on the way in, and activates on the way out" {
  steps = each(1, 2, 7, 100)
  var rig = Rig()
  rig.trace([(0.05, 0.0, 0.2), (0.05, 0.0, -0.1)], steps)
  expect rig.drain() == [:pressed(right)]
  rig.trace([(0.05, 0.0, -0.1), (0.05, 0.0, 0.2)], steps)
  expect rig.drain() == [:activated(right)]
}

test "a light touch sinks the button but doesn't press it" {
  var rig = Rig()
  rig.trace([(0.05, 0.0, 0.05), (0.05, 0.0, -0.003)])
  expect rig.depth_of("pad", "right") == 0.003
  expect rig.depth_of("pad", "left") == 0.0
  rig.tip(0.05, 0.0, 0.05)
  expect rig.drain() == [] and rig.view().push is none
}

test "a fingertip that's exactly on the surface has landed" {
  var rig = Rig()
  rig.trace([(0.05, 0.0, 0.05), (0.05, 0.0, 0.0)], 1)
  expect rig.view().push?.target == right and rig.view().push?.depth == 0.0
}

test "the fingertip is held at the bottom of a button, or on a bare panel" {
  (y, held) = each((0.0, -0.008), (0.15, 0.0))
  var rig = Rig()
  rig.trace([(0.05, y, 0.05), (0.05, y, -0.1)])
  expect is_near(rig.view().fingertip, vec3(0.05, y, held))
  expect rig.depth_of("pad", "right") == -held
  rig.tip(0.05, y, 0.03)
  expect rig.view().fingertip == vec3(0.05, y, 0.03)
}

test "a fast poke presses the button that it crossed, and not the one behind either sample" {
  var rig = Rig()
  rig.tip(0.03, 0.15, 0.2)
  rig.tip(-0.03, -0.06, -0.15)
  expect rig.drain() == [:pressed(left)]
}

test "a finger from behind presses nothing, even if it trembles at the surface" {
  var rig = Rig()
  rig.trace([(0.05, 0.0, -0.1), (0.05, 0.0, 0.004), (0.05, 0.0, -0.02), (0.05, 0.0, 0.1)])
  expect rig.drain() == []
}

test "someone who pokes a panel's back presses nothing as they pull their finger out" {
  var rig = Rig([Panel { ..keypad(), facing: vec3(0.0, 0.0, -1.0) }])
  rig.trace([(0.05, 0.0, 0.1), (0.05, 0.0, -0.02), (0.05, 0.0, 0.1), (0.05, 0.0, -0.02)])
  expect rig.drain() == []
}

test "a finger that goes around the edge presses nothing, and isn't held" {
  var rig = Rig()
  rig.trace([(0.3, 0.0, 0.1), (0.3, 0.0, -0.02), (0.05, 0.0, -0.02)], each(1, 20))
  expect rig.view().fingertip == vec3(0.05, 0.0, -0.02)
  rig.tip(0.05, 0.0, 0.1)
  expect rig.drain() == []
}

test "a finger that trembles in a button activates it once" {
  var rig = Rig()
  rig.tip(0.05, 0.0, 0.05)
  for _ in 0..10 { rig.trace([(0.05, 0.0, -0.01), (0.05, 0.0, 0.004)]) }
  rig.tip(0.05, 0.0, 0.05)
  expect rig.drain() == click(right)
}

test "a poke through two panels only presses the first" {
  panels = [keypad(), keypad("behind", -0.03)]
  var rig = Rig(each(panels, [panels[1], panels[0]]))
  rig.trace([(0.05, 0.0, 0.1), (0.05, 0.0, -0.1), (0.05, 0.0, 0.1)], each(1, 20))
  expect rig.drain() == click(right)
}

test "reaching right through a panel cancels the press, and frees the finger" {
  var rig = Rig()
  rig.trace([(0.05, 0.0, 0.1), (0.05, 0.0, -0.3)], each(1, 20))
  expect rig.view().fingertip == vec3(0.05, 0.0, -0.3)
  rig.trace([(0.05, 0.0, -0.3), (0.05, 0.0, 0.1)])
  expect rig.drain() == lost(right, :pushed_through)
}

test "a panel that lies flat is poked from above" {
  desk = Panel { ..keypad("desk"), facing: vec3(0.0, 1.0, 0.0), up: vec3(0.0, 0.0, -1.0) }
  var rig = Rig([desk])
  rig.trace([(-0.05, -0.1, 0.0), (-0.05, 0.1, 0.0)])
  expect rig.drain() == []
  rig.trace([(-0.05, 0.1, 0.0), (-0.05, -0.02, 0.0)])
  expect rig.drain() == [:pressed(Target { panel: "desk", button: "left" })]
}

test "each button is pressed at its own travel, and sinks no farther" {
  travel = each(0.002, 0.03)
  var panel = keypad()
  panel.buttons[1].travel = travel
  var rig = Rig([panel])
  rig.trace([(0.05, 0.0, 0.05), (0.05, 0.0, -0.99 * travel)])
  expect rig.drain() == [] and rig.depth_of("pad", "right") == 0.99 * travel
  for z in [-travel, -0.25 - 0.99 * travel] {
    rig.tip(0.05, 0.0, z)
    expect rig.depth_of("pad", "right") == travel
    expect is_near(rig.view().fingertip, vec3(0.05, 0.0, -travel))
    expect rig.drain() == if z == -travel { [:pressed(right)] } else { [] }
  }

  rig.tip(0.05, 0.0, -0.25 - 1.01 * travel)
  expect rig.drain() == [:canceled(right, :pushed_through)]
}

test "a button with the same id on another panel doesn't sink" {
  var rig = Rig([keypad(), keypad("behind", -0.03)])
  rig.trace([(0.05, 0.0, 0.05), (0.05, 0.0, -0.05)])
  expect rig.depth_of("pad", "right") == 0.008
  expect rig.depth_of("behind", "right") == 0.0
}

test "a finger has to be over 5 mm out to begin a poke, and to end one" {
  var rig = Rig()
  rig.trace([(0.05, 0.0, 0.005), (0.05, 0.0, -0.02)], 1)
  expect rig.drain() == []
  rig.trace([(0.05, 0.0, 0.0051), (0.05, 0.0, -0.02), (0.05, 0.0, 0.005)], 1)
  expect rig.drain() == [:pressed(right)]
  rig.tip(0.05, 0.0, 0.0051)
  expect rig.drain() == [:activated(right)]
}

test "a poke at any slant up to 55 degrees activates the button that it lands on" (seed: u32) {
  var walk = Walk(seed)
  (spot, button) = walk.choose_button()
  target = Target { panel: "pad", button: button.id }
  lean = leaning(55.0.to_radians(), edit walk.rng)
  depth = button.travel + between(0.0, walk.settings.push_through, edit walk.rng)
  outside = Vec3.of(spot, 0.0) + lean * (between(0.011, 0.3, edit walk.rng) / lean.z)
  inside = Vec3.of(spot, 0.0) - lean * (depth / lean.z)

  walk.move_tip(outside, inside)
  expect walk.rig.drain() == [:pressed(target)]
  expect walk.rig.depth_of("pad", button.id) == button.travel
  if each(false, true) { walk.blink() }
  walk.move_tip(inside, outside)
  expect walk.rig.drain() == [:activated(target)]
}

test "pokes at a panel's back do nothing, however far through they go" (seed: u32) {
  var walk = Walk(seed)
  (spot, _) = walk.choose_button()
  lean = leaning(55.0.to_radians(), edit walk.rng)
  for _ in 0..3 {
    behind = Vec3.of(spot, 0.0) - lean * between(0.0, 0.3, edit walk.rng)
    through = Vec3.of(spot, 0.0) + lean * between(0.0, 0.4, edit walk.rng)
    walk.move_tip(behind, through, lean * -0.08, lean * -0.6)
    walk.move_tip(through, behind, lean * -0.08, lean * -0.6)
    expect walk.rig.drain_all() == []
    expect is_near(walk.rig.view().fingertip, walk.board.to_world(behind))
  }
}

test "a poke works from someone who reaches around, or whose finger points away" (seed: u32) {
  var walk = Walk(seed)
  (spot, button) = walk.choose_button()
  target = Target { panel: "pad", button: button.id }
  way = each(1.0, -1.0)
  to_knuckle = leaning(85.0.to_radians(), edit walk.rng) * (0.08 * way)
  to_shoulder = leaning(60.0.to_radians(), edit walk.rng) * (-0.6 * way)
  (outside, inside) = (Vec3.of(spot, 0.05), Vec3.of(spot, -0.04))
  walk.move_tip(outside, inside, to_knuckle, to_shoulder)
  walk.move_tip(inside, outside, to_knuckle, to_shoulder)
  expect walk.rig.drain() == click(target)
}
