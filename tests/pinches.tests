// How a pinch closes on a button, holds it and lets go.

import thinair { Event, Hand, Panel }
import vectors { vec2, vec3 }
import ./kit/checks { click, is_near }
import ./kit/hands { closed, hand_aiming, hand_at, open }
import ./kit/panels { keypad, right }
import ./kit/rig { Rig, pinching_right }

test "a pinch presses as it closes, and activates as it opens" {
  var rig = pinching_right()
  expect rig.depth_of("pad", "right") == 0.008
  rig.aim([(0.05, 0.0, closed), (0.05, 0.0, open)], each(1, 20))
  expect rig.drain() == [:activated(right)] and rig.view().push is none
}

test "fingers that tremble in a pinch activate once, and the cursor holds still" {
  var rig = pinching_right()
  for _ in 0..10 { rig.aim([(0.04, 0.01, 0.028), (0.06, -0.01, 0.012)], 3) }
  view = rig.view()
  expect is_near(view.cursor?.position, vec3(0.05, 0.0, 0.0))
  expect is_near(
    view.ray.map(ray => ray.origin + ray.direction * (view.cursor?.distance else 0.0)),
    vec3(0.05, 0.0, 0.0),
  )
  rig.aim([(0.05, 0.0, open)])
  expect rig.drain() == [:activated(right)]
}

test "a pinch that closed on nothing, or before the hand was found, presses nothing" {
  var rig = Rig()
  if each(true, false) { rig.aim([(1.0, 0.0, open)]) }
  rig.aim([(1.0, 0.0, closed), (0.05, 0.0, closed), (0.05, 0.0, open)])
  expect rig.drain() == []
}

test "turning right away from the panel cancels a pinch" {
  var rig = pinching_right()
  rig.show(Hand { ..hand_aiming(0.05, 0.0, open), shoulder: vec3(0.0, 0.0, 1.0) })
  expect rig.drain() == [:canceled(right, :slid_off)]
}

test "a pinch doesn't go on from behind its panel" {
  var rig = pinching_right()

  // The ray meets the same spot as before, from the other side.
  hand = hand_aiming(0.05, 0.0, each(closed, open))
  mirror = vec3(1.0, 1.0, -1.0)
  rig.show(Hand { ..hand, knuckle: hand.knuckle * mirror, shoulder: hand.shoulder * mirror })
  expect rig.drain() == [:canceled(right, :slid_off)]
}

test "a pinch sinks its button by that button's own travel" {
  var panel = keypad()
  panel.buttons[1].travel = 0.003
  var rig = Rig([panel])
  rig.aim([(0.05, 0.0, open), (0.05, 0.0, closed)])
  expect rig.depth_of("pad", "right") == 0.003
}

test "a near hand's pinch does nothing, even once it's far" {
  var rig = Rig()
  rig.tip(0.05, 0.0, 0.05)
  for z in [0.05, 0.5, 0.5] { rig.show(pinched_at(z)) }
  rig.tip(0.05, 0.0, 0.5)
  expect rig.drain() == []
}

test "a pinching hand stays far, and pokes nothing" {
  var rig = Rig()
  rig.tip(0.05, 0.0, 0.5)
  rig.show(pinched_at(0.5))
  for z in [0.2, 0.05, -0.02] { rig.show(pinched_at(z)) }
  expect rig.view().mode == :far
  rig.tip(0.05, 0.0, -0.02)
  rig.tip(0.05, 0.0, 0.05)
  expect rig.drain() == click(right)
}

fn pinched_at(z: F64) -> Hand {
  Hand { ..hand_at(0.05, 0.0, z), thumb_tip: vec3(0.05, 0.0, z) }
}

test "a pinch closes at exactly 15 mm, and opens at exactly 30" {
  var rig = Rig()
  for (gap, expected) in [
    (0.0299, none),
    (0.0, none),
    (0.03, none),
    (0.0151, none),
    (0.015, some(Event.pressed(right))),
    (0.0299, none),
    (0.03, some(Event.activated(right))),
  ] {
    rig.aim([(0.05, 0.0, gap)])
    expect rig.drain().first() == expected
  }
}

test "a pinch that's dragged off its panel, or whose panel goes, gets its ray back" {
  var rig = pinching_right()
  rig.scene.put(Panel { ..keypad("wall", -1.0), size: vec2(9.0, 9.0) })
  if each(true, false) { rig.aim([(0.5, 0.0, closed)]) } else { _ = rig.scene.remove("pad") }
  rig.aim([(0.5, 0.0, closed)])
  expect rig.view().cursor?.panel == "wall"
}
