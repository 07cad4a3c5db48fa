// Whether a free hand is near or far, and what it's over or pointing at.

import thinair { Hand, Mode, Panel, Target }
import vectors { vec2, vec3 }
import ./kit/checks { is_near }
import ./kit/hands { hand_at }
import ./kit/panels { keypad, left, right }
import ./kit/rig { Rig }

test "a hover follows the hand from key to key, near or far" {
  z = each(0.05, 2.0)
  var rig = Rig()
  rig.trace([(-0.3, 0.0, z), (0.3, 0.0, z)])
  expect rig.drain_all()
    == [:hover_started(left), :hover_ended(left), :hover_started(right), :hover_ended(right)]
}

test "a near cursor is under the fingertip, on the nearest panel, and tells how far that is" {
  var rig = Rig([keypad(), keypad("behind", -0.02)])
  (z, distance) = each((0.04, 0.04), (-0.01, 0.0))
  rig.trace([(0.05, 0.02, 0.08), (0.05, 0.02, z)])
  cursor = rig.view().cursor else panic("there should be a cursor")
  expect cursor.panel == "pad" and cursor.distance == distance
  expect cursor.point == vec2(0.05, 0.02) and cursor.position == vec3(0.05, 0.02, 0.0)
}

test "a hand turns near at 10 cm, and far again at 15" {
  var rig = Rig()
  for (z, mode) in [(0.11, Mode.far), (0.1, :near), (0.15, :near), (0.16, :far), (0.11, :far)] {
    rig.tip(0.05, 0.0, z)
    expect rig.view().mode == mode
    expect (rig.view().ray is not none) == (mode == :far)
  }

  expect rig.drain_all() == [:hover_started(right)]
}

test "a hand that's level with a panel but well off to its side is far" {
  var rig = Rig()
  way = each(1.0, -1.0)
  rig.tip(0.31 * way, 0.0, 0.01)
  expect rig.view().mode == :far
  rig.tip(0.29 * way, 0.0, 0.01)
  expect rig.view().mode == :near
}

test "a far hand points from its shoulder through its knuckle" {
  var rig = Rig()
  knuckle = vec3(0.65, 0.0, 0.8)
  rig.show(Hand { ..hand_at(0.6, 0.0, 0.7), knuckle, shoulder: vec3(0.95, 0.0, 1.2) })
  view = rig.view()
  expect view.ray?.origin == knuckle and is_near(view.ray?.direction, vec3(-0.6, 0.0, -0.8))
  expect is_near(view.cursor?.position, vec3(0.05, 0.0, 0.0)) and view.hovered == right
  expect ((view.cursor?.distance else 0.0) - 1.0).abs() < 1e-9
}

test "a ray stops at the first panel, even at its back, and ignores those behind the hand" {
  cover = keypad("cover", 0.5)
  var rig = Rig([keypad("passed", 3.0), cover, keypad()])
  rig.tip(0.05, 0.0, 2.0)
  expect rig.view().hovered == Target { panel: "cover", button: "right" }
  rig.scene.put(Panel { ..cover, facing: vec3(0.0, 0.0, -1.0) })
  rig.tip(0.05, 0.0, 2.0)
  expect rig.view().cursor is none and rig.view().hovered is none
}

test "a hand whose shoulder is at its knuckle has no ray" {
  var rig = Rig(), hand = hand_at(0.05, 0.0, 2.0)
  hand.shoulder = hand.knuckle
  rig.show(hand)
  expect rig.view().tracking == :tracked and rig.view().ray is none
}

test "a finger behind a panel hovers over nothing" {
  var rig = Rig()
  rig.tip(0.05, 0.0, -0.02)
  expect rig.drain_all() == [] and rig.view().cursor is none
}

test "even the fastest poke hovers before it presses" {
  var rig = Rig()
  rig.tip(0.05, 0.15, 0.3)
  rig.tip(0.05, 0.0, -0.02)
  expect rig.drain_all() == [:hover_started(right), :pressed(right)]
  expect rig.view().mode == :near
}
