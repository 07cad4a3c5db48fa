// Panels that move, appear and go while a hand is at them.

import math { pi }
import random
import thinair { Panel, Vec3 }
import vectors { vec3 }
import ./kit/checks { click, total_scroll }
import ./kit/panels { keypad, right, scrolling_keypad }
import ./kit/rig { Rig, pressing_right }
import ./kit/room { leaning }

test "a panel that goes cancels the press, and the rest of that poke presses nothing" {
  var rig = pressing_right([keypad(), keypad("behind", -0.05)])
  _ = rig.scene.remove("pad")
  rig.trace([(0.05, 0.0, -0.02), (0.05, 0.0, -0.1)])
  expect rig.view().fingertip == vec3(0.05, 0.0, -0.1)
  rig.scene.put(keypad())
  rig.tip(0.05, 0.0, 0.05)
  expect rig.drain() == [:canceled(right, :removed)]
  rig.tip(0.05, 0.0, -0.02)
  expect rig.drain() == [:pressed(right)]
}

test "a button that goes as the finger leaves isn't activated" {
  var rig = pressing_right()
  rig.scene.put(Panel { ..keypad(), buttons: [] })
  rig.tip(0.05, 0.0, 0.05)
  expect rig.drain() == [:canceled(right, :removed)]
}

test "a panel or a button that goes and comes back between two updates keeps its press" {
  var rig = pressing_right()
  if each(true, false) {
    _ = rig.scene.remove("pad")
  } else {
    rig.scene.put(Panel { ..keypad(), buttons: [] })
  }

  rig.scene.put(keypad())
  rig.tip(0.05, 0.0, 0.05)
  expect rig.drain() == [:activated(right)]
}

test "a panel that appears around a finger isn't pressed" {
  var rig = Rig([])
  rig.trace([(0.05, 0.0, 0.05), (0.05, 0.0, 0.01)])
  rig.scene.put(keypad())
  rig.trace([(0.05, 0.0, -0.01), (0.05, 0.0, -0.05), (0.05, 0.0, 0.05)])
  expect rig.drain() == []
}

test "a panel that jumps or flips across a still finger isn't pressed" {
  var rig = Rig()
  rig.tip(0.05, 0.0, 0.05)
  rig.scene.put(each(keypad(z: 0.11), Panel { ..keypad(), facing: vec3(0.0, 0.0, -1.0) }))
  rig.tip(0.05, 0.0, 0.05)
  expect rig.drain() == [] and rig.view().push is none
}

test "a panel that jumps or flips off a finger doesn't complete its press" {
  var rig = pressing_right()
  rig.scene.put(each(keypad(z: -0.11), Panel { ..keypad(), facing: vec3(0.0, 0.0, -1.0) }))
  rig.tip(0.05, 0.0, -0.02)
  expect rig.drain() == [:canceled(right, :removed)]
}

test "a panel that's carried along can be poked" {
  var rig = Rig()
  for i, height in [0.03, 0.01, -0.01, -0.02, 0.0, 0.03] {
    walked = F64(i) * -0.05
    rig.scene.put(keypad(z: walked))
    rig.tip(0.05, 0.0, walked + height)
  }

  expect rig.drain() == click(right)
}

test "a press follows a panel that turns by under 30 degrees, about x, y or z" {
  (degrees, is_jump) = each((29.9, false), (30.1, true))
  (sin, cos) = (degrees.to_radians().sin(), degrees.to_radians().cos())
  (facing, up) = each(
    (vec3(sin, 0.0, cos), vec3(0.0, 1.0, 0.0)),
    (vec3(0.0, -sin, cos), vec3(0.0, cos, sin)),
    (vec3(0.0, 0.0, 1.0), vec3(-sin, cos, 0.0)),
  )

  var rig = Rig()
  rig.trace([(0.005, 0.0, 0.05), (0.005, 0.0, -0.01)])
  expect rig.drain() == [:pressed(right)]
  rig.scene.put(Panel { ..keypad(), facing, up })
  rig.tip(0.005, 0.0, -0.01)
  expect rig.drain() == if is_jump { [:canceled(right, :removed)] } else { [] }
}

test "a turn is a jump from 30 degrees on, whichever way its axis points" (seed: u32) {
  var rng = random.new(seed)
  (degrees, is_jump) = each((29.9, false), (30.1, true), (180.0, true))
  axis = leaning(pi, edit rng)
  var rig = Rig()
  rig.trace([(0.005, 0.0, 0.05), (0.005, 0.0, -0.01)])
  expect rig.drain() == [:pressed(right)]
  rig.scene.put(Panel {
    ..keypad(),
    facing: turned(keypad().facing, axis, degrees),
    up: turned(keypad().up, axis, degrees),
  })

  rig.tip(0.005, 0.0, -0.01)
  expect rig.drain() == if is_jump { [:canceled(right, :removed)] } else { [] }
}

// This is Rodrigues' formula.
fn turned(direction: Vec3, axis: Vec3, degrees: F64) -> Vec3 {
  (sin, cos) = (degrees.to_radians().sin(), degrees.to_radians().cos())
  direction * cos + axis.cross(direction) * sin + axis * (axis.dot(direction) * (1.0 - cos))
}

test "a panel that turns by 40 degrees about a slanting axis has jumped" {
  var rig = Rig()
  rig.trace([(0.005, 0.0, 0.05), (0.005, 0.0, -0.01)])
  expect rig.drain() == [:pressed(right)]

  // The axis is halfway between x and z.
  (facing, up) = (vec3(0.117, -0.455, 0.883), vec3(-0.455, 0.766, 0.455))
  rig.scene.put(Panel { ..keypad(), facing, up })
  rig.tip(0.005, 0.0, -0.01)
  expect rig.drain() == [:canceled(right, :removed)]
}

test "a panel that glides onto a still finger is pressed" {
  var rig = Rig()
  rig.tip(0.05, 0.0, 0.05)
  rig.scene.put(keypad(z: 0.099))
  rig.tip(0.05, 0.0, 0.05)
  expect rig.drain() == [:pressed(right)]
}

test "a change to a button's travel reaches the finger that's in it" {
  var rig = pressing_right(), changed = keypad()
  travel = each(0.002, 0.015)
  changed.buttons[1].travel = travel
  rig.scene.put(changed)
  rig.tip(0.05, 0.0, -0.02)
  expect rig.depth_of("pad", "right") == travel
  expect rig.view().fingertip == vec3(0.05, 0.0, -travel)
}

test "a change to how a panel scrolls reaches the finger that's on it" {
  (before, after) = each((keypad(), scrolling_keypad()), (scrolling_keypad(), keypad()))
  var rig = pressing_right([before])
  rig.scene.put(after)
  rig.trace([(0.05, 0.0, -0.02), (0.05, 0.04, -0.02), (0.05, 0.04, 0.05)])
  (_, others) = total_scroll(rig.drain())
  expect others
    == if after.scrolling == :off {
      [:activated(right)]
    } else {
      [:canceled(right, :became_scroll), :scroll_started("pad"), :scroll_ended("pad")]
    }
}

test "of panels in one place, the last added is on top, whatever is changed or removed" {
  var rig = Rig([keypad("first"), keypad("second"), keypad()])
  _ = rig.scene.remove("first")
  rig.scene.put(keypad("second"))
  rig.tip(0.05, 0.0, each(0.05, 2.0))
  expect rig.view().hovered == right
  rig.tip(0.05, 0.0, -0.02)
  expect rig.drain() == [:pressed(right)]
}

test "a poke whose panel went has no cursor, and doesn't scroll the panel if it comes back" {
  var rig = pressing_right([scrolling_keypad()])
  _ = rig.scene.remove("pad")
  rig.tip(0.05, 0.0, -0.02)
  rig.scene.put(scrolling_keypad())
  rig.trace([(0.05, 0.0, -0.02), (0.05, 0.1, -0.02)])
  expect rig.drain() == [:canceled(right, :removed)] and rig.view().cursor is none
}

test "a scroll stands still once its panel stops scrolling, and still activates nothing" {
  var rig = pressing_right([scrolling_keypad()])
  rig.tip(0.05, 0.03, -0.02)
  expect rig.drain().has(:scroll_started("pad"))
  rig.scene.put(keypad())
  rig.trace([(0.05, 0.03, -0.02), (0.05, 0.0, -0.02), (0.05, 0.0, 0.05)])
  expect rig.drain() == [:scroll_ended("pad")]
}
