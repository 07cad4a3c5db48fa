// A panel hides a button, but isn't one that the finger can land on.

import thinair { Panel }
import vectors { vec2, vec3 }
import ./rig { Rig, is_near, keypad, right }

fn cover(z: F64) -> Panel { Panel { ..keypad("cover", z), buttons: [] } }

test "a poke doesn't press a button that a popup was laid on at the last moment" {
  var rig = Rig()
  rig.trace([(0.05, 0.0, 0.05), (0.05, 0.0, each(0.003, -0.003))])
  rig.scene.put(cover(each(0.0, 0.001)))
  rig.tip(0.05, 0.0, -0.02)
  expect rig.drain() == [] and is_near(rig.pointer.view.fingertip, vec3(0.05, 0.0, 0.0))
  rig.tip(0.05, 0.0, 0.05)
  expect rig.drain() == []
}

test "a poke doesn't press through a panel that came up during a dropout" {
  var rig = Rig()
  rig.tip(0.05, 0.0, 0.03)
  rig.scene.put(cover(0.01))
  rig.show(none)
  rig.trace([(0.05, 0.0, -0.02), (0.05, 0.0, 0.05)])
  expect rig.drain() == []
}

test "a finger doesn't hover or press through the back of a panel" {
  var rig = Rig([keypad(), Panel { ..cover(0.02), facing: vec3(0.0, 0.0, -1.0) }])
  rig.trace([(0.05, 0.0, 0.1), (0.05, 0.0, -0.02), (0.05, 0.0, 0.1)], each(1, 20))
  expect rig.drain_all() == []
}

test "a press that has begun outlasts a popup" {
  var rig = Rig()
  rig.trace([(0.05, 0.0, 0.05), (0.05, 0.0, -0.02)])
  rig.scene.put(cover(0.0))
  rig.trace([(0.05, 0.0, -0.02), (0.05, 0.0, 0.05)])
  expect rig.drain() == [:pressed(right), :activated(right)]
}
