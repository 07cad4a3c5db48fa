// Panels that move, appear and go while a hand is at them.

import thinair { Panel }
import vectors { vec3 }
import ./rig { Rig, keypad, pressing_right, right }

test "a panel that goes cancels the press, and the rest of that poke presses nothing" {
  var rig = pressing_right([keypad(), keypad("behind", -0.05)])
  _ = rig.scene.remove("pad")
  rig.trace([(0.05, 0.0, -0.02), (0.05, 0.0, -0.1)])
  expect rig.pointer.view.fingertip == vec3(0.05, 0.0, -0.1)
  rig.scene.put(keypad())
  rig.tip(0.05, 0.0, 0.05)
  expect rig.drain() == [:canceled(right, :removed)]
  rig.tip(0.05, 0.0, -0.02)
  expect rig.drain() == [:pressed(right)]
}

test "a button that goes as the finger leaves isn't activated" {
  var rig = pressing_right()
  rig.scene.put(Panel { ..keypad(), buttons: [] })
  rig.tip(0.05, 0.0, 0.05)
  expect rig.drain() == [:canceled(right, :removed)]
}

test "a panel that appears around a finger isn't pressed" {
  var rig = Rig([])
  rig.trace([(0.05, 0.0, 0.05), (0.05, 0.0, 0.01)])
  rig.scene.put(keypad())
  rig.trace([(0.05, 0.0, -0.01), (0.05, 0.0, -0.05), (0.05, 0.0, 0.05)])
  expect rig.drain() == []
}

test "a panel that jumps or flips across a still finger isn't pressed" {
  var rig = Rig()
  rig.tip(0.05, 0.0, 0.05)
  rig.scene.put(each(keypad(z: 0.11), Panel { ..keypad(), facing: vec3(0.0, 0.0, -1.0) }))
  rig.tip(0.05, 0.0, 0.05)
  expect rig.drain() == [] and rig.pointer.view.push is none
}

test "a panel that jumps or flips off a finger doesn't complete its press" {
  var rig = pressing_right()
  rig.scene.put(each(keypad(z: -0.11), Panel { ..keypad(), facing: vec3(0.0, 0.0, -1.0) }))
  rig.tip(0.05, 0.0, -0.02)
  expect rig.drain() == [:canceled(right, :removed)]
}

test "a panel that's carried along can be poked" {
  var rig = Rig()
  for i, height in [0.03, 0.01, -0.01, -0.02, 0.0, 0.03] {
    walked = F64(i) * -0.05
    rig.scene.put(keypad(z: walked))
    rig.tip(0.05, 0.0, walked + height)
  }

  expect rig.drain() == [:pressed(right), :activated(right)]
}
