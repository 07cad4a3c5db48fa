// A wide panel turns, which moves its ends much farther than its center.

import thinair { Button, Panel, Target }
import vectors { vec2, vec3 }
import ./rig { Rig, hand_at }

fn wide(degrees: F64, button_x: F64 = 0.72) -> Panel {
  Panel {
    id: "wide",
    center: vec3(0.0, 0.0, -0.7),
    size: vec2(2.0, 0.6),
    facing: vec3(-degrees.to_radians().sin(), 0.0, degrees.to_radians().cos()),
    buttons: [Button { id: "go", center: vec2(button_x, 0.0), size: vec2(0.4, 0.3) }],
  }
}

const go = Target { panel: "wide", button: "go" }

test "a wide panel that snaps round and back doesn't press itself on a still finger" {
  is_seen = each(true, false)
  var rig = Rig([])
  for i, degrees in [0.0, 0.0, 27.0, 27.0, 27.0, 0.0, 0.0] {
    rig.scene.put(wide(degrees))
    rig.show(if is_seen or i != 2 { hand_at(0.65, 0.0, -0.4) } else { none })
  }

  expect rig.drain() == []
}

test "a wide panel that snaps off a finger cancels its press" {
  var rig = Rig([wide(27.0)])
  rig.trace([(0.65, 0.0, -0.3), (0.65, 0.0, -0.4)])
  expect rig.drain() == [:pressed(go)]
  rig.scene.put(wide(0.0))
  rig.hide(each(0ms, 30ms))
  rig.tip(0.65, 0.0, -0.4)
  expect rig.drain() == [:canceled(go, :removed)]
}

test "a press at a wide panel's center outlasts a turn that swings its ends a long way" {
  var rig = Rig([wide(0.0, button_x: 0.0)])
  rig.trace([(0.0, 0.0, -0.6), (0.0, 0.0, -0.72)])
  rig.scene.put(wide(10.0, button_x: 0.0))
  rig.trace([(0.0, 0.0, -0.72), (0.0, 0.0, -0.6)])
  expect rig.drain() == [:pressed(go), :activated(go)]
}
