// Panels that move, change, appear and go while a hand is at them.

import math { pi }
import random
import thinair { Button, Event, Panel, Settings, Target, Vec3 }
import vectors { vec2, vec3 }
import ./kit/checks { click, lost, total_scroll }
import ./kit/hands { closed, finger, hand_at, hand_toward, open }
import ./kit/panels { keypad, menu, ok, right, scrolling_keypad }
import ./kit/rig { Rig, pinching_right, pressing_right }
import ./kit/room { jitter, leaning, random_board, spot_in }

test "a panel that goes cancels the press, and the rest of that poke presses nothing" {
  var rig = pressing_right([keypad(), keypad("behind", -0.05)])
  _ = rig.scene.remove("pad")
  rig.trace([(0.05, 0.0, -0.02), (0.05, 0.0, -0.1)])
  expect rig.view().fingertip == vec3(0.05, 0.0, -0.1)
  rig.scene.put(keypad())
  rig.tip(0.05, 0.0, 0.05)
  expect rig.drain() == [:canceled(right, :removed)]
  rig.tip(0.05, 0.0, -0.02)
  expect rig.drain() == [:pressed(right)]
}

test "a button that goes as the finger leaves isn't activated" {
  var rig = pressing_right()
  rig.scene.put(Panel { ..keypad(), buttons: [] })
  rig.tip(0.05, 0.0, 0.05)
  expect rig.drain() == [:canceled(right, :removed)]
}

test "a panel or a button that goes and comes back between two updates keeps its press" {
  var rig = pressing_right()
  if each(true, false) {
    _ = rig.scene.remove("pad")
  } else {
    rig.scene.put(Panel { ..keypad(), buttons: [] })
  }

  rig.scene.put(keypad())
  rig.tip(0.05, 0.0, 0.05)
  expect rig.drain() == [:activated(right)]
}

test "a panel that appears around a finger isn't pressed" {
  var rig = Rig([])
  rig.trace([(0.05, 0.0, 0.05), (0.05, 0.0, 0.01)])
  rig.scene.put(keypad())
  rig.trace([(0.05, 0.0, -0.01), (0.05, 0.0, -0.05), (0.05, 0.0, 0.05)])
  expect rig.drain() == []
}

test "a panel that jumps or flips across a still finger isn't pressed" {
  var rig = Rig()
  rig.tip(0.05, 0.0, 0.05)
  rig.scene.put(each(keypad(z: 0.11), Panel { ..keypad(), facing: vec3(0.0, 0.0, -1.0) }))
  rig.tip(0.05, 0.0, 0.05)
  expect rig.drain() == [] and rig.view().push is none
}

test "a panel that jumps or flips off a finger doesn't complete its press" {
  var rig = pressing_right()
  rig.scene.put(each(keypad(z: -0.11), Panel { ..keypad(), facing: vec3(0.0, 0.0, -1.0) }))
  rig.tip(0.05, 0.0, -0.02)
  expect rig.drain() == [:canceled(right, :removed)]
}

test "a panel that's carried along can be poked" {
  var rig = Rig()
  for i, height in [0.03, 0.01, -0.01, -0.02, 0.0, 0.03] {
    walked = F64(i) * -0.05
    rig.scene.put(keypad(z: walked))
    rig.tip(0.05, 0.0, walked + height)
  }

  expect rig.drain() == click(right)
}

test "a press follows a panel that turns by under 30 degrees, about x, y or z" {
  (degrees, is_jump) = each((29.9, false), (30.1, true))
  (sin, cos) = (degrees.to_radians().sin(), degrees.to_radians().cos())
  (facing, up) = each(
    (vec3(sin, 0.0, cos), vec3(0.0, 1.0, 0.0)),
    (vec3(0.0, -sin, cos), vec3(0.0, cos, sin)),
    (vec3(0.0, 0.0, 1.0), vec3(-sin, cos, 0.0)),
  )

  var rig = Rig()
  rig.trace([(0.005, 0.0, 0.05), (0.005, 0.0, -0.01)])
  expect rig.drain() == [:pressed(right)]
  rig.scene.put(Panel { ..keypad(), facing, up })
  rig.tip(0.005, 0.0, -0.01)
  expect rig.drain() == if is_jump { [:canceled(right, :removed)] } else { [] }
}

test "a turn is a jump from 30 degrees on, whichever way its axis points" (seed: u32) {
  var rng = random.new(seed)
  (degrees, is_jump) = each((29.9, false), (30.1, true), (180.0, true))
  axis = leaning(pi, edit rng)
  var rig = Rig()
  rig.trace([(0.005, 0.0, 0.05), (0.005, 0.0, -0.01)])
  expect rig.drain() == [:pressed(right)]
  rig.scene.put(Panel {
    ..keypad(),
    facing: rotated(keypad().facing, axis, degrees),
    up: rotated(keypad().up, axis, degrees),
  })

  rig.tip(0.005, 0.0, -0.01)
  expect rig.drain() == if is_jump { [:canceled(right, :removed)] } else { [] }
}

// This is Rodrigues' formula.
fn rotated(direction: Vec3, axis: Vec3, degrees: F64) -> Vec3 {
  (sin, cos) = (degrees.to_radians().sin(), degrees.to_radians().cos())
  direction * cos + axis.cross(direction) * sin + axis * (axis.dot(direction) * (1.0 - cos))
}

test "a panel that turns by 40 degrees about a slanting axis has jumped" {
  var rig = Rig()
  rig.trace([(0.005, 0.0, 0.05), (0.005, 0.0, -0.01)])
  expect rig.drain() == [:pressed(right)]

  // The axis is halfway between x and z.
  (facing, up) = (vec3(0.117, -0.455, 0.883), vec3(-0.455, 0.766, 0.455))
  rig.scene.put(Panel { ..keypad(), facing, up })
  rig.tip(0.005, 0.0, -0.01)
  expect rig.drain() == [:canceled(right, :removed)]
}

test "a panel that glides onto a still finger is pressed" {
  var rig = Rig()
  rig.tip(0.05, 0.0, 0.05)
  rig.scene.put(keypad(z: 0.099))
  rig.tip(0.05, 0.0, 0.05)
  expect rig.drain() == [:pressed(right)]
}

test "a change to a button's travel reaches the finger that's in it" {
  var rig = pressing_right(), changed = keypad()
  travel = each(0.002, 0.015)
  changed.buttons[1].travel = travel
  rig.scene.put(changed)
  rig.tip(0.05, 0.0, -0.02)
  expect rig.depth_of("pad", "right") == travel
  expect rig.view().fingertip == vec3(0.05, 0.0, -travel)
}

test "a change to how a panel scrolls reaches the finger that's on it" {
  (before, after) = each((keypad(), scrolling_keypad()), (scrolling_keypad(), keypad()))
  var rig = pressing_right([before])
  rig.scene.put(after)
  rig.trace([(0.05, 0.0, -0.02), (0.05, 0.04, -0.02), (0.05, 0.04, 0.05)])
  (_, others) = total_scroll(rig.drain())
  expect others
    == if after.scrolling == :off {
      [:activated(right)]
    } else {
      [:canceled(right, :became_scroll), :scroll_started("pad"), :scroll_ended("pad")]
    }
}

test "a poke whose panel went has no cursor, and doesn't scroll the panel if it comes back" {
  var rig = pressing_right([scrolling_keypad()])
  _ = rig.scene.remove("pad")
  rig.tip(0.05, 0.0, -0.02)
  rig.scene.put(scrolling_keypad())
  rig.trace([(0.05, 0.0, -0.02), (0.05, 0.1, -0.02)])
  expect rig.drain() == [:canceled(right, :removed)] and rig.view().cursor is none
}

test "a scroll stands still once its panel stops scrolling, and still activates nothing" {
  var rig = pressing_right([scrolling_keypad()])
  rig.tip(0.05, 0.03, -0.02)
  expect rig.drain().has(:scroll_started("pad"))
  rig.scene.put(keypad())
  rig.trace([(0.05, 0.03, -0.02), (0.05, 0.0, -0.02), (0.05, 0.0, 0.05)])
  expect rig.drain() == [:scroll_ended("pad")]
}

test "a key that's moved from under the finger cancels its press" {
  var rig = pressing_right(), moved = keypad()
  moved.buttons[1].center.y = 0.1
  rig.scene.put(moved)
  rig.tip(0.05, 0.0, 0.05)
  expect rig.drain() == [:canceled(right, :slid_off)]
}

test "a pinch doesn't move on to the panel behind one that goes" {
  var rig = pinching_right()
  rig.scene.put(keypad("behind", -0.05))
  _ = rig.scene.remove("pad")
  rig.aim([(0.05, 0.0, closed), (0.05, 0.0, open)])
  expect rig.drain() == [:canceled(right, :removed)]
}

// In these, a wide panel turns, which moves its ends much farther than its center.

fn wide(degrees: F64, button_x: F64 = 0.72) -> Panel {
  Panel {
    id: "wide",
    center: vec3(0.0, 0.0, -0.7),
    size: vec2(2.0, 0.6),
    facing: vec3(-degrees.to_radians().sin(), 0.0, degrees.to_radians().cos()),
    buttons: [Button { id: "go", center: vec2(button_x, 0.0), size: vec2(0.4, 0.3) }],
  }
}

const go = Target { panel: "wide", button: "go" }

test "a wide panel that snaps round and back doesn't press itself on a still finger" {
  is_seen = each(true, false)
  var rig = Rig([])
  for i, degrees in [0.0, 0.0, 27.0, 27.0, 27.0, 0.0, 0.0] {
    rig.scene.put(wide(degrees))
    rig.show(if is_seen or i != 2 { hand_at(0.65, 0.0, -0.4) } else { none })
  }

  expect rig.drain() == []
}

test "a wide panel that snaps off a finger cancels its press" {
  var rig = Rig([wide(27.0)])
  rig.trace([(0.65, 0.0, -0.3), (0.65, 0.0, -0.4)])
  expect rig.drain() == [:pressed(go)]
  rig.scene.put(wide(0.0))
  rig.hide(each(0ms, 30ms))
  rig.tip(0.65, 0.0, -0.4)
  expect rig.drain() == [:canceled(go, :removed)]
}

test "a press at a wide panel's center outlasts a turn that swings its ends a long way" {
  var rig = Rig([wide(0.0, button_x: 0.0)])
  rig.trace([(0.0, 0.0, -0.6), (0.0, 0.0, -0.72)])
  rig.scene.put(wide(10.0, button_x: 0.0))
  rig.trace([(0.0, 0.0, -0.72), (0.0, 0.0, -0.6)])
  expect rig.drain() == click(go)
}

type Stage = about_to_touch | poking | pinching

test "a turn is a jump just if it moves the spot under my finger too far" (seed: u32) {
  (stage, is_seen, is_too_far) = (each(Stage.all), each(true, false), each(true, false))
  var rng = random.new(seed)
  var board = random_board("wide", edit rng)
  board.size = vec2(4.0, 4.0)
  board.buttons = [Button { id: "go", center: vec2(0.0, 0.0), size: board.size }]
  spot = Vec3.of(spot_in(board.size, edit rng), 0.0)

  // It turns about its center, by under 30 degrees.
  var turned = copy board
  turned.angles += jitter(0.15, edit rng)
  step = (turned.to_world(spot) - board.to_world(spot)).length()
  var rig =
    Rig([board.panel()], Settings { max_panel_step: step * if is_too_far { 0.999 } else { 1.001 } })

  // The hand is carried along with the panel.
  poses = if stage == :pinching {
    [0.06, 0.005, 0.005, 0.06].map(gap => hand_toward(spot + vec3(0.0, 0.0, 2.0), spot, gap))
  } else {
    [0.05, if stage == :poking { -0.02 } else { 0.02 }, -0.02, 0.05].map(
      z => hand_at(spot.x, spot.y, z)
    )
  }

  for hand in poses[..2] { rig.show(board.place(hand)) }
  rig.scene.put(turned.panel())
  if not is_seen { rig.hide(20ms) }
  for hand in poses[2..] { rig.show(turned.place(hand)) }
  expected: List<Event> = match stage {
    :about_to_touch if is_too_far => []
    :poking if is_too_far => lost(go, :removed)
    else => click(go)
  }

  expect rig.drain() == expected
}

test "a panel's jump is measured where the finger has got to, and not where it came from" {
  var rig = Rig([wide(0.0)])
  rig.tip(0.0, 0.0, -0.4)
  rig.scene.put(wide(27.0))
  rig.tip(0.65, 0.0, -0.4)
  expect rig.drain() == []

  rig = Rig([Panel { ..wide(0.0), scrolling: :horizontal }])
  rig.trace([(0.0, 0.0, -0.6), (0.0, 0.0, -0.72), (0.65, 0.0, -0.72)])
  _ = rig.drain()
  rig.scene.put(Panel { ..wide(10.0), scrolling: :horizontal })
  rig.tip(0.65, 0.0, -0.72)
  expect rig.drain() == [:scroll_ended("wide")]
}

test "a jump is measured at the panel's nearest spot, if the fingertip is past its edge" {
  (width, expected) = each((0.3, click(ok)), (1.6, List<Event>()))
  panel = Panel { ..menu(), size: vec2(width, 0.2) }
  var rig = Rig([panel])
  rig.show(finger(0.6, 0.0, 0.3))
  rig.scene.put(Panel { ..panel, facing: rotated(panel.facing, panel.up, 15.0) })
  for z in [-0.01, 0.03] { rig.show(finger(0.0, 0.0, z)) }
  expect rig.drain() == expected
}
