// A wide panel turns, which moves its ends much farther than its center.

import random
import thinair { Button, Event, Panel, Settings, Target, Vec3 }
import vectors { vec2, vec3 }
import ./kit/checks { click, lost }
import ./kit/hands { hand_at, hand_toward }
import ./kit/rig { Rig }
import ./kit/room { jitter, random_board, spot_in }

fn wide(degrees: F64, button_x: F64 = 0.72) -> Panel {
  Panel {
    id: "wide",
    center: vec3(0.0, 0.0, -0.7),
    size: vec2(2.0, 0.6),
    facing: vec3(-degrees.to_radians().sin(), 0.0, degrees.to_radians().cos()),
    buttons: [Button { id: "go", center: vec2(button_x, 0.0), size: vec2(0.4, 0.3) }],
  }
}

const go = Target { panel: "wide", button: "go" }

test "a wide panel that snaps round and back doesn't press itself on a still finger" {
  is_seen = each(true, false)
  var rig = Rig([])
  for i, degrees in [0.0, 0.0, 27.0, 27.0, 27.0, 0.0, 0.0] {
    rig.scene.put(wide(degrees))
    rig.show(if is_seen or i != 2 { hand_at(0.65, 0.0, -0.4) } else { none })
  }

  expect rig.drain() == []
}

test "a wide panel that snaps off a finger cancels its press" {
  var rig = Rig([wide(27.0)])
  rig.trace([(0.65, 0.0, -0.3), (0.65, 0.0, -0.4)])
  expect rig.drain() == [:pressed(go)]
  rig.scene.put(wide(0.0))
  rig.hide(each(0ms, 30ms))
  rig.tip(0.65, 0.0, -0.4)
  expect rig.drain() == [:canceled(go, :removed)]
}

test "a press at a wide panel's center outlasts a turn that swings its ends a long way" {
  var rig = Rig([wide(0.0, button_x: 0.0)])
  rig.trace([(0.0, 0.0, -0.6), (0.0, 0.0, -0.72)])
  rig.scene.put(wide(10.0, button_x: 0.0))
  rig.trace([(0.0, 0.0, -0.72), (0.0, 0.0, -0.6)])
  expect rig.drain() == click(go)
}

type Stage = about_to_touch | poking | pinching

test "a turn is a jump just if it moves the spot under my finger too far" (seed: u32) {
  (stage, is_seen, is_too_far) = (each(Stage.all), each(true, false), each(true, false))
  var rng = random.new(seed)
  var board = random_board("wide", edit rng)
  board.size = vec2(4.0, 4.0)
  board.buttons = [Button { id: "go", center: vec2(0.0, 0.0), size: board.size }]
  spot = Vec3.of(spot_in(board.size, edit rng), 0.0)

  // It turns about its center, by under 30 degrees.
  var turned = copy board
  turned.angles += jitter(0.15, edit rng)
  step = (turned.to_world(spot) - board.to_world(spot)).length()
  var rig =
    Rig([board.panel()], Settings { max_panel_step: step * if is_too_far { 0.999 } else { 1.001 } })

  // The hand is carried along with the panel.
  poses = if stage == :pinching {
    [0.06, 0.005, 0.005, 0.06].map(gap => hand_toward(spot + vec3(0.0, 0.0, 2.0), spot, gap))
  } else {
    [0.05, if stage == :poking { -0.02 } else { 0.02 }, -0.02, 0.05].map(
      z => hand_at(spot.x, spot.y, z)
    )
  }

  for hand in poses[..2] { rig.show(board.place(hand)) }
  rig.scene.put(turned.panel())
  if not is_seen { rig.hide(20ms) }
  for hand in poses[2..] { rig.show(turned.place(hand)) }
  expected: List<Event> = match stage {
    :about_to_touch if is_too_far => []
    :poking if is_too_far => lost(go, :removed)
    else => click(go)
  }

  expect rig.drain() == expected
}

test "what counts is where the finger has got to, and not where it came from" {
  var rig = Rig([wide(0.0)])
  rig.tip(0.0, 0.0, -0.4)
  rig.scene.put(wide(27.0))
  rig.tip(0.65, 0.0, -0.4)
  expect rig.drain() == []

  rig = Rig([Panel { ..wide(0.0), scrolling: :horizontal }])
  rig.trace([(0.0, 0.0, -0.6), (0.0, 0.0, -0.72), (0.65, 0.0, -0.72)])
  _ = rig.drain()
  rig.scene.put(Panel { ..wide(10.0), scrolling: :horizontal })
  rig.tip(0.65, 0.0, -0.72)
  expect rig.drain() == [:scroll_ended("wide")]
}
