// A panel hides a button, but isn't one that the finger can land on.

import random
import thinair { Event, Hand, Panel, Target }
import vectors { vec2, vec3 }
import ./kit/checks { click, is_near }
import ./kit/hands { hand_at }
import ./kit/panels { keypad, right }
import ./kit/rig { Rig }
import ./kit/room { Board, between, random_board }

fn cover(z: F64) -> Panel { Panel { ..keypad("cover", z), buttons: [] } }

test "a poke doesn't press a button that a popup was laid on at the last moment" {
  var rig = Rig()
  rig.trace([(0.05, 0.0, 0.05), (0.05, 0.0, each(0.003, -0.003))])
  rig.scene.put(cover(each(0.0, 0.001)))
  rig.tip(0.05, 0.0, -0.02)
  expect rig.drain() == [] and is_near(rig.view().fingertip, vec3(0.05, 0.0, 0.0))
  rig.tip(0.05, 0.0, 0.05)
  expect rig.drain() == []
}

test "a poke doesn't press through a panel that came up during a dropout" {
  var rig = Rig()
  rig.tip(0.05, 0.0, 0.03)
  rig.scene.put(cover(0.01))
  rig.show(none)
  rig.trace([(0.05, 0.0, -0.02), (0.05, 0.0, 0.05)])
  expect rig.drain() == []
}

test "a finger doesn't hover or press through the back of a panel" {
  var rig = Rig([keypad(), Panel { ..cover(0.02), facing: vec3(0.0, 0.0, -1.0) }])
  rig.trace([(0.05, 0.0, 0.1), (0.05, 0.0, -0.02), (0.05, 0.0, 0.1)], each(1, 20))
  expect rig.drain_all() == []
}

test "a press that has begun outlasts a popup" {
  var rig = Rig()
  rig.trace([(0.05, 0.0, 0.05), (0.05, 0.0, -0.02)])
  rig.scene.put(cover(0.0))
  rig.trace([(0.05, 0.0, -0.02), (0.05, 0.0, 0.05)])
  expect rig.drain() == click(right)
}

test "a covered button is never pressed, whenever its cover came and whichever way that faces" (
  seed: u32,
) {
  var rng = random.new(seed)
  var board = random_board("pad", edit rng)
  board.buttons.truncate(1)
  board.buttons[0].center = vec2(0.0, 0.0)
  target = Target { panel: "pad", button: "a" }
  var rig = Rig([board.panel()])

  // The same panel is no cover if it's off to one side, or is a back in the button's own plane.
  is_aside = each(false, true)
  height = [0.0, 0.000016, 0.001, between(0.0, 0.24, edit rng)][rng.below(4)]
  center = board.to_world(vec3(if is_aside { 0.7 } else { 0.0 }, 0.0, height))
  var lid = Board { ..board, id: "lid", center, buttons: [] }
  is_reversed = rng.below(2) == 0
  if is_reversed { lid.angles.x += 180.0.to_radians() }

  heights = [0.3, 0.1, 0.02, 0.004, -0.0005, -0.04, 0.3]
  arrival = rng.below(6)
  for step, z in heights {
    if step == arrival { rig.scene.put(lid.panel()) }
    if step < 6 and rng.below(3) == 0 { rig.show(none) }
    rig.show(board.place(hand_at(0.0, 0.0, z)))
  }

  is_clear = is_aside or (is_reversed and height <= 0.00005)
  expected: List<Event> = if is_clear { click(target) } else { [] }
  expect rig.drain() == expected
}

test "a panel hides nothing unless it's both over the button and in my way" {
  (center, shoulder) =
    each((vec3(0.05, 0.0, 0.1), vec3(0.6, 0.0, 0.2)), (vec3(0.35, 0.0, 0.1), vec3(0.65, 0.0, 0.2)))

  var rig = Rig([keypad(), Panel { ..cover(0.0), center, size: vec2(0.1, 0.1) }])
  for z in [0.05, -0.02, 0.05] { rig.show(Hand { ..hand_at(0.05, 0.0, z), shoulder }) }
  expect rig.drain() == click(right)
}

test "a panel that's far enough out to be reached right through hides nothing" {
  (height, is_pressed) = each((0.249, false), (0.251, true))
  var rig = Rig([keypad(), cover(height)])
  rig.trace([(0.05, 0.0, 0.05), (0.05, 0.0, -0.02)])
  expect rig.drain().has(:pressed(right)) == is_pressed
}
