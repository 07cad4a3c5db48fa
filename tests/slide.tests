import thinair { Panel }
import vectors { vec2, vec3 }
import ./kit/checks { click, is_near, lost }
import ./kit/panels { keypad, left, right, scrolling_keypad }
import ./kit/rig { Rig, pressing_right }

test "sliding to the next key cancels the first, and doesn't press the second" {
  var rig = pressing_right()
  rig.trace([(0.05, 0.0, -0.02), (-0.05, 0.0, -0.02), (-0.05, 0.0, 0.05)], each(1, 5, 100))
  expect rig.drain() == [:canceled(right, :slid_off)]
}

test "sliding from the bare panel onto a key doesn't press it" {
  var rig = Rig()
  rig.trace([(0.05, 0.15, 0.05), (0.05, 0.15, -0.001), (0.05, 0.0, -0.001), (0.05, 0.0, -0.02)])
  rig.tip(0.05, 0.0, 0.05)
  expect rig.drain() == []
}

test "sliding within a key, or a little past its edge, keeps the press" {
  var rig = pressing_right()
  rig.trace([(0.05, 0.0, -0.02), (-0.01, 0.0, -0.02), (-0.01, 0.0, 0.05)], each(1, 5, 100))
  expect rig.drain() == [:activated(right)]
}

test "a slanting poke keeps its key, though it ends up behind the next" {
  var rig = Rig()
  rig.trace([(-0.06, 0.0, 0.05), (0.07, 0.0, -0.08), (-0.06, 0.0, 0.05)], each(1, 5, 100))
  expect rig.drain() == click(left)
}

test "a swipe that dips steeply through a key doesn't activate it" {
  var rig = Rig()
  rig.trace([(-0.06, 0.0, 0.05), (0.04, 0.0, -0.05), (0.14, 0.0, 0.05)], each(1, 5, 100))
  expect rig.drain() == lost(left, :slid_off)
}

test "where a fast finger goes after it has left doesn't matter" {
  var rig = pressing_right()
  rig.tip(-0.15, 0.0, 0.3)
  expect rig.drain() == [:activated(right)]
}

test "sliding off the panel frees the finger, even if the key overhangs it" {
  var rig = pressing_right([Panel { ..keypad(), size: vec2(0.12, 0.4) }])
  rig.trace([(0.05, 0.0, -0.02), (0.1, 0.0, -0.02)])
  expect rig.drain() == [:canceled(right, :slid_off)]
  expect rig.view().fingertip == vec3(0.1, 0.0, -0.02)
}

test "a key that's moved from under the finger cancels its press" {
  var rig = pressing_right(), moved = keypad()
  moved.buttons[1].center.y = 0.1
  rig.scene.put(moved)
  rig.tip(0.05, 0.0, 0.05)
  expect rig.drain() == [:canceled(right, :slid_off)]
}

test "a poke may slant by 56 degrees, and a flatter one slides" {
  (degrees, is_poke) = each((56.0, true), (57.0, false))
  across = degrees.to_radians().tan() * 0.06
  var rig = Rig()
  rig.trace([(0.05 + across, 0.0, 0.06), (0.05 - across, 0.0, -0.06)], each(1, 5, 100))
  expect rig.view().push?.target == if is_poke { some(right) } else { none }
}

test "a fingertip that has left its key's outline is held on the panel, and not under it" {
  (x, y, z) = each((-0.01, 0.0, -0.02), (0.05, 0.06, -0.02), (-0.04, 0.0, -0.1))
  var rig = pressing_right()
  rig.tip(x, y, z)
  expect rig.drain() == [] and rig.depth_of("pad", "right") == 0.008
  expect is_near(rig.view().fingertip, vec3(x, y, 0.0))
}

test "a finger that comes out over 24 mm from where it went in has slid" {
  (y, is_poke) = each((0.023, true), (0.025, false))
  var rig = pressing_right([scrolling_keypad()])
  rig.tip(0.05, y, 0.0051)
  expect rig.drain().has(:activated(right)) == is_poke
}
