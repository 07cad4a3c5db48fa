// The events of a scroll, which are the same with content or without.

import thinair { Event, Panel, Scrolling, Target, Vec3 }
import vectors { vec2 }
import ./kit/checks { one_scroll, total_scroll }
import ./kit/panels { keypad, right, scrolling_keypad }
import ./kit/rig { Rig, pressing_right }
import ./kit/room { between, leaning }
import ./kit/walk { Walk, walk_open, walk_shut }

test "a scroll follows a finger exactly, along the ways that its panel scrolls" {
  (scrolling, expected) = each(
    (Scrolling.vertical, vec2(0.0, 0.1)),
    (Scrolling.horizontal, vec2(-0.15, 0.0)),
    (Scrolling.both, vec2(-0.15, 0.1)),
  )

  var rig = Rig([Panel { ..keypad(), scrolling }])
  path = [(0.05, 0.0, 0.05), (0.05, 0.0, -0.002), (-0.1, 0.1, -0.002), (-0.1, 0.1, 0.05)]
  rig.trace(path, each(1, 5, 100))
  (total, others) = total_scroll(rig.drain())
  expect others == one_scroll and (total - expected).length() < 1e-9
}

test "a press that turns into a scroll is canceled, even if the finger comes back" {
  var rig = pressing_right([scrolling_keypad()])
  rig.trace([(0.05, 0.0, -0.02), (0.05, 0.03, -0.02), (0.05, 0.0, -0.02), (0.05, 0.0, 0.05)])
  (total, others) = total_scroll(rig.drain())
  expect others == [Event.canceled(right, :became_scroll)] + one_scroll and total.length() < 1e-9
}

test "a finger that leaves by the edge scrolls as far as the edge" {
  way = each(1.0, -1.0)
  var rig = pressing_right([scrolling_keypad()])
  rig.trace([(0.05, 0.0, -0.02), (0.05, 0.5 * way, -0.02)], each(1, 100))
  (total, others) = total_scroll(rig.drain())
  expect others.last_items(2) == one_scroll and (total.y - 0.2 * way).abs() < 1e-9
}

test "a drag, near or far, scrolls by as much as it moved and activates nothing" (seed: u32) {
  var walk = Walk(seed)
  (scrolling, ways) = each(
    (Scrolling.horizontal, vec2(1.0, 0.0)),
    (Scrolling.vertical, vec2(0.0, 1.0)),
    (Scrolling.both, vec2(1.0, 1.0)),
  )

  (from, button) = walk.choose_button()
  walk.board.scrolling = scrolling
  walk.board.size = vec2(2.0, 2.0)
  movement = vec2(each(-0.5, 0.5), between(0.4, 0.6, edit walk.rng))
  to = from + movement
  if each(true, false) {
    walk.move_tip(Vec3.of(from, 0.05), Vec3.of(from, -0.04))
    walk.move_tip(Vec3.of(from, -0.04), Vec3.of(to, -0.04))
    walk.move_tip(Vec3.of(to, -0.04), Vec3.of(to, 0.05))
  } else {
    shoulder = Vec3.of(from, 0.0) + leaning(45.0.to_radians(), edit walk.rng) * 2.0
    walk.move_ray(shoulder, (from, walk_open), (from, walk_shut))
    walk.move_ray(shoulder, (from, walk_shut), (to, walk_shut))
    walk.move_ray(shoulder, (to, walk_shut), (to, walk_open))
  }

  (total, others) = total_scroll(walk.rig.drain())
  expect (total - movement * ways).length() < 1e-9
  expect others.size == 4 and others[0] == :pressed(Target { panel: "pad", button: button.id })
  expect others[1] is :canceled(_, :became_scroll | :slid_off)
  expect others[2..] == [Event.scroll_started("pad"), :scroll_ended("pad")]
}
