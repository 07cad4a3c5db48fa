import math { pi }
import random
import thinair { Event, Panel, Scrolling }
import vectors { vec2 }
import ./kit/checks { click, total_scroll }
import ./kit/panels { keypad, right, scrolling_keypad }
import ./kit/rig { Rig, pressing_right }

const one_scroll: List<Event> = [:scroll_started("pad"), :scroll_ended("pad")]

test "content follows a finger exactly, along the ways that it scrolls" {
  (scrolling, expected) = each(
    (Scrolling.vertical, vec2(0.0, 0.1)),
    (Scrolling.horizontal, vec2(-0.15, 0.0)),
    (Scrolling.both, vec2(-0.15, 0.1)),
  )

  var rig = Rig([Panel { ..keypad(), scrolling }])
  path = [(0.05, 0.0, 0.05), (0.05, 0.0, -0.002), (-0.1, 0.1, -0.002), (-0.1, 0.1, 0.05)]
  rig.trace(path, each(1, 5, 100))
  (total, others) = total_scroll(rig.drain())
  expect others == one_scroll and (total - expected).length() < 1e-9
}

test "a press that turns into a scroll is canceled, even if the finger comes back" {
  var rig = pressing_right([scrolling_keypad()])
  rig.trace([(0.05, 0.0, -0.02), (0.05, 0.03, -0.02), (0.05, 0.0, -0.02), (0.05, 0.0, 0.05)])
  (total, others) = total_scroll(rig.drain())
  expect others == [Event.canceled(right, :became_scroll)] + one_scroll and total.length() < 1e-9
}

test "sliding across a list that scrolls up and down doesn't scroll it" {
  var rig = pressing_right([scrolling_keypad()])
  rig.trace([(0.05, 0.0, -0.02), (0.09, 0.005, -0.02), (0.09, 0.005, 0.05)])
  expect rig.drain() == [:activated(right)]
}

test "a slanting, shaky poke on a list is still a poke" (seed: u32) {
  var rig = Rig([scrolling_keypad()]), rng = random.new(seed)
  slant = rng.float() * 2.0 - 1.0
  for step in -40..=40 {
    z = F64(step.abs()) * 0.002 - 0.05
    shake = [rng.float(), rng.float(), rng.float()].map(x => (x - 0.5) * 0.002)
    rig.tip(0.05 + shake[0], z * slant + shake[1], z + shake[2])
  }

  expect rig.drain() == click(right)
}

test "a curved flick scrolls and activates nothing, however deep or fast" {
  depth = each(0.004, 0.015, 0.04)
  steps = each(3, 8, 100)
  var rig = Rig([scrolling_keypad()])
  rig.tip(0.05, -0.05, 0.02)
  for step in 0..=steps {
    done = F64(step) / F64(steps)
    rig.tip(0.05, -0.04 + 0.12 * done, -depth * (done * pi).sin())
  }

  rig.tip(0.05, 0.09, 0.02)
  (total, others) = total_scroll(rig.drain())
  expect total.y > 0.03 and others.last_items(2) == one_scroll
  expect not others.any(event => event is :activated(_))
}

test "a finger that leaves by the edge scrolls as far as the edge" {
  way = each(1.0, -1.0)
  var rig = pressing_right([scrolling_keypad()])
  rig.trace([(0.05, 0.0, -0.02), (0.05, 0.5 * way, -0.02)], each(1, 100))
  (total, others) = total_scroll(rig.drain())
  expect others.last_items(2) == one_scroll and (total.y - 0.2 * way).abs() < 1e-9
}

test "a scroll outlasts a brief loss, and ends with a long one or with its panel" {
  var rig = pressing_right([scrolling_keypad()])
  rig.tip(0.05, 0.0625, -0.02)
  _ = rig.drain()
  rig.hide(100ms)
  rig.tip(0.05, 0.125, -0.02)
  expect rig.drain() == [:scrolled("pad", vec2(0.0, 0.0625))]
  if each(true, false) { rig.hide(300ms) } else { _ = rig.scene.remove("pad") }
  rig.trace([(0.05, 0.125, -0.02), (0.05, 0.0, -0.02)])
  expect rig.drain() == [:scroll_ended("pad")]
}
