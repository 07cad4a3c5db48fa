// In these, closing the fingers drags the ray down by up to 16 cm at the panel, or 4.6 degrees.

import random
import thinair { Button, Hand, Panel, Settings, Target }
import vectors { vec2, vec3 }
import ./kit/checks { click, is_near, total_scroll }
import ./kit/hands { hand_aiming }
import ./kit/panels { keypad, left, page, right, scrolling_keypad }
import ./kit/rig { Rig }

const open = 0.06
const shut = 0.003

test "a pinch presses the key that was aimed at, though closing turns the ray off it" {
  var rig = Rig([scrolling_keypad()])
  rig.aim([(0.05, 0.0, open), (0.05, 0.0, open)])
  rig.aim([(0.05, 0.0, open), (0.05, -0.16, shut), (0.05, 0.0, open)], each(1, 3, 15, 60, 150))
  expect rig.drain() == click(right)
}

test "with the correction turned off, the same pinch misses" {
  var rig = Rig([keypad()], Settings { max_aim_shift: 0.0 })
  rig.aim([(0.05, 0.0, open), (0.05, -0.16, shut), (0.05, 0.0, open)])
  expect rig.drain() == []
}

test "a shaky pinch lands within 2 cm of its aim, whichever way it turns the ray" (seed: u32) {
  var rig = Rig([scrolling_keypad()]), rng = random.new(seed)
  shift = vec2(rng.float() - 0.5, rng.float() - 0.5) * 0.2
  steps = 5 + rng.below(40)
  for step in -2 * steps..=steps {
    // The fingers rest, and then close and open smoothly.
    phase = max(1.0 - F64(step.abs()) / F64(steps), 0.0)
    done = phase * phase * (3.0 - 2.0 * phase)
    shake = [rng.float(), rng.float(), rng.float()].map(x => x - 0.5)
    at = vec2(0.05, 0.0) + shift * done + vec2(shake[0], shake[1]) * 0.005
    rig.show(hand_aiming(at.x, at.y, open + (shut - open) * done + shake[2] * 0.001))
    if rig.view().push is not none {
      expect rig.view().cursor is some(cursor) and (cursor.point - vec2(0.05, 0.0)).length() < 0.02
    }
  }

  expect rig.drain() == click(right)
}

test "the hover goes back to the key that's pressed" {
  var rig = Rig()
  rig.aim([(0.05, 0.0, open), (-0.05, 0.0, shut)])
  expect rig.drain_all().last_items(3)
    == [:hover_ended(left), :hover_started(right), :pressed(right)]
}

test "a pinch that was aimed at nothing doesn't drift onto a key" {
  var rig = Rig([Panel { ..keypad(), size: vec2(0.2, 0.1) }])
  rig.aim([(0.05, 0.1, open), (0.05, 0.0, shut), (0.05, 0.1, open)])
  expect rig.drain() == []
}

test "fingers that pause half closed can be aimed again" {
  var rig = Rig()
  rig.aim([(-0.05, 0.0, open), (-0.05, 0.0, 0.025), (0.05, 0.0, 0.025), (0.05, -0.06, shut)])
  expect rig.drain() == [:pressed(right)]
}

test "a second pinch, straight after the first, has its own aim" {
  var rig = Rig()
  rig.aim([(-0.05, 0.0, open), (-0.05, -0.1, shut), (-0.05, -0.05, 0.031)], 8)
  rig.aim([(-0.05, -0.05, 0.031), (0.05, 0.0, open), (0.05, -0.1, shut)], 8)
  expect rig.drain() == [:pressed(left), :activated(left), :pressed(right)]
}

test "a hand that sweeps a long way as it pinches presses where it gets to" {
  var rig = Rig()
  rig.aim([(-0.5, 0.0, open), (0.05, 0.0, 0.014)])
  expect rig.drain() == [:pressed(right)]
}

test "the aim stays on its key while the user walks along with the panel" {
  var rig = Rig()
  for step in 0..=20 {
    done = F64(step) / 20.0
    walked = vec3(0.3 * done, 0.0, 0.0)
    rig.scene.put(Panel { ..keypad(), center: walked })
    hand = hand_aiming(0.05, -0.1 * done, open + (shut - open) * done)
    rig.show(Hand { ..hand, knuckle: hand.knuckle + walked, shoulder: hand.shoulder + walked })
  }

  expect rig.drain() == [:pressed(right)]
}

test "a panel that has come up in front gets in the way of the earlier aim" {
  var rig = Rig()
  rig.aim([(0.05, 0.0, open), (0.05, 0.0, 0.02)])
  rig.scene.put(Panel { ..keypad("cover", 0.5), buttons: [] })
  rig.aim([(0.05, 0.0, shut)])
  expect rig.drain() == [] and rig.view().cursor?.panel == "cover"
}

test "a drag starts from the aim, and letting go doesn't jog the list" {
  var rig = Rig([scrolling_keypad()])
  rig.aim([(0.05, 0.0, open), (0.05, -0.1, shut)], 1)
  expect is_near(rig.view().cursor?.position, vec3(0.05, 0.0, 0.0))
  rig.aim([(0.05, -0.1, shut), (0.05, -0.25, shut), (0.05, -0.15, open)], each(5, 20, 100))
  (total, others) = total_scroll(rig.drain())
  expect others.last() == :scroll_ended("pad") and (total.y + 0.15).abs() < 0.005
}

test "a shift of up to about 5 degrees is undone, and a larger one isn't" {
  (degrees, is_undone) = each((5.1, true), (5.2, false))
  shifted = -2.0 * degrees.to_radians().tan()
  var rig = Rig()
  rig.aim([(0.0, 0.0, open), (0.0, shifted, shut)], 1)
  expect is_near(rig.view().cursor?.position, vec3(0.0, if is_undone { 0.0 } else { shifted }, 0.0))
}

test "fingers have to rest for over 100 ms before their aim counts again" {
  (rest, pressed) = each((100ms, left), (110ms, right))
  var rig = Rig()
  rig.aim([(-0.05, 0.0, open)])
  for _ in 0..=rest / 10ms { rig.aim([(0.05, 0.0, 0.025)]) }
  rig.aim([(0.05, 0.0, shut)])
  expect rig.drain() == [:pressed(pressed)]
}

test "fingers that close at under about 18 mm a second count as resting" {
  (pace, pressed) = each((0.0185, left), (0.018, right))
  var rig = Rig()
  for step in 0..=140 {
    rig.show(
      hand_aiming(if step < 30 { -0.05 } else { 0.05 }, 0.0, 0.04 - pace * F64(step) / 100.0)
    )
  }

  expect rig.drain() == [:pressed(pressed)]
}

test "fingers that turn back briefly without having pinched keep their first aim" {
  var rig = Rig()
  rig.aim([(-0.05, 0.0, open), (0.0, 0.0, 0.02), (0.05, 0.0, 0.035), (0.05, 0.0, shut)], 3)
  expect rig.drain() == [:pressed(left)]
}

test "fingers that take over 2 s to close only have the end of their shift undone" {
  var rig = Rig()
  for step in 0..=300 {
    rig.show(hand_aiming(if step < 90 { -0.05 } else { 0.05 }, 0.0, 0.105 - F64(step) * 0.000301))
  }

  expect rig.drain() == [:pressed(right)]
}

test "a pinch that takes 1.8 s to close lands on the key that it was aimed at" {
  keys = List.filled_by(9, i => {
    Button { id: "{i - 4}", center: vec2(0.08 * F64(i - 4), 0.0), size: vec2(0.08, 0.08) }
  })

  var rig = Rig([Panel { ..page(), buttons: keys }])
  rig.point(0.0, 0.0, List.filled(20, 0.08))
  for step in 1..=180 {
    done = F64(step) / 180.0
    rig.point(0.14 * done, 0.0, [0.08 - 0.07 * done])
  }

  rig.point(0.14, 0.0, [0.04])
  center = Target { panel: "page", button: "0" }
  expect rig.drain() == click(center)
}

test "an aim is remembered for 2 s before the last sample, and no longer" {
  (age, pressed) = each((2s, left), (2010ms, right))
  var rig = Rig()

  // Each sample is narrower than the last by more than the noise, so any of them can be the aim.
  steps = age / 10ms
  for step in 0..=steps {
    gap = 0.02 + 0.0021 * F64(steps - step)
    rig.show(hand_aiming(if step == 0 { -0.05 } else { 0.05 }, 0.0, gap))
  }

  rig.show(hand_aiming(0.05, 0.0, shut))
  expect rig.drain() == [:pressed(pressed)]
}

test "a panel that's behind the hand doesn't get in the way of the earlier aim" {
  var rig = Rig([keypad(), keypad("passed", each(1.7, 2.2))])
  rig.aim([(0.05, 0.0, open), (0.05, -0.1, shut)])
  expect rig.drain() == [:pressed(right)]
}

test "opening the fingers by 3 cm excuses a turn of about 5 degrees" {
  (shifted, is_excused) = each((-0.17, true), (-0.19, false))
  var rig = Rig([scrolling_keypad()])
  rig.aim([(0.05, 0.0, open), (0.05, 0.0, shut), (0.05, shifted, shut + 0.03)], 1)
  expect rig.drain().has(:activated(right)) == is_excused
}

test "a ray that turns straight after the pinch closes is a drag" {
  var rig = Rig([scrolling_keypad()])
  rig.aim([(0.05, 0.0, open), (0.05, 0.0, 0.014), (0.05, 0.06, 0.014)], 1)
  expect rig.drain().has(:scroll_started("pad"))
}

test "the shift is undone if closing the fingers takes the hand from near to far" {
  // The fingertip curls back from 9 cm off a watch face to 16.
  watch = Panel { id: "watch", center: vec3(0.05, 0.0, 1.35), size: vec2(0.02, 0.02) }
  var rig = Rig([keypad(), watch])
  for step in 0..=20 {
    done = F64(step) / 20.0
    index_tip = vec3(0.05, 0.0, 1.44 + 0.07 * done)
    thumb_tip = index_tip + vec3(0.0, open - 0.046 * done, 0.0)
    rig.show(Hand { ..hand_aiming(0.05 - 0.1 * done, 0.0, open), index_tip, thumb_tip })
  }

  expect rig.drain() == [:pressed(right)]
}

test "fingers that begin to open during a brief loss don't jog the list" {
  var rig = Rig([scrolling_keypad()])
  rig.aim([(0.05, 0.0, open), (0.05, 0.0, shut), (0.05, -0.15, shut)])
  expect rig.drain().has(:scroll_started("pad"))
  rig.hide(each(50ms, 110ms, 190ms))
  rig.aim([(0.05, -0.07, 0.025)])
  expect rig.drain() == []
}

test "a drag goes on once fingers that loosened have rested for 100 ms" {
  var rig = Rig([scrolling_keypad()])
  rig.aim([(0.05, 0.0, open), (0.05, 0.0, shut), (0.05, -0.1, shut)])
  for _ in 0..10 { rig.aim([(0.05, -0.1, 0.02)]) }
  _ = rig.drain()
  rig.aim([(0.05, -0.15, 0.02)])
  (total, _) = total_scroll(rig.drain())
  expect (total.y + 0.05).abs() < 1e-9
}
