// Where a pinch lands. Closing the fingers shifts the ray, here by up to 16 cm or 4.6 degrees.

import random { Rng }
import thinair { Button, Hand, Panel, Settings, Target, Vec3 }
import vectors { vec2, vec3 }
import ./kit/checks { click, is_near, total_scroll }
import ./kit/hands { hand_aiming, hand_toward, open, ray, shut }
import ./kit/panels { keypad, left, next, page, right, scrolling_keypad }
import ./kit/rig { Rig }
import ./kit/room { Board, between, jitter, leaning, random_board, random_settings, spot_in }
import ./kit/walk { Walk, walk_open, walk_shut }

test "a pinch presses the key that was aimed at, though closing turns the ray off it" {
  var rig = Rig([scrolling_keypad()])
  rig.aim([(0.05, 0.0, open), (0.05, 0.0, open)])
  rig.aim([(0.05, 0.0, open), (0.05, -0.16, shut), (0.05, 0.0, open)], each(1, 3, 15, 60, 150))
  expect rig.drain() == click(right)
}

test "with the correction turned off, a pinch that shifts the ray off its key misses" {
  var rig = Rig([keypad()], Settings { max_aim_shift: 0.0 })
  rig.aim([(0.05, 0.0, open), (0.05, -0.16, shut), (0.05, 0.0, open)])
  expect rig.drain() == []
}

test "a shaky pinch lands within 2 cm of its aim, whichever way it turns the ray" (seed: u32) {
  var rig = Rig([scrolling_keypad()]), rng = random.new(seed)
  shift = vec2(rng.float() - 0.5, rng.float() - 0.5) * 0.2
  steps = 5 + rng.below(40)
  for step in -2 * steps..=steps {
    // The fingers rest, and then close and open smoothly.
    phase = max(1.0 - F64(step.abs()) / F64(steps), 0.0)
    done = phase * phase * (3.0 - 2.0 * phase)
    shake = [rng.float(), rng.float(), rng.float()].map(x => x - 0.5)
    at = vec2(0.05, 0.0) + shift * done + vec2(shake[0], shake[1]) * 0.005
    rig.show(hand_aiming(at.x, at.y, open + (shut - open) * done + shake[2] * 0.001))
    if rig.view().push is not none {
      expect rig.view().cursor is some(cursor) and (cursor.point - vec2(0.05, 0.0)).length() < 0.02
    }
  }

  expect rig.drain() == click(right)
}

test "the hover goes back to the key that a corrected pinch presses" {
  var rig = Rig()
  rig.aim([(0.05, 0.0, open), (-0.05, 0.0, shut)])
  expect rig.drain_all().last_items(3)
    == [:hover_ended(left), :hover_started(right), :pressed(right)]
}

test "a pinch that was aimed at nothing doesn't drift onto a key" {
  var rig = Rig([Panel { ..keypad(), size: vec2(0.2, 0.1) }])
  rig.aim([(0.05, 0.1, open), (0.05, 0.0, shut), (0.05, 0.1, open)])
  expect rig.drain() == []
}

test "fingers that pause half closed can be aimed again" {
  var rig = Rig()
  rig.aim([(-0.05, 0.0, open), (-0.05, 0.0, 0.025), (0.05, 0.0, 0.025), (0.05, -0.06, shut)])
  expect rig.drain() == [:pressed(right)]
}

test "a second pinch, straight after the first, has its own aim" {
  var rig = Rig()
  rig.aim([(-0.05, 0.0, open), (-0.05, -0.1, shut), (-0.05, -0.05, 0.031)], 8)
  rig.aim([(-0.05, -0.05, 0.031), (0.05, 0.0, open), (0.05, -0.1, shut)], 8)
  expect rig.drain() == [:pressed(left), :activated(left), :pressed(right)]
}

test "a hand that sweeps a long way as it pinches presses where it gets to" {
  var rig = Rig()
  rig.aim([(-0.5, 0.0, open), (0.05, 0.0, 0.014)])
  expect rig.drain() == [:pressed(right)]
}

test "the aim stays on its key while the user walks along with the panel" {
  var rig = Rig()
  for step in 0..=20 {
    done = F64(step) / 20.0
    walked = vec3(0.3 * done, 0.0, 0.0)
    rig.scene.put(Panel { ..keypad(), center: walked })
    hand = hand_aiming(0.05, -0.1 * done, open + (shut - open) * done)
    rig.show(Hand { ..hand, knuckle: hand.knuckle + walked, shoulder: hand.shoulder + walked })
  }

  expect rig.drain() == [:pressed(right)]
}

test "a panel that has come up in front gets in the way of the earlier aim" {
  var rig = Rig()
  rig.aim([(0.05, 0.0, open), (0.05, 0.0, 0.02)])
  rig.scene.put(Panel { ..keypad("cover", 0.5), buttons: [] })
  rig.aim([(0.05, 0.0, shut)])
  expect rig.drain() == [] and rig.view().cursor?.panel == "cover"
}

test "a shift of up to about 5 degrees is undone, and a larger one isn't" {
  (degrees, is_undone) = each((5.1, true), (5.2, false))
  shifted = -2.0 * degrees.to_radians().tan()
  var rig = Rig()
  rig.aim([(0.0, 0.0, open), (0.0, shifted, shut)], 1)
  expect is_near(rig.view().cursor?.position, vec3(0.0, if is_undone { 0.0 } else { shifted }, 0.0))
}

test "fingers have to rest for over 100 ms before their aim counts again" {
  (rest, pressed) = each((100ms, left), (110ms, right))
  var rig = Rig()
  rig.aim([(-0.05, 0.0, open)])
  for _ in 0..=rest / 10ms { rig.aim([(0.05, 0.0, 0.025)]) }
  rig.aim([(0.05, 0.0, shut)])
  expect rig.drain() == [:pressed(pressed)]
}

test "fingers that close at under about 18 mm a second count as resting" {
  (pace, pressed) = each((0.0185, left), (0.018, right))
  var rig = Rig()
  for step in 0..=140 {
    rig.show(
      hand_aiming(if step < 30 { -0.05 } else { 0.05 }, 0.0, 0.04 - pace * F64(step) / 100.0)
    )
  }

  expect rig.drain() == [:pressed(pressed)]
}

test "fingers that turn back briefly without having pinched keep their first aim" {
  var rig = Rig()
  rig.aim([(-0.05, 0.0, open), (0.0, 0.0, 0.02), (0.05, 0.0, 0.035), (0.05, 0.0, shut)], 3)
  expect rig.drain() == [:pressed(left)]
}

test "fingers that take over 2 s to close only have the end of their shift undone" {
  var rig = Rig()
  for step in 0..=300 {
    rig.show(hand_aiming(if step < 90 { -0.05 } else { 0.05 }, 0.0, 0.105 - F64(step) * 0.000301))
  }

  expect rig.drain() == [:pressed(right)]
}

test "a pinch that takes 1.8 s to close lands on the key that it was aimed at" {
  keys = List.filled_by(9, i => {
    Button { id: "{i - 4}", center: vec2(0.08 * F64(i - 4), 0.0), size: vec2(0.08, 0.08) }
  })

  var rig = Rig([Panel { ..page(), buttons: keys }])
  rig.point(0.0, 0.0, List.filled(20, 0.08))
  for step in 1..=180 {
    done = F64(step) / 180.0
    rig.point(0.14 * done, 0.0, [0.08 - 0.07 * done])
  }

  rig.point(0.14, 0.0, [0.04])
  center = Target { panel: "page", button: "0" }
  expect rig.drain() == click(center)
}

test "an aim is remembered for 2 s before the last sample, and no longer" {
  (age, pressed) = each((2s, left), (2010ms, right))
  var rig = Rig()

  // Each sample is narrower than the last by more than the noise, so any of them can be the aim.
  steps = age / 10ms
  for step in 0..=steps {
    gap = 0.02 + 0.0021 * F64(steps - step)
    rig.show(hand_aiming(if step == 0 { -0.05 } else { 0.05 }, 0.0, gap))
  }

  rig.show(hand_aiming(0.05, 0.0, shut))
  expect rig.drain() == [:pressed(pressed)]
}

test "a panel that's behind the hand doesn't get in the way of the earlier aim" {
  var rig = Rig([keypad(), keypad("passed", each(1.7, 2.2))])
  rig.aim([(0.05, 0.0, open), (0.05, -0.1, shut)])
  expect rig.drain() == [:pressed(right)]
}

test "the shift is undone if closing the fingers takes the hand from near to far" {
  // The fingertip curls back from 9 cm off a watch face to 16.
  watch = Panel { id: "watch", center: vec3(0.05, 0.0, 1.35), size: vec2(0.02, 0.02) }
  var rig = Rig([keypad(), watch])
  for step in 0..=20 {
    done = F64(step) / 20.0
    index_tip = vec3(0.05, 0.0, 1.44 + 0.07 * done)
    thumb_tip = index_tip + vec3(0.0, open - 0.046 * done, 0.0)
    rig.show(Hand { ..hand_aiming(0.05 - 0.1 * done, 0.0, open), index_tip, thumb_tip })
  }

  expect rig.drain() == [:pressed(right)]
}

test "a pinch from any side activates what it was aimed at before it closed" (seed: u32) {
  var walk = Walk(seed)
  (spot, button) = walk.choose_button()
  target = Target { panel: "pad", button: button.id }
  distance = between(1.0, 4.0, edit walk.rng)
  shoulder = Vec3.of(spot, 0.0) + leaning(65.0.to_radians(), edit walk.rng) * distance
  shifted = spot + spot_in(vec2(1.0, 1.0), edit walk.rng) * (distance * walk.settings.max_aim_shift)

  walk.move_ray(shoulder, (spot, walk_open), (shifted, walk_shut))
  expect walk.rig.drain() == [:pressed(target)]
  expect is_near(walk.rig.view().cursor?.position, walk.board.to_world(Vec3.of(spot, 0.0)))
  expect walk.rig.depth_of("pad", button.id) == button.travel
  if each(false, true) { walk.blink() }
  walk.move_ray(shoulder, (shifted, walk_shut), (spot, walk_open))
  expect walk.rig.drain() == [:activated(target)]
}

test "a pinch lands on its aim, wherever the fingertip was as it began to close" (seed: u32) {
  var walk = Walk(seed)
  (spot, button) = walk.choose_button()
  shoulder = Vec3.of(spot, 0.0) + leaning(45.0.to_radians(), edit walk.rng) * 1.0
  shifted = spot + spot_in(vec2(1.0, 1.0), edit walk.rng) * walk.settings.max_aim_shift
  steps = 1 + walk.rng.below(10)
  for step in 0..=steps {
    // The hand may turn near or far at any sample, and is far as the pinch closes.
    done = F64(step) / F64(steps)
    height = if step == steps { 0.25 } else { between(0.02, 0.25, edit walk.rng) }
    gap = if step == steps { walk_shut } else { walk_open - 0.045 * done }
    index_tip = Vec3.of(spot, height)
    knuckle = shoulder.mix(Vec3.of(spot.mix(shifted, done), 0.0), 0.5)
    thumb_tip = index_tip + vec3(gap, 0.0, 0.0)
    walk.show(Hand { index_tip, thumb_tip, knuckle, shoulder, confidence: 1.0 })
  }

  expect walk.rig.drain() == [:pressed(Target { panel: "pad", button: button.id })]
  expect is_near(walk.rig.view().cursor?.position, walk.board.to_world(Vec3.of(spot, 0.0)))
}

// In these, one pinch follows another on a row of keys.

// Keys that are 8 cm square, with the first at the center of the page.
fn keyboard(ids: [Str]) -> Panel {
  buttons = List.filled_by(ids.size, i => {
    Button { id: ids[i], center: vec2(0.08 * F64(i), 0.0), size: vec2(0.08, 0.08) }
  })

  Panel { ..page("keys"), buttons }
}

fn on_keys(button: Str) -> Target { Target { panel: "keys", button } }

test "a quick second pinch activates its own key, with samples 33 ms apart" {
  var rig = Rig([keyboard(["a", "b"])])
  first = List.filled(10, (0.0, 0.06)) + [(0.0, 0.045), (0.0, 0.01), (0.0, 0.01), (0.04, 0.022)]
  second = [(0.08, 0.035), (0.08, 0.022), (0.08, 0.01), (0.08, 0.01), (0.08, 0.04)]
  for (x, gap) in first + second {
    rig.hands[0] = ray(x, 0.0, gap)
    rig.frame(33ms)
  }

  expect rig.drain() == click(on_keys("a")) + click(on_keys("b"))
}

test "a second pinch activates its own key, though the fingers never stop between the two" {
  (samples, between_them) = (each(3..=10), each(0.035, 0.045))
  var rig = Rig([keyboard(["a", "b"])])
  rig.point(0.0, 0.0, List.filled(20, 0.06))
  rig.glide(vec3(0.0, 0.0, 0.06), vec3(0.0, 0.0, 0.005), samples)
  rig.glide(vec3(0.0, 0.0, 0.005), vec3(0.08, 0.0, between_them), samples)
  rig.glide(vec3(0.08, 0.0, between_them), vec3(0.08, 0.0, 0.005), samples)
  rig.glide(vec3(0.08, 0.0, 0.005), vec3(0.08, 0.0, 0.06), samples)
  expect rig.drain() == click(on_keys("a")) + click(on_keys("b"))
}

test "a quick second pinch has its own aim, after one that was on no panel" {
  var rig = Rig([Panel { ..keyboard(["a", "b"]), size: vec2(0.24, 0.24) }])
  rig.point(0.16, 0.0, List.filled(20, 0.06) + [0.01])
  expect rig.view().cursor is none
  rig.point(0.08, 0.0, [0.035, 0.01, 0.04])
  expect rig.drain() == click(on_keys("b"))
}

test "each pinch in a run lands where I pointed as my fingers began to close for it" (seed: u32) {
  ids = ["a", "b", "c"]
  var rng = random.new(seed), rig = Rig([keyboard(ids)]), pose = vec3(0.0, 0.0, 0.005)
  period = each(2ms, 10ms, 33ms)
  for _ in 0..20 {
    // A fourth of the pinches are on the bare panel, and half follow the least opening there is.
    key = rng.below(4)
    aim = 0.08 * F64(key) + between(-0.03, 0.03, edit rng)
    widest = if rng.below(2) == 0 { 0.030001 } else { between(0.030001, 0.07, edit rng) }
    opened = vec3(aim, 0.0, widest)
    rig.glide(pose, opened, 1 + rng.below(7), period)
    rig.glide(opened, opened, rng.below(3), period)
    _ = rig.drain()

    // Each sample is narrower than the last by more than the noise, and shifts the ray.
    gap = between(0.0, 0.014999, edit rng)
    pose = vec3(aim + between(-1.0, 1.0, edit rng) * min(5.0 * (widest - gap), 0.17), 0.0, gap)
    rig.glide(opened, pose, 1 + rng.below(7), period)
    rig.glide(pose, pose, rng.below(3), period)
    expect is_near(rig.view().cursor?.position, vec3(aim, 0.0, -2.0))
    expect rig.drain() == if ids.get(key) is some(id) { [:pressed(on_keys(id))] } else { [] }
  }
}

// In these, the scene changes under a hand that's about to pinch.

fn dialog() -> Panel { page("dialog", "delete", -1.8) }

const delete = Target { panel: "dialog", button: "delete" }

fn Rig.begin_to_close(edit self) {
  @point(0.0, 0.0, List.filled(20, 0.06) + [0.05, 0.04, 0.03, 0.02])
}

fn Rig.close_and_open(edit self) { @point(0.0, 0.0, [0.01, 0.005, 0.02, 0.04]) }

test "a pinch doesn't press a dialog or a button that comes up as the fingers close" {
  var rig = Rig([page()])
  rig.begin_to_close()
  rig.scene.put(each(dialog(), page(button: "buy")))
  rig.close_and_open()
  expect rig.drain() == []
}

test "a pinch doesn't press what was behind a dialog that goes as the fingers close" {
  var rig = Rig([page(), dialog()])
  rig.begin_to_close()
  if each(true, false) {
    _ = rig.scene.remove("dialog")
  } else {
    rig.scene.put(Panel { ..dialog(), center: vec3(3.0, 0.0, -1.8) })
  }

  rig.close_and_open()
  expect rig.drain() == []
}

test "a pinch that was aimed at no button presses none" {
  var rig = Rig(if each(true, false) { [] } else { [Panel { ..page(), buttons: [] }] })
  rig.begin_to_close()
  rig.scene.put(page())
  rig.close_and_open()
  expect rig.drain() == []
}

test "a pinch presses a dialog that came up before the fingers began to close" {
  var rig = Rig([page()])
  rig.point(0.0, 0.0, List.filled(20, 0.06))
  expect rig.view().hovered == next
  rig.scene.put(dialog())
  rig.point(0.0, 0.0, List.filled(30, 0.06))
  rig.begin_to_close()
  rig.close_and_open()
  expect rig.drain() == click(delete)
}

test "a pinch can scroll a dialog that comes up as the fingers close" {
  var rig = Rig([page()])
  rig.begin_to_close()
  rig.scene.put(Panel { ..dialog(), scrolling: :vertical })
  rig.point(0.0, 0.0, [0.01])
  rig.point(0.0, 0.2, [0.01, 0.04])
  (total, others) = total_scroll(rig.drain())
  expect others == [:scroll_started("dialog"), :scroll_ended("dialog")]
  expect (total.y - 0.18).abs() < 1e-9
}

test "a hand that turns a long way as it closes presses a dialog that has just come up there" {
  var rig = Rig([page()])
  rig.point(0.3, 0.0, [0.06, 0.06, 0.04, 0.02])
  rig.scene.put(dialog())
  rig.close_and_open()
  expect rig.drain() == click(delete)
}

// Puts a panel near a board, or moves it, or changes its buttons, or takes it away.
fn Rig.shuffle(edit self, near: Board, edit rng: Rng) {
  other = random_board(["one", "two"][rng.below(2)], edit rng)
  center = near.center + jitter([0.0, 0.05, 0.5][rng.below(3)], edit rng)
  if rng.below(4) == 0 {
    _ = @scene.remove(other.id)
  } else {
    @scene.put(Board { ..other, center, angles: near.angles }.panel())
  }
}

test "whatever changes as a still hand closes, it activates what it was over, or nothing" (
  seed: u32,
) {
  var rng = random.new(seed)
  var rig = Rig([], random_settings(edit rng))
  board = random_board("one", edit rng)
  shoulder = board.to_world(leaning(0.7, edit rng) * 3.0)
  spot = board.to_world(Vec3.of(spot_in(vec2(0.2, 0.2), edit rng), 0.0))
  for _ in 0..20 {
    rig.shuffle(board, edit rng)
    rig.show(hand_toward(shoulder, spot, 0.06))
    aimed = rig.view().hovered
    before = rig.scene
    for gap in [0.05, 0.04, 0.03, 0.021, 0.005] {
      if rng.below(4) == 0 { rig.shuffle(board, edit rng) }
      rig.show(hand_toward(shoulder, spot, gap))
    }

    rig.show(hand_toward(shoulder, spot, 0.06))
    events = rig.drain()
    expected = if aimed is some(target) { click(target) } else { [] }
    is_changed = ["one", "two"].any(id => rig.scene.get(id) != before.get(id))
    expect events == expected or (is_changed and events == [])
  }
}
