// What a loss of tracking does, and which samples count as lost.

import random
import thinair { BadSetting, Event, Hand, Panel, Pointer, Settings, Target, Vec3, View }
import vectors { vec2, vec3 }
import ./kit/checks { click, is_near, lost }
import ./kit/hands { closed, finger, hand_aiming, hand_at, open }
import ./kit/panels { keypad, menu, next, ok, page, right, scrolling_keypad }
import ./kit/rig { Rig, pinching_right, pressing_right }
import ./kit/room { jitter, leaning, random_board, spot_in }
import ./kit/walk { Walk, walk_open, walk_shut }

test "a press outlasts a brief loss, and stays as it was drawn" {
  var rig = pressing_right()
  before = rig.view()
  rig.hide(190ms)
  expect rig.view() == View { ..before, tracking: :interrupted }
  rig.tip(0.05, 0.0, -0.02)
  expect rig.view() == before and rig.drain() == []
  rig.tip(0.05, 0.0, 0.05)
  expect rig.drain() == [:activated(right)]
}

test "a press is canceled just after the grace period, however the hand was lost" {
  // Each of these would complete the press if it were believed.
  withdrawn = hand_at(0.05, 0.0, 0.05)
  unseen: List<Hand?> = [
    none,
    Hand { ..withdrawn, confidence: 0.49 },
    Hand { ..withdrawn, confidence: 0.0 },
    Hand { ..withdrawn, confidence: 0.0 / 0.0 },
    hand_at(0.0 / 0.0, 0.0, 0.05),
    hand_at(0.05, 0.0, F64.infinity()),
    Hand { ..withdrawn, shoulder: vec3(0.0 / 0.0, 0.0, 0.0) },
  ]

  sample = unseen[each(0..unseen.size)]
  var rig = pressing_right()
  for _ in 0..20 { rig.show(sample) }
  expect rig.drain() == []
  rig.show(sample)
  expect rig.drain() == [:canceled(right, :tracking_lost)]
  expect rig.view() == View {}
  rig.trace([(0.05, 0.0, -0.02), (0.05, 0.0, 0.05)])
  expect rig.drain() == []
}

test "a finger that left while it was unseen cancels its press" {
  var rig = pressing_right()
  rig.hide(each(10ms, 190ms))
  rig.tip(0.05, 0.0, 0.05)
  expect rig.drain() == [:canceled(right, :tracking_lost)]
}

test "a long wait between calls is a loss too" {
  var rig = pressing_right()
  rig.now += each(191ms, 1_000_000h)
  rig.tip(0.05, 0.0, each(0.05, -0.02))
  expect rig.drain() == [:canceled(right, :tracking_lost)]
}

test "a finger that went in while it was unseen presses nothing, there or behind" {
  var rig = Rig([keypad(), keypad("behind", -0.05)])
  rig.tip(0.05, 0.0, 0.02)
  rig.hide(50ms)
  rig.trace([(0.05, 0.0, -0.02), (0.05, 0.0, -0.1), (0.05, 0.0, 0.05)])
  expect rig.drain() == []
}

test "an approach outlasts a brief loss" {
  var rig = Rig()
  rig.tip(0.05, 0.0, 0.02)
  rig.hide(50ms)
  rig.trace([(0.05, 0.0, 0.002), (0.05, 0.0, -0.02)])
  expect rig.drain() == [:pressed(right)]
}

test "a hand with just enough confidence is tracked" {
  var rig = Rig()
  rig.show(Hand { ..hand_at(0.0, 0.0, 1.0), confidence: 0.5 })
  expect rig.view().tracking == :tracked
  expect rig.view().fingertip == vec3(0.0, 0.0, 1.0)
}

test "a reset cancels the press, and lets the clock start again" {
  var rig = pressing_right()
  expect rig.reset() == [:canceled(right, :reset), :hover_ended(right)]
  rig.now = 0s
  rig.tip(0.05, 0.0, 0.05)
  expect rig.drain() == []
}

test "a bad sample is refused, and changes nothing" {
  var rig = pressing_right()
  withdrawn = hand_at(0.05, 0.0, 0.05)
  expect rig.pointers[0].update(rig.now - 1us, withdrawn, rig.scene) fails :time_went_back
  unsure = Hand { ..withdrawn, confidence: each(-0.1, 1.1) }
  expect rig.pointers[0].update(rig.now + 1h, unsure, rig.scene) fails :confidence_out_of_range
  expect rig.pointers[0].update(rig.now, withdrawn, rig.scene) == [:activated(right)]
}

test "a press on a panel that's carried along outlasts a brief loss" {
  // The user walks at 1.4 m/s, so the panel goes 14 cm while the hand is unseen.
  var rig = pressing_right()
  for step in 1..=12 {
    walked = F64(step) * -0.014
    rig.scene.put(keypad(z: walked))
    if step <= 10 { rig.show(none) } else { rig.tip(0.05, 0.0, walked - 0.02) }
  }

  rig.tip(0.05, 0.0, 0.0)
  expect rig.drain() == [:activated(right)]
}

test "a panel that jumps or goes during a brief loss cancels its press when the hand is back" {
  var rig = pressing_right()
  if each(true, false) { rig.scene.put(keypad(z: 0.11)) } else { _ = rig.scene.remove("pad") }
  rig.hide(50ms)
  expect rig.drain() == []
  rig.tip(0.05, 0.0, -0.02)
  expect rig.drain() == [:canceled(right, :removed)]
}

test "a finger that went into a carried panel while it was unseen presses nothing behind it" {
  var rig = Rig([keypad(), keypad("behind", -0.05)])
  rig.tip(0.05, 0.0, 0.02)
  for step in 1..=10 {
    walked = F64(step) * -0.014
    rig.scene.put(keypad(z: walked))
    rig.scene.put(keypad("behind", walked - 0.05))
    rig.show(none)
  }

  rig.trace([(0.05, 0.0, -0.16), (0.05, 0.0, -0.24)])
  expect is_near(rig.view().fingertip, vec3(0.05, 0.0, -0.14))
  rig.tip(0.05, 0.0, 0.05)
  expect rig.drain() == []
}

test "a press isn't completed on a panel or a button that went and came back during a brief loss" {
  var rig = pressing_right()
  match each(0..3) {
    0 => _ = rig.scene.remove("pad")
    1 => rig.scene.put(keypad(z: 0.11))
    else => rig.scene.put(Panel { ..keypad(), buttons: [] })
  }

  rig.hide(50ms)
  rig.scene.put(keypad())
  rig.hide(each(0ms, 50ms))
  expect rig.drain() == []
  rig.trace([(0.05, 0.0, -0.02), (0.05, 0.0, 0.05)])
  expect rig.drain() == [:canceled(right, :removed)]
}

test "a finger still rests on a panel that only lost its button unseen, but not on one that went" {
  has_gone = each(true, false)
  var rig = pressing_right()
  if has_gone { _ = rig.scene.remove("pad") }
  rig.hide(20ms)
  rig.scene.put(Panel { ..keypad(), buttons: [] })
  rig.hide(20ms)
  rig.tip(0.05, 0.0, -0.02)
  expect rig.drain() == [:canceled(right, :removed)]
  expect is_near(rig.view().fingertip, vec3(0.05, 0.0, if has_gone { -0.02 } else { 0.0 }))
}

test "a pinch outlasts a brief loss only if it's still closed" {
  (unseen, gap, ending) = each(
    (100ms, closed, Event.activated(right)),
    (100ms, open, Event.canceled(right, :tracking_lost)),
    (300ms, closed, Event.canceled(right, :tracking_lost)),
  )

  var rig = pinching_right()
  rig.hide(unseen)
  rig.aim([(0.05, 0.0, gap), (0.05, 0.0, open)])
  expect rig.drain() == [ending]
}

test "a pinch on a panel that's carried along outlasts a brief loss" {
  var rig = pinching_right()
  for step in 1..=10 {
    rig.scene.put(keypad(z: F64(step) * -0.014))
    rig.show(none)
  }

  rig.aim([(0.05, 0.0, closed), (0.05, 0.0, open)])
  expect rig.drain() == [:activated(right)]
}

test "a pinch that closed while it was unseen presses nothing" {
  var rig = Rig()
  rig.aim([(0.05, 0.0, open)])
  rig.hide(50ms)
  rig.aim([(0.05, 0.0, closed), (0.05, 0.0, open)])
  expect rig.drain() == []
}

test "a hover outlasts a brief loss, and ends with a long one" {
  var rig = pressing_right()
  rig.hide(200ms)
  expect rig.drain_all() == []
  rig.hide(10ms)
  expect rig.drain_all() == [:canceled(right, :tracking_lost), :hover_ended(right)]
}

test "a scroll outlasts a brief loss, and ends with a long one or with its panel" {
  var rig = pressing_right([scrolling_keypad()])
  rig.tip(0.05, 0.0625, -0.02)
  _ = rig.drain()
  rig.hide(100ms)
  rig.tip(0.05, 0.125, -0.02)
  expect rig.drain() == [:scrolled("pad", vec2(0.0, 0.0625))]
  if each(true, false) { rig.hide(300ms) } else { _ = rig.scene.remove("pad") }
  rig.trace([(0.05, 0.125, -0.02), (0.05, 0.0, -0.02)])
  expect rig.drain() == [:scroll_ended("pad")]
}

// In these, the tracker drops a few samples just as a click begins or ends.

fn Rig.poke_ok(edit self, heights: [F64]) {
  for height in heights { @tip(0.0, 0.0, height - 0.5) }
}

test "one dropped sample doesn't swallow a poke" {
  var rig = Rig([menu()])
  rig.poke_ok([0.03, 0.01])
  rig.show(none)
  rig.poke_ok([-0.004, -0.02, 0.03])
  expect rig.drain() == click(ok)
}

test "a poke starts between samples that are 50 ms apart, and no more" {
  (unseen, expected) = each((40ms, click(ok)), (50ms, List<Event>()))
  var rig = Rig([menu()])
  rig.poke_ok([0.03, 0.01])
  rig.hide(unseen)
  rig.poke_ok([-0.02, 0.03])
  expect rig.drain() == expected
}

test "a poke starts after a dropout of exactly 50 ms, and not of 51" {
  (apart, expected) = each((50ms, click(ok)), (51ms, List<Event>()))
  var rig = Rig([menu()])
  rig.show(finger(0.0, 0.0, 0.03))
  rig.show(none)
  rig.hands[0] = finger(0.0, 0.0, -0.02)
  rig.frame(apart - 10ms)
  rig.show(finger(0.0, 0.0, 0.03))
  expect rig.drain() == expected
}

test "a dropped sample doesn't swallow a pinch, but a longer loss does" {
  (unseen, expected) = each((10ms, click(next)), (40ms, click(next)), (50ms, List<Event>()))
  var rig = Rig([page()])
  rig.point(0.0, 0.0, List.filled(20, 0.06) + [0.04, 0.02])
  rig.hide(unseen)
  rig.point(0.0, 0.0, [0.01, 0.005, 0.005, 0.04])
  expect rig.drain() == expected
}

test "letting go during one dropped sample still cancels" {
  var rig = Rig([menu()])
  rig.poke_ok([0.03, -0.02, 0.002])
  rig.show(none)
  rig.poke_ok([0.02])
  expect rig.drain() == lost(ok, :tracking_lost)
}

test "a dropout doesn't extend the grace period" {
  (unseen, expected) = each((20ms, click(ok)), (30ms, List<Event>()))
  var rig = Rig([menu()], Settings { grace: 30ms })
  rig.poke_ok([0.03, 0.01])
  rig.hide(unseen)
  rig.poke_ok([-0.02, 0.03])
  expect rig.drain() == expected
}

test "the length of a dropout is a setting, which can be 0 but no less" {
  (max_dropout, unseen) = each((0ms, 0ms), (100ms, 90ms))
  (extra, expected) = each((0ms, click(ok)), (10ms, List<Event>()))
  var rig = Rig([menu()], Settings { max_dropout })
  rig.poke_ok([0.03, 0.01])
  rig.hide(unseen + extra)
  rig.poke_ok([-0.02, 0.03])
  expect rig.drain() == expected
  expect Pointer.new(Settings { max_dropout: -1us }) fails BadSetting { name: "max_dropout" }
}

// Drops any number of samples that leaves the ones on either side within `max_dropout`, and within
// the grace period.
fn Walk.drop_samples(edit self) {
  for _ in 0..@rng.below(min(@settings.max_dropout, @settings.grace) / 10ms) { @show(none) }
}

test "dropouts anywhere on the way in change nothing about a poke or a pinch" (seed: u32) {
  var walk = Walk(seed)
  (spot, button) = walk.choose_button()
  target = Target { panel: "pad", button: button.id }
  shoulder = Vec3.of(spot, 0.0) + leaning(45.0.to_radians(), edit walk.rng) * 2.0
  shift = spot_in(vec2(1.0, 1.0), edit walk.rng) * walk.settings.max_aim_shift
  is_poke = each(true, false)
  steps = 1 + walk.rng.below(8)
  for step in List.filled_by(steps + 1, i => i) + [0] {
    if step > 0 { walk.drop_samples() }
    done = F64(step) / F64(steps)
    if is_poke {
      walk.show(hand_at(spot.x, spot.y, 0.051 - 0.09 * done))
    } else {
      walk.point(shoulder, spot + shift * done, walk_open + (walk_shut - walk_open) * done)
    }
  }

  expect walk.rig.drain() == click(target)
}

// In these, a panel glides, jumps, changes or goes while a hand is briefly unseen. That has to have
// the same effect as if the hand had been seen holding still over it.

// What happens to the panel before one update. It glides by up to 5 cm every time.
type Change = none_but_gliding | jumps | is_missing | has_no_buttons

// Few enough to fit in the grace period.
type Changes = List<Change> where it.size <= 18

type Stage = about_to_touch | poking | pinching

// The hand, in the panel's coordinates: before the loss, during it, and afterward.
fn Stage.poses(self) -> (Hand, Hand, List<Hand>) {
  (ahead, inside) = (hand_at(0.0, 0.0, 0.05), hand_at(0.0, 0.0, -0.04))
  (apart, pinched) = (hand_aiming(0.0, 0.0, 0.06), hand_aiming(0.0, 0.0, 0.005))
  match self {
    :about_to_touch => (ahead, hand_at(0.0, 0.0, 0.002), [inside, ahead])
    :poking => (ahead, inside, [ahead])
    :pinching => (apart, pinched, [apart])
  }
}

const key = Target { panel: "pad", button: "a" }

// Returns the presses and their endings.
fn play(stage: Stage, changes: [Change], is_seen: Bool, seed: u32) -> List<Event> {
  var rng = random.new(seed), rig = Rig([])
  var board = random_board("pad", edit rng)
  board.buttons.truncate(1)
  board.buttons[0].center = vec2(0.0, 0.0)
  drift = jitter(0.03, edit rng)
  (first, still, last) = stage.poses()

  rig.scene.put(board.panel())
  for hand in [first, still] { rig.show(board.place(hand)) }
  for change in changes {
    board.center += drift
    if change == :jumps { board.angles.z += 1.0 }
    rig.scene.put(board.panel())
    if change == :is_missing { _ = rig.scene.remove("pad") }
    if change == :has_no_buttons { rig.scene.put(Panel { ..board.panel(), buttons: [] }) }
    rig.show(if is_seen { board.place(still) } else { none })
  }

  rig.scene.put(board.panel())
  rig.show(board.place(still))
  for hand in last { rig.show(board.place(hand)) }
  rig.drain()
}

test "a brief loss hides no change to a panel, and makes none up" (changes: Changes, seed: u32) {
  stage = each(Stage.all)
  has_gone = changes.has(:jumps) or changes.has(:is_missing)
  expected: List<Event> = if stage == :about_to_touch and has_gone {
    []
  } else if stage != :about_to_touch and (has_gone or changes.has(:has_no_buttons)) {
    lost(key, :removed)
  } else {
    click(key)
  }

  expect play(stage, changes, is_seen: each(true, false), seed) == expected
}

test "a panel can be carried any distance through a brief loss" (seed: u32) {
  changes = List.filled(18, Change.none_but_gliding)
  expect play(each(Stage.all), changes, is_seen: false, seed) == click(key)
}
