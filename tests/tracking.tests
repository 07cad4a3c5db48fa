import thinair { BadSetting, Hand, Panel, Pointer, Settings, View }
import vectors { vec3 }
import ./kit/checks { is_near }
import ./kit/hands { hand_at }
import ./kit/panels { keypad, right }
import ./kit/rig { Rig, pressing_right }

test "a press outlasts a brief loss, and stays as it was drawn" {
  var rig = pressing_right()
  before = rig.view()
  rig.hide(190ms)
  expect rig.view() == View { ..before, tracking: :interrupted }
  rig.tip(0.05, 0.0, -0.02)
  expect rig.view() == before and rig.drain() == []
  rig.tip(0.05, 0.0, 0.05)
  expect rig.drain() == [:activated(right)]
}

test "a press is canceled just after the grace period, however the hand was lost" {
  // Each of these would complete the press if it were believed.
  withdrawn = hand_at(0.05, 0.0, 0.05)
  unseen: List<Hand?> = [
    none,
    Hand { ..withdrawn, confidence: 0.49 },
    Hand { ..withdrawn, confidence: 0.0 },
    Hand { ..withdrawn, confidence: 0.0 / 0.0 },
    hand_at(0.0 / 0.0, 0.0, 0.05),
    hand_at(0.05, 0.0, F64.infinity()),
    Hand { ..withdrawn, shoulder: vec3(0.0 / 0.0, 0.0, 0.0) },
  ]

  sample = unseen[each(0..unseen.size)]
  var rig = pressing_right()
  for _ in 0..20 { rig.show(sample) }
  expect rig.drain() == []
  rig.show(sample)
  expect rig.drain() == [:canceled(right, :tracking_lost)]
  expect rig.view() == View {}
  rig.trace([(0.05, 0.0, -0.02), (0.05, 0.0, 0.05)])
  expect rig.drain() == []
}

test "a finger that left while it was unseen cancels its press" {
  var rig = pressing_right()
  rig.hide(each(10ms, 190ms))
  rig.tip(0.05, 0.0, 0.05)
  expect rig.drain() == [:canceled(right, :tracking_lost)]
}

test "a long wait between calls is a loss too" {
  var rig = pressing_right()
  rig.now += each(191ms, 1_000_000h)
  rig.tip(0.05, 0.0, each(0.05, -0.02))
  expect rig.drain() == [:canceled(right, :tracking_lost)]
}

test "a finger that went in while it was unseen presses nothing, there or behind" {
  var rig = Rig([keypad(), keypad("behind", -0.05)])
  rig.tip(0.05, 0.0, 0.02)
  rig.hide(50ms)
  rig.trace([(0.05, 0.0, -0.02), (0.05, 0.0, -0.1), (0.05, 0.0, 0.05)])
  expect rig.drain() == []
}

test "an approach outlasts a brief loss" {
  var rig = Rig()
  rig.tip(0.05, 0.0, 0.02)
  rig.hide(50ms)
  rig.trace([(0.05, 0.0, 0.002), (0.05, 0.0, -0.02)])
  expect rig.drain() == [:pressed(right)]
}

test "a hand with just enough confidence is tracked" {
  var rig = Rig()
  rig.show(Hand { ..hand_at(0.0, 0.0, 1.0), confidence: 0.5 })
  expect rig.view().tracking == :tracked
  expect rig.view().fingertip == vec3(0.0, 0.0, 1.0)
}

test "a reset cancels the press, and lets the clock start again" {
  var rig = pressing_right()
  expect rig.reset() == [:canceled(right, :reset), :hover_ended(right)]
  rig.now = 0s
  rig.tip(0.05, 0.0, 0.05)
  expect rig.drain() == []
}

test "a bad sample is refused, and changes nothing" {
  var rig = pressing_right()
  withdrawn = hand_at(0.05, 0.0, 0.05)
  expect rig.pointers[0].update(rig.now - 1us, withdrawn, rig.scene) fails :time_went_back
  unsure = Hand { ..withdrawn, confidence: each(-0.1, 1.1) }
  expect rig.pointers[0].update(rig.now + 1h, unsure, rig.scene) fails :confidence_out_of_range
  expect rig.pointers[0].update(rig.now, withdrawn, rig.scene) == [:activated(right)]
}

test "a tracking setting that's out of range is refused by name" {
  expect Pointer.new(Settings { grace: 0s }) fails BadSetting { name: "grace" }
  expect Pointer.new(Settings { min_confidence: 1.5 }) fails BadSetting { name: "min_confidence" }
}

test "a press on a panel that's carried along outlasts a brief loss" {
  // The user walks at 1.4 m/s, so the panel goes 14 cm while the hand is unseen.
  var rig = pressing_right()
  for step in 1..=12 {
    walked = F64(step) * -0.014
    rig.scene.put(keypad(z: walked))
    if step <= 10 { rig.show(none) } else { rig.tip(0.05, 0.0, walked - 0.02) }
  }

  rig.tip(0.05, 0.0, 0.0)
  expect rig.drain() == [:activated(right)]
}

test "a panel that jumps or goes during a brief loss cancels its press when the hand is back" {
  var rig = pressing_right()
  if each(true, false) { rig.scene.put(keypad(z: 0.11)) } else { _ = rig.scene.remove("pad") }
  rig.hide(50ms)
  expect rig.drain() == []
  rig.tip(0.05, 0.0, -0.02)
  expect rig.drain() == [:canceled(right, :removed)]
}

test "a finger that went into a carried panel while it was unseen presses nothing behind it" {
  var rig = Rig([keypad(), keypad("behind", -0.05)])
  rig.tip(0.05, 0.0, 0.02)
  for step in 1..=10 {
    walked = F64(step) * -0.014
    rig.scene.put(keypad(z: walked))
    rig.scene.put(keypad("behind", walked - 0.05))
    rig.show(none)
  }

  rig.trace([(0.05, 0.0, -0.16), (0.05, 0.0, -0.24)])
  expect is_near(rig.view().fingertip, vec3(0.05, 0.0, -0.14))
  rig.tip(0.05, 0.0, 0.05)
  expect rig.drain() == []
}

test "a press isn't completed on a panel or a button that went and came back during a brief loss" {
  var rig = pressing_right()
  match each(0..3) {
    0 => _ = rig.scene.remove("pad")
    1 => rig.scene.put(keypad(z: 0.11))
    else => rig.scene.put(Panel { ..keypad(), buttons: [] })
  }

  rig.hide(50ms)
  rig.scene.put(keypad())
  rig.hide(each(0ms, 50ms))
  expect rig.drain() == []
  rig.trace([(0.05, 0.0, -0.02), (0.05, 0.0, 0.05)])
  expect rig.drain() == [:canceled(right, :removed)]
}

test "a finger still rests on a panel that only lost its button unseen, but not on one that went" {
  has_gone = each(true, false)
  var rig = pressing_right()
  if has_gone { _ = rig.scene.remove("pad") }
  rig.hide(20ms)
  rig.scene.put(Panel { ..keypad(), buttons: [] })
  rig.hide(20ms)
  rig.tip(0.05, 0.0, -0.02)
  expect rig.drain() == [:canceled(right, :removed)]
  expect is_near(rig.view().fingertip, vec3(0.05, 0.0, if has_gone { -0.02 } else { 0.0 }))
}
