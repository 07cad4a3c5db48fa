// When content coasts after a hand lets go, and how far.

import math { tau }
import random { Rng }
import thinair { Content, Panel, Scrolling, Settings }
import vectors { vec2, vec3 }
import ./kit/hands { finger, ray }
import ./kit/panels { list, on_list, rows_of }
import ./kit/rig { Rig, Side, dragging_feed }
import ./kit/room { between }

// Where a flick at 1 m/s leaves the list. The finger is clear after 15 mm of its last 16.
const let_go = 0.159375

fn coasting_for(coast_time: Duration) -> Content { Content { ..rows_of(), coast_time } }

test "a flick slows evenly to a stop in a second, with no hand and no events" {
  var rig = Rig.with_list()
  rig.flick()
  expect rig.is_at(let_go) and rig.drain().last() == :scroll_ended("list")
  rig.hands[0] = none
  rig.wait(500ms)
  expect rig.is_at(let_go + 0.375)
  rig.wait(490ms)
  expect rig.is_coasting()
  rig.frame()
  expect rig.is_at(let_go + 0.5) and not rig.is_coasting()
  rig.wait(1s)
  expect rig.is_at(let_go + 0.5) and rig.drain() == []
}

test "a coast ends at the same place, whatever the frame rate" {
  var rig = Rig.with_list()
  rig.flick()
  rig.hands[0] = none
  step = each(5ms, 333ms, 5s)
  for _ in 0..5s / step { rig.frame(step) }
  expect rig.is_at(let_go + 0.5)
}

test "a coast stops dead at a limit, and stays there if the content grows" {
  var rig = Rig.with_list(1.5)
  rig.flick()
  rig.wait(110ms)
  expect rig.offset() == 1.76 and not rig.is_coasting()
  rig.scene.put_content("list", rows_of(100))
  rig.wait(1s)
  expect rig.offset() == 1.76
}

test "a sideways coast stops dead at its limit, and stays there if the content grows" {
  var rig = Rig.with_wide_list()
  rig.land(0.08, 0.0)
  for i in 1..=16 {
    rig.show(finger(0.08 - 0.01 * F64(i), 0.0, if i < 16 { -0.01 } else { 0.006 }))
  }

  rig.wait(100ms)
  expect rig.scene.offset_of("list") == vec2(-0.2, 0.0) and not rig.is_coasting()
  rig.scene.put_content("list", Content { ..rows_of(), size: vec2(2.0, 2.0) })
  rig.wait(1s)
  expect rig.scene.offset_of("list") == vec2(-0.2, 0.0)
}

test "a coast ends if the content shrinks past it, even if that grows again at once" {
  var rig = Rig.with_list()
  rig.flick()
  rig.wait(100ms)
  for count in [8, 50] { rig.scene.put_content("list", rows_of(count)) }
  expect rig.is_at(0.08) and not rig.is_coasting()
  rig.wait(1s)
  expect rig.is_at(0.08)
}

test "a flick against a limit doesn't coast" {
  var rig = Rig.with_list(1.76)
  rig.flick()
  expect not rig.is_coasting()
}

test "each panel has its own coasting time" {
  time = each(0s, 400ms, 3s)
  var rig = Rig.with_list(content: coasting_for(time))
  rig.flick()
  rig.wait(time)
  expect rig.is_at(let_go + time.float_seconds() / 2.0) and not rig.is_coasting()
}

test "content coasts along the ways that its panel scrolls, and each axis stops by itself" {
  (scrolling, expected) = each(
    (Scrolling.horizontal, vec2(0.2 - 0.4, 0.0)),
    (Scrolling.vertical, vec2(0.0, 0.6)),
    (Scrolling.both, vec2(0.2 - 0.4, 0.6)),
  )

  content = Content { ..rows_of(), size: vec2(0.4, 2.0) }
  var rig = Rig.with_list(0.0, Panel { ..list(), scrolling }, content)
  rig.land(0.05, -0.1)
  for i in 1..=10 {
    rig.show(
      finger(0.05 - 0.01 * F64(i), -0.1 + 0.01 * F64(i), if i < 10 { -0.01 } else { 0.0050001 })
    )
  }

  rig.wait(1s)
  expect rig.scene.offset_of("list") is some(offset) and (offset - expected).length() < 1e-6
}

test "a finger that slides off the panel flings it, up or down" {
  way = each(1.0, -1.0)
  var rig = Rig.with_list(0.8)
  rig.land(0.05, 0.0)
  rig.drag(0.01 * way, 17)
  rig.wait(1s)
  expect rig.is_at(0.8 + 0.65 * way)
}

test "a flick's speed is its average over the last 100 ms, or since landing if that's less" {
  (rest, samples, speed) = each((300ms, 4, 0.4), (300ms, 10, 1.0), (0s, 4, 1.0))
  var rig = Rig.with_list()
  rig.land(0.0, -0.1)
  rig.wait(rest)
  rig.drag(0.01, samples - 1)
  rig.nudge(0.0, 0.01, 0.0150001)
  rig.wait(2s)
  expect rig.is_at(0.01 * F64(samples) + speed / 2.0, 1e-6)
}

test "a steady flick sets off at its speed, whatever the sample rate" {
  step = each(1ms, 7ms, 33ms, 70ms)
  var rig = Rig.with_list()
  rig.land(0.0, -0.14)
  for i in 1..=210ms / step {
    rig.hands[0] = finger(0.0, -0.14 + (step * i).float_seconds(), -0.01)
    rig.frame(step)
  }

  rig.nudge(0.0, step.float_seconds(), 0.05)
  rig.frame(step)
  from = rig.offset()
  rig.wait(1s)
  expect rig.is_at(from + 0.5)
}

test "content only coasts if a poke's last 100 ms would start a scroll by themselves" {
  (across, up, depth, coasts) = each(
    (0.0, 0.0119, 0.0, false),
    (0.0, 0.0121, 0.0, true),
    (0.05, 0.0119, 0.0, false),
    (0.0, 0.0224, 0.01, false),
    (0.0, 0.0226, 0.01, true),
    (0.0, 0.06, 0.04, false),
  )

  var rig = Rig.with_list()
  rig.wind_up()
  rig.show(finger(0.0, 0.03, -depth))
  rig.wait(200ms)
  rig.show(finger(across, 0.03 + up, 0.0050001))
  expect rig.is_coasting() == coasts
}

test "a finger that rests and then comes out at 45 degrees doesn't fling" {
  var rig = Rig.with_list()
  rig.wind_up()
  rig.wait(200ms)
  for _ in 0..10 {
    rig.nudge(0.0, 0.004, 0.004)
    rig.frame()
  }

  rig.wait(1s)
  expect rig.is_at(0.165)
}

type Ending = lost | reset | unseen | pushed_through | jumped | turned_off

test "a drag doesn't coast unless the finger lets go in view or slides off" {
  var rig = Rig.with_list(settings: Settings { push_through: 0.02 })
  rig.wind_up()
  match each(Ending.all) {
    :lost => {
      rig.hands[0] = none
      rig.wait(300ms)
    }
    :reset => _ = rig.pointers[0].reset()
    :unseen => rig.show(none)
    :pushed_through => rig.show(finger(0.0, 0.03, -0.03))
    :jumped => rig.scene.put(Panel { ..list(), center: vec3(0.2, 0.0, -0.5) })
    :turned_off => rig.scene.put(Panel { ..list(), scrolling: :off })
  }

  rig.show(finger(0.0, 0.03, 0.006))
  rig.wait(1s)
  expect rig.is_at(0.15)
}

test "of two hands that drag, only the last to let go flings" {
  other: Side = each(0, 1)
  var rig = Rig.with_list()
  rig.land(0.05, -0.1, other)
  rig.drag(0.02, 1, other)
  rig.flick(1 - other)
  expect rig.is_at(0.02) and not rig.is_coasting()
  rig.drag(0.01, 10, other)
  rig.nudge(0.0, 0.01, 0.016, other)
  rig.wait(2s)
  expect rig.is_at(let_go - 0.03 + 0.5)
}

test "two hands that flick together fling the list once" {
  var rig = Rig.with_list()
  for side in 0..2 { rig.land(0.0, -0.12, side) }
  for i in 1..=16 {
    for side in 0..2 {
      rig.nudge(0.0, 0.01, if i == 16 { 0.016 } else { 0.0 }, side)
    }

    rig.frame()
  }

  rig.wait(1s)
  expect rig.is_at(let_go + 0.5)
}

test "hovers follow the rows as they coast by" {
  var rig = Rig.with_list()
  rig.flick()
  rig.events[0].clear()
  rig.wait(1s)
  rows =
    rig.events[0].filter_map(event => if event is :hover_started(row) { some(row) } else { none })
  expect rows == List.filled_by(12, i => on_list("r{i + 6}"))
}

test "a coast stops if the offset is set, even to where it is, or the content is removed" {
  var rig = Rig.with_list()
  rig.flick()
  rig.wait(100ms)
  if each(true, false) {
    rig.scene.set_offset("list", vec2(0.0, rig.offset()))
  } else {
    _ = rig.scene.remove_content("list")
    rig.scene.put_content("list", rows_of())
  }

  from = rig.offset()
  expect not rig.is_coasting()
  rig.wait(1s)
  expect rig.offset() == from
}

test "putting a panel again keeps its content coasting, within the new limits and ways" {
  (panel, content, end) = each(
    (list(), coasting_for(5s), let_go + 0.5),
    (list(), rows_of(15), 0.36),
    (list(), rows_of(8), 0.08),
    (Panel { ..list(), scrolling: :horizontal }, rows_of(), let_go + 0.095),
  )

  var rig = Rig.with_list()
  rig.flick()
  rig.wait(100ms)
  for _ in 0..90 {
    rig.scene.put(panel)
    rig.scene.put_content("list", content)
    rig.frame()
  }

  expect rig.is_at(end) and not rig.is_coasting()
}

test "a clock that goes back doesn't move content back, or leave it coasting for good" {
  var rig = Rig.with_list()
  rig.now = 1h
  rig.flick()
  rig.wait(500ms)
  _ = rig.reset()
  (step, offset) = each((-5ms, let_go + 0.375), (-1h, let_go + 0.5))
  rig.frame(step)
  expect rig.is_at(offset)
  rig.wait(510ms)
  expect rig.is_at(let_go + 0.5) and not rig.is_coasting()
}

// Moves a finger to a height at up to 56 degrees, at any pace, heading up the list or down it.
fn Rig.go_steeply(edit self, height: F64, way: F64, edit rng: Rng) {
  rise = height - 0.5 - (@hands[0]?.index_tip.z else panic("the hand should be in view"))
  (samples, slant) = (1 + rng.below(8), between(0.0, 56.0, edit rng).to_radians().tan())
  for _ in 0..samples {
    @nudge(0.0, way * slant * rise.abs() / F64(samples), rise / F64(samples))
    @frame()
  }
}

test "a finger that's never flatter than 56 degrees doesn't fling, even after a drag" (seed: u32) {
  var rng = random.new(seed), rig = Rig.with_list(0.8)
  way = each(1.0, -1.0)
  rig.land(0.0, -0.03 - 0.1 * way)
  if each(true, false) {
    rig.drag(0.01 * way, 3)
    rig.wait(110ms)
  }

  for _ in 0..1 + rng.below(4) {
    rig.go_steeply(between(-0.025, 0.004, edit rng), way, edit rng)
  }

  rig.go_steeply(0.006, way, edit rng)
  expect not rig.is_coasting() and rig.view().push is none
}

test "a swipe that dips in and out in one curve still coasts" {
  (depth, samples) = (each(0.004, 0.015, 0.04), each(5, 10, 20))
  var rig = Rig.with_list(0.4)
  rig.show(finger(0.0, -0.1, 0.02))
  for i in 0..=samples {
    done = F64(i) / F64(samples)
    rig.show(finger(0.0, 0.15 * done - 0.09, -depth * (done * tau / 2.0).sin()))
  }

  rig.show(finger(0.0, 0.09, 0.02))
  expect rig.is_coasting()
}

// In these, the hand that lets go is pinching.

test "a pinch that lets go on the move flings at its pace" {
  var rig = dragging_feed(Settings { max_aim_shift: each(0.09, 0.0) })
  rig.sweep(0.1, 0.01, [0.015, 0.025, 0.035])
  rig.wait(1s)
  expect rig.is_at(0.9)
}

test "opening the fingers after a rest doesn't fling" {
  var rig = dragging_feed()
  rig.wait(200ms)
  rig.sweep(0.1, 0.1 / 3.0, [0.015, 0.025, 0.035])
  rig.wait(1s)
  expect rig.is_at(0.4)
}

test "opening the fingers at any pace neither flings nor brakes" (seed: u32) {
  var rng = random.new(seed), rig = dragging_feed()
  is_resting = each(true, false)
  if is_resting { rig.wait(100ms) }
  (widening, shift) = (between(0.00025, 0.012, edit rng), between(-6.0, 6.0, edit rng))
  var gap = 0.005
  while gap < 0.0301 {
    gap += widening
    rig.show(ray(0.0, 0.1 + shift * (gap - 0.005), gap))
    if rig.drain().has(:scroll_ended("feed")) { break }
  }

  from = rig.offset()
  rig.wait(1s)
  expect rig.is_at(from + if is_resting { 0.0 } else { 0.5 })
}

test "a fling doesn't take an earlier wobble for the release" {
  (step, end) = each((0.01, 1.1), (0.0, 0.4))
  var rig = dragging_feed()
  rig.sweep(0.1, step, List.filled_by(20, i => if i % 2 == 0 { 0.008 } else { 0.005 }))
  rig.sweep(0.1 + 20.0 * step, 0.0, [0.02, 0.04])
  rig.wait(1s)
  expect rig.is_at(end)
}

test "a pinch only flings if it's sliding, and is seen to let go" {
  (step, is_seen, coasts) = each((0.0053, true, true), (0.0052, true, false), (0.01, false, false))
  var rig = dragging_feed()
  rig.sweep(0.1, step, List.filled(10, 0.005))
  if not is_seen { rig.show(none) }
  rig.sweep(0.1 + 10.0 * step, 0.0, [0.04])
  expect rig.is_coasting() == coasts
}

test "a pinch that slides off the panel flings it" {
  var rig = dragging_feed()
  rig.sweep(0.1, 0.01, List.filled(50, 0.005))
  rig.wait(1s)
  expect rig.is_at(1.3)
}
