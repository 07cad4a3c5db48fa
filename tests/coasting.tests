// Content coasts after a poke's flick. One that comes out at 1 m/s leaves it at `let_go`.

import thinair { Content, Panel, Scrolling, Settings }
import vectors { vec2, vec3 }
import ./kit/hands { finger }
import ./kit/panels { list, on_list, rows_of }
import ./kit/rig { Side }
import ./lists { Desk }

// The finger is clear after 15 mm of its last 16.
const let_go = 0.159375

fn coasting_for(coast_time: Duration) -> Content { Content { ..rows_of(), coast_time } }

test "a flick slows evenly to a stop in a second, with no hand and no events" {
  var desk = Desk()
  desk.flick()
  expect desk.is_at(let_go) and desk.drain().last() == :scroll_ended("list")
  desk.hands[0] = none
  desk.wait(500ms)
  expect desk.is_at(let_go + 0.375)
  desk.wait(490ms)
  expect desk.is_coasting()
  desk.frame()
  expect desk.is_at(let_go + 0.5) and not desk.is_coasting()
  desk.wait(1s)
  expect desk.is_at(let_go + 0.5) and desk.drain() == []
}

test "it ends at the same place, whatever the frame rate" {
  var desk = Desk()
  desk.flick()
  desk.hands[0] = none
  step = each(5ms, 333ms, 5s)
  for _ in 0..5s / step { desk.frame(step) }
  expect desk.is_at(let_go + 0.5)
}

test "it stops dead at a limit, and stays there if the content grows" {
  var desk = Desk(1.5)
  desk.flick()
  desk.wait(110ms)
  expect desk.offset() == 1.76 and not desk.is_coasting()
  desk.scene.put_content("list", rows_of(100))
  desk.wait(1s)
  expect desk.offset() == 1.76
}

test "a flick against a limit doesn't coast" {
  var desk = Desk(1.76)
  desk.flick()
  expect not desk.is_coasting()
}

test "each panel has its own coasting time" {
  time = each(0s, 400ms, 3s)
  var desk = Desk(content: coasting_for(time))
  desk.flick()
  desk.wait(time)
  expect desk.is_at(let_go + time.float_seconds() / 2.0) and not desk.is_coasting()
}

test "it coasts along the ways that the panel scrolls, and each axis stops by itself" {
  (scrolling, expected) = each(
    (Scrolling.horizontal, vec2(0.2 - 0.4, 0.0)),
    (Scrolling.vertical, vec2(0.0, 0.6)),
    (Scrolling.both, vec2(0.2 - 0.4, 0.6)),
  )

  content = Content { ..rows_of(), size: vec2(0.4, 2.0) }
  var desk = Desk(0.0, Panel { ..list(), scrolling }, content)
  desk.land(0.05, -0.1)
  for i in 1..=10 {
    desk.show(
      finger(0.05 - 0.01 * F64(i), -0.1 + 0.01 * F64(i), if i < 10 { -0.01 } else { 0.0050001 })
    )
  }

  desk.wait(1s)
  expect desk.scene.offset_of("list") is some(offset) and (offset - expected).length() < 1e-6
}

test "a finger that slides off the panel flings it, up or down" {
  way = each(1.0, -1.0)
  var desk = Desk(0.8)
  desk.land(0.05, 0.0)
  desk.drag(0.01 * way, 17)
  desk.wait(1s)
  expect desk.is_at(0.8 + 0.65 * way)
}

test "the speed is the average over the last 100 ms, or since landing if that's less" {
  (rest, samples, speed) = each((300ms, 4, 0.4), (300ms, 10, 1.0), (0s, 4, 1.0))
  var desk = Desk()
  desk.land(0.0, -0.1)
  desk.wait(rest)
  desk.drag(0.01, samples - 1)
  desk.nudge(0.0, 0.01, 0.0150001)
  desk.wait(2s)
  expect desk.is_at(0.01 * F64(samples) + speed / 2.0, 1e-6)
}

test "a steady flick sets off at its speed, whatever the sample rate" {
  step = each(1ms, 7ms, 33ms, 70ms)
  var desk = Desk()
  desk.land(0.0, -0.14)
  for i in 1..=210ms / step {
    desk.hands[0] = finger(0.0, -0.14 + (step * i).float_seconds(), -0.01)
    desk.frame(step)
  }

  desk.nudge(0.0, step.float_seconds(), 0.05)
  desk.frame(step)
  from = desk.offset()
  desk.wait(1s)
  expect desk.is_at(from + 0.5)
}

test "it only coasts if the last 100 ms would start a scroll by themselves" {
  (across, up, depth, coasts) = each(
    (0.0, 0.0119, 0.0, false),
    (0.0, 0.0121, 0.0, true),
    (0.05, 0.0119, 0.0, false),
    (0.0, 0.0224, 0.01, false),
    (0.0, 0.0226, 0.01, true),
    (0.0, 0.06, 0.04, false),
  )

  var desk = Desk()
  desk.wind_up()
  desk.show(finger(0.0, 0.03, -depth))
  desk.wait(200ms)
  desk.show(finger(across, 0.03 + up, 0.0050001))
  expect desk.is_coasting() == coasts
}

test "a finger that rests and then comes out at 45 degrees doesn't fling" {
  var desk = Desk()
  desk.wind_up()
  desk.wait(200ms)
  for _ in 0..10 {
    desk.nudge(0.0, 0.004, 0.004)
    desk.frame()
  }

  desk.wait(1s)
  expect desk.is_at(0.165)
}

type Ending = lost | reset | unseen | pushed_through | jumped | turned_off

test "a drag that ends any other way doesn't coast" {
  var desk = Desk(settings: Settings { push_through: 0.02 })
  desk.wind_up()
  match each(Ending.all) {
    :lost => {
      desk.hands[0] = none
      desk.wait(300ms)
    }
    :reset => _ = desk.pointers[0].reset()
    :unseen => desk.show(none)
    :pushed_through => desk.show(finger(0.0, 0.03, -0.03))
    :jumped => desk.scene.put(Panel { ..list(), center: vec3(0.2, 0.0, -0.5) })
    :turned_off => desk.scene.put(Panel { ..list(), scrolling: :off })
  }

  desk.show(finger(0.0, 0.03, 0.006))
  desk.wait(1s)
  expect desk.is_at(0.15)
}

test "of two hands that drag, only the last to let go flings" {
  other: Side = each(0, 1)
  var desk = Desk()
  desk.land(0.05, -0.1, other)
  desk.drag(0.02, 1, other)
  desk.flick(1 - other)
  expect desk.is_at(0.02) and not desk.is_coasting()
  desk.drag(0.01, 10, other)
  desk.nudge(0.0, 0.01, 0.016, other)
  desk.wait(2s)
  expect desk.is_at(let_go - 0.03 + 0.5)
}

test "two hands that flick together fling it once" {
  var desk = Desk()
  for side in 0..2 { desk.land(0.0, -0.12, side) }
  for i in 1..=16 {
    for side in 0..2 {
      desk.nudge(0.0, 0.01, if i == 16 { 0.016 } else { 0.0 }, side)
    }

    desk.frame()
  }

  desk.wait(1s)
  expect desk.is_at(let_go + 0.5)
}

test "hovers follow the rows as they coast by" {
  var desk = Desk()
  desk.flick()
  desk.events[0].clear()
  desk.wait(1s)
  rows =
    desk.events[0].filter_map(event => if event is :hover_started(row) { some(row) } else { none })
  expect rows == List.filled_by(12, i => on_list("r{i + 6}"))
}

test "setting the offset stops it, even where it is, and so does removing the content" {
  var desk = Desk()
  desk.flick()
  desk.wait(100ms)
  if each(true, false) {
    desk.scene.set_offset("list", vec2(0.0, desk.offset()))
  } else {
    _ = desk.scene.remove_content("list")
    desk.scene.put_content("list", rows_of())
  }

  from = desk.offset()
  expect not desk.is_coasting()
  desk.wait(1s)
  expect desk.offset() == from
}

test "putting the panel again keeps it coasting, within the new limits and ways" {
  (panel, content, end) = each(
    (list(), coasting_for(5s), let_go + 0.5),
    (list(), rows_of(15), 0.36),
    (list(), rows_of(8), 0.08),
    (Panel { ..list(), scrolling: :horizontal }, rows_of(), let_go + 0.095),
  )

  var desk = Desk()
  desk.flick()
  desk.wait(100ms)
  for _ in 0..90 {
    desk.scene.put(panel)
    desk.scene.put_content("list", content)
    desk.frame()
  }

  expect desk.is_at(end) and not desk.is_coasting()
}

test "a clock that goes back doesn't move it back, or leave it coasting for good" {
  var desk = Desk()
  desk.now = 1h
  desk.flick()
  desk.wait(500ms)
  for edit pointer in desk.pointers { _ = pointer.reset() }
  (step, offset) = each((-5ms, let_go + 0.375), (-1h, let_go + 0.5))
  desk.frame(step)
  expect desk.is_at(offset)
  desk.wait(510ms)
  expect desk.is_at(let_go + 0.5) and not desk.is_coasting()
}
