// One hand or two drag a panel's content.

import thinair { Content, Hand, Panel, Pointer, Scrolling }
import vectors { vec2, vec3 }
import ./kit/checks { click, lost, total_scroll }
import ./kit/hands { finger }
import ./kit/panels { list, on_list, rows_of }
import ./kit/rig { Rig, Side }

test "the offset follows a drag, and stays where it's left" {
  var rig = Rig.with_list()
  rig.land(0.0, -0.1)
  rig.drag(0.002, 50)
  rig.lift()
  expect rig.is_at(0.1)
  rig.wait(2s)
  expect rig.is_at(0.1) and not rig.drain().any(event => event is :activated(_))
}

test "movement past a limit is dropped, so turning back moves the content at once" {
  (from, way) = each((0.0, 1.0), (1.76, -1.0))
  var rig = Rig.with_list(from)
  rig.land(0.0, 0.0)
  rig.drag(-0.002 * way, 25)
  rig.drag(0.002 * way, 15)
  rig.lift()
  (total, others) = total_scroll(rig.drain())
  expect rig.is_at(from + 0.03 * way) and (total.y + 0.02 * way).abs() < 1e-9
  expect not others.any(event => event is :activated(_))
}

test "content moves along the ways that its panel scrolls, even once the hand leaves the window" {
  (scrolling, expected) = each(
    (Scrolling.off, vec2(0.0, 0.0)),
    (Scrolling.horizontal, vec2(-0.05, 0.0)),
    (Scrolling.vertical, vec2(0.0, 0.13)),
    (Scrolling.both, vec2(-0.05, 0.13)),
  )

  content = Content { ..rows_of(), size: vec2(2.0, 2.0) }
  var rig = Rig.with_list(0.0, Panel { ..list(), scrolling }, content)
  rig.land(0.0, 0.0)
  rig.show(finger(-0.05, 0.13, -0.01))
  rig.lift()
  expect rig.scene.offset_of("list") is some(offset) and (offset - expected).length() < 1e-9
}

test "no drag moves content that fits in its window" {
  var rig = Rig.with_list(1.0)
  rig.scene.put_content("list", rows_of(3))
  rig.land(0.0, 0.0)
  rig.drag(each(0.01, -0.01), 10)
  expect rig.offset() == 0.0
}

test "a drag carries on from an offset that's set, and doesn't move content that came later" {
  var rig = Rig.with_list()
  is_late = each(false, true)
  if is_late { _ = rig.scene.remove_content("list") }
  rig.land(0.0, -0.1)
  rig.drag(0.002, 25)
  rig.scene.put_content("list", rows_of())
  rig.scene.set_offset("list", vec2(0.0, 1.0))
  rig.drag(0.002, 25)
  expect rig.is_at(if is_late { 1.0 } else { 1.05 })
}

test "one hand's drag takes a row from the other, but not an ordinary button" {
  (x, y, expected) =
    each((0.0, 0.07, lost(on_list("r10"), :became_scroll)), (-0.07, 0.12, click(on_list("back"))))
  holder: Side = each(0, 1)
  var rig = Rig.with_list(0.4)
  rig.land(x, y, holder)
  rig.land(0.05, -0.1, 1 - holder)
  rig.drag(0.002, 25, 1 - holder)
  rig.lift(1 - holder)
  rig.lift(holder)
  expect rig.drain(holder) == expected and rig.is_at(0.45)
}

test "a drag against a limit moves nothing, so the other hand keeps its row" {
  var rig = Rig.with_list()
  rig.land(0.0, 0.07)
  rig.land(0.05, 0.0, 1)
  rig.drag(-0.002, 25, 1)
  rig.lift()
  expect rig.drain() == click(on_list("r0"))
}

// Moves both fingers up, each by its own step in each sample.
fn Rig.drag_both(edit self, steps: [F64; 2], samples: Int) {
  for _ in 0..samples {
    for side in 0..2 { @nudge(0.0, steps[side], 0.0, side) }
    @frame()
  }
}

test "two hands that drag together move the content once" {
  var rig = Rig.with_list(0.4)
  for side in 0..2 { rig.land(0.05, -0.1, side) }
  rig.drag_both([0.002, 0.002], 50)
  for side in 0..2 { rig.lift(side) }
  expect rig.is_at(0.5)
  for side in 0..2 {
    expect (total_scroll(rig.drain(side)).0.y - 0.1).abs() < 1e-9
  }
}

// Returns a rig at 0.42, where both hands are dragging, and `first` landed last but began first.
fn both_dragging(first: Side) -> Rig {
  var rig = Rig.with_list(0.4)
  for side in [1 - first, first] { rig.land(0.05, -0.1, side) }
  for side in [first, 1 - first] { rig.drag(0.02, 1, side) }
  rig
}

test "the hand whose scroll started first moves the content, and then the other carries on" {
  first: Side = each(0, 1)
  var rig = both_dragging(first)
  rig.drag(0.002, 10, 1 - first)
  expect rig.is_at(0.42)
  rig.drag(0.002, 10, first)
  rig.lift(first)
  expect rig.is_at(0.44)
  rig.drag(0.002, 10, 1 - first)
  expect rig.is_at(0.46)
}

test "a hand that lets go on the move hands over with no jump" {
  first: Side = each(0, 1)
  var rig = both_dragging(first)
  rig.drag_both([0.01, 0.01], 5)
  rig.nudge(0.0, 0.0, 0.016, first)
  rig.drag_both([0.01, 0.01], 1)
  expect rig.is_at(0.48, 0.001)
  rig.drag_both([0.01, 0.01], 5)
  rig.wait(1s)
  expect rig.is_at(0.53, 0.001)
}

test "the first hand keeps its turn through a brief loss, and not through a long one" {
  first: Side = each(0, 1)
  var rig = both_dragging(first)
  rig.hands[first] = none
  rig.drag(0.002, 20, 1 - first)
  expect rig.is_at(0.42)
  rig.drag(0.002, 10, 1 - first)
  expect rig.is_at(0.44)
}

test "a pointer that's reset gives way, and so in time does one that's dropped" {
  var rig = both_dragging(0)
  if each(true, false) {
    expect rig.pointers[0].reset().has(:scroll_ended("list"))
  } else {
    rig.pointers[0] = Pointer.new()
    rig.wait(200ms)
  }

  rig.drag(0.002, 10, 1)
  expect rig.is_at(0.44)
}

test "a drag moves the content after a reset has started the clock again" {
  var rig = Rig.with_list()
  for (start, offset) in [(1h, 0.05), (0s, 0.1)] {
    _ = rig.reset()
    rig.now = start
    rig.land(0.0, -0.12)
    rig.drag(0.01, 5)
    rig.lift()
    expect rig.is_at(offset)
  }
}

test "a sample that's refused moves nothing" {
  var rig = both_dragging(0)
  hand = Hand { ..finger(0.05, 0.0, -0.01), confidence: 2.0 }
  expect rig.pointers[0].update_and_scroll(9s, hand, edit rig.scene) fails :confidence_out_of_range
  rig.drag(0.002, 10, 1)
  expect rig.is_at(0.42)
}

test "what the second hand did unseen, while the first was still dragging, isn't made up" {
  first: Side = each(0, 1)
  var rig = both_dragging(first)
  rig.hands[1 - first] = none
  rig.drag(0.01, 5, first)
  rig.nudge(0.0, 0.0, 0.04, first)
  rig.frame()
  rig.show(finger(0.05, -0.03, -0.01), 1 - first)
  expect rig.is_at(0.47)
  rig.drag(0.002, 10, 1 - first)
  expect rig.is_at(0.49)
}

test "a drag that its panel's jump has ended doesn't hold up the next" {
  var rig = Rig.with_list()
  rig.wind_up()
  rig.scene.put(Panel { ..list(), center: vec3(0.2, 0.0, -0.5) })
  rig.land(0.2, 0.0, 1)
  rig.drag(0.02, 1, 1)
  expect rig.is_at(0.17)
}
