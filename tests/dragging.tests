// One hand or two drag a panel's content.

import thinair { Content, Hand, Panel, Pointer, Scrolling }
import vectors { vec2, vec3 }
import ./kit/checks { click, lost, total_scroll }
import ./kit/hands { finger }
import ./kit/panels { list, on_list, rows_of }
import ./kit/rig { Side }
import ./lists { Desk }

test "the offset follows a drag, and stays where it's left" {
  var desk = Desk()
  desk.land(0.0, -0.1)
  desk.drag(0.002, 50)
  desk.lift()
  expect desk.is_at(0.1)
  desk.wait(2s)
  expect desk.is_at(0.1) and not desk.drain().any(event => event is :activated(_))
}

test "movement past a limit is dropped, so turning back moves the content at once" {
  (from, way) = each((0.0, 1.0), (1.76, -1.0))
  var desk = Desk(from)
  desk.land(0.0, 0.0)
  desk.drag(-0.002 * way, 25)
  desk.drag(0.002 * way, 15)
  desk.lift()
  (total, others) = total_scroll(desk.drain())
  expect desk.is_at(from + 0.03 * way) and (total.y + 0.02 * way).abs() < 1e-9
  expect not others.any(event => event is :activated(_))
}

test "content moves along the ways that its panel scrolls, even once the hand leaves the window" {
  (scrolling, expected) = each(
    (Scrolling.off, vec2(0.0, 0.0)),
    (Scrolling.horizontal, vec2(-0.05, 0.0)),
    (Scrolling.vertical, vec2(0.0, 0.13)),
    (Scrolling.both, vec2(-0.05, 0.13)),
  )

  content = Content { ..rows_of(), size: vec2(2.0, 2.0) }
  var desk = Desk(0.0, Panel { ..list(), scrolling }, content)
  desk.land(0.0, 0.0)
  desk.show(finger(-0.05, 0.13, -0.01))
  desk.lift()
  expect desk.scene.offset_of("list") is some(offset) and (offset - expected).length() < 1e-9
}

test "no drag moves content that fits in its window" {
  var desk = Desk(1.0)
  desk.scene.put_content("list", rows_of(3))
  desk.land(0.0, 0.0)
  desk.drag(each(0.01, -0.01), 10)
  expect desk.offset() == 0.0
}

test "a drag carries on from an offset that's set, and doesn't move content that came later" {
  var desk = Desk()
  is_late = each(false, true)
  if is_late { _ = desk.scene.remove_content("list") }
  desk.land(0.0, -0.1)
  desk.drag(0.002, 25)
  desk.scene.put_content("list", rows_of())
  desk.scene.set_offset("list", vec2(0.0, 1.0))
  desk.drag(0.002, 25)
  expect desk.is_at(if is_late { 1.0 } else { 1.05 })
}

test "one hand's drag takes a row from the other, but not an ordinary button" {
  (x, y, expected) =
    each((0.0, 0.07, lost(on_list("r10"), :became_scroll)), (-0.07, 0.12, click(on_list("back"))))
  holder: Side = each(0, 1)
  var desk = Desk(0.4)
  desk.land(x, y, holder)
  desk.land(0.05, -0.1, 1 - holder)
  desk.drag(0.002, 25, 1 - holder)
  desk.lift(1 - holder)
  desk.lift(holder)
  expect desk.drain(holder) == expected and desk.is_at(0.45)
}

test "a drag against a limit moves nothing, so the other hand keeps its row" {
  var desk = Desk()
  desk.land(0.0, 0.07)
  desk.land(0.05, 0.0, 1)
  desk.drag(-0.002, 25, 1)
  desk.lift()
  expect desk.drain() == click(on_list("r0"))
}

// Moves both fingers up, each by its own step in each sample.
fn Desk.drag_both(edit self, steps: [F64; 2], samples: Int) {
  for _ in 0..samples {
    for side in 0..2 { @nudge(0.0, steps[side], 0.0, side) }
    @frame()
  }
}

test "two hands that drag together move the content once" {
  var desk = Desk(0.4)
  for side in 0..2 { desk.land(0.05, -0.1, side) }
  desk.drag_both([0.002, 0.002], 50)
  for side in 0..2 { desk.lift(side) }
  expect desk.is_at(0.5)
  for side in 0..2 {
    expect (total_scroll(desk.drain(side)).0.y - 0.1).abs() < 1e-9
  }
}

// Returns a desk at 0.42, where both hands are dragging, and `first` landed last but began first.
fn both_dragging(first: Side) -> Desk {
  var desk = Desk(0.4)
  for side in [1 - first, first] { desk.land(0.05, -0.1, side) }
  for side in [first, 1 - first] { desk.drag(0.02, 1, side) }
  desk
}

test "the hand whose scroll started first moves the content, and then the other carries on" {
  first: Side = each(0, 1)
  var desk = both_dragging(first)
  desk.drag(0.002, 10, 1 - first)
  expect desk.is_at(0.42)
  desk.drag(0.002, 10, first)
  desk.lift(first)
  expect desk.is_at(0.44)
  desk.drag(0.002, 10, 1 - first)
  expect desk.is_at(0.46)
}

test "a hand that lets go on the move hands over with no jump" {
  first: Side = each(0, 1)
  var desk = both_dragging(first)
  desk.drag_both([0.01, 0.01], 5)
  desk.nudge(0.0, 0.0, 0.016, first)
  desk.drag_both([0.01, 0.01], 1)
  expect desk.is_at(0.48, 0.001)
  desk.drag_both([0.01, 0.01], 5)
  desk.wait(1s)
  expect desk.is_at(0.53, 0.001)
}

test "the first hand keeps its turn through a brief loss, and not through a long one" {
  first: Side = each(0, 1)
  var desk = both_dragging(first)
  desk.hands[first] = none
  desk.drag(0.002, 20, 1 - first)
  expect desk.is_at(0.42)
  desk.drag(0.002, 10, 1 - first)
  expect desk.is_at(0.44)
}

test "a pointer that's reset gives way, and so in time does one that's dropped" {
  var desk = both_dragging(0)
  if each(true, false) {
    expect desk.pointers[0].reset().has(:scroll_ended("list"))
  } else {
    desk.pointers[0] = Pointer.new()
    desk.wait(200ms)
  }

  desk.drag(0.002, 10, 1)
  expect desk.is_at(0.44)
}

test "a sample that's refused moves nothing" {
  var desk = both_dragging(0)
  hand = Hand { ..finger(0.05, 0.0, -0.01), confidence: 2.0 }
  expect desk.pointers[0].update_and_scroll(
    9s,
    hand,
    edit desk.scene,
  ) fails :confidence_out_of_range
  desk.drag(0.002, 10, 1)
  expect desk.is_at(0.42)
}

test "what the second hand did unseen, while the first was still dragging, isn't made up" {
  first: Side = each(0, 1)
  var desk = both_dragging(first)
  desk.hands[1 - first] = none
  desk.drag(0.01, 5, first)
  desk.nudge(0.0, 0.0, 0.04, first)
  desk.frame()
  desk.show(finger(0.05, -0.03, -0.01), 1 - first)
  expect desk.is_at(0.47)
  desk.drag(0.002, 10, 1 - first)
  expect desk.is_at(0.49)
}

test "a drag that its panel's jump has ended doesn't hold up the next" {
  var desk = Desk()
  desk.wind_up()
  desk.scene.put(Panel { ..list(), center: vec3(0.2, 0.0, -0.5) })
  desk.land(0.2, 0.0, 1)
  desk.drag(0.02, 1, 1)
  expect desk.is_at(0.17)
}
