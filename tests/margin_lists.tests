// Near misses on a panel that has content.

import thinair { Button, Content, Panel }
import vectors { vec2, vec3 }
import ./kit/checks { click, lost }
import ./kit/hands { finger, ray }
import ./kit/panels { list, on_list, rows_of }
import ./lists { Desk }

// Rows 3 cm tall and 1 cm apart, with a margin of 8 mm.
fn spaced(offset: F64, panel: Panel = Panel { ..list(), buttons: [] }) -> Desk {
  buttons = rows_of().buttons.map(row => Button { ..row, size: vec2(0.2, 0.03) })
  var desk = Desk(offset, panel, Content { ..rows_of(), buttons })
  desk.scene.set_margin("list", 0.008)
  desk
}

// The list with one ordinary button, 2 cm square.
fn with_add_at(y: F64) -> Panel {
  Panel { ..list(), buttons: [Button { id: "add", center: vec2(0.0, y), size: vec2(0.02, 0.02) }] }
}

test "a poke or a pinch between two rows activates the nearer, or in a tie the later" {
  (y, row) = each((0.052, "r10"), (0.048, "r11"), (0.05, "r11"))
  var desk = spaced(0.4)
  desk.tap(0.0, y)
  expect desk.drain() == click(on_list(row))

  var far = spaced(0.4, Panel { ..list(), center: vec3(0.0, 0.0, -2.0) })
  for gap in [0.06, 0.005, 0.06] { far.show(ray(0.0, y, gap)) }
  expect far.drain() == click(on_list(row))
}

test "a drag from between two rows scrolls, and activates nothing" {
  var desk = spaced(0.4)
  desk.land(0.0, 0.048)
  desk.drag(-0.002, 25)
  desk.lift()
  events = desk.drain()
  expect desk.is_at(0.35) and events[..2] == lost(on_list("r11"), :became_scroll)
  expect not events.any(event => event is :activated(_))
}

test "a row that's all cut off by the window is never the nearest" {
  (offset, row) = each((0.394, "r9"), (0.395, "r10"), (0.396, "r10"))
  var desk = spaced(offset)
  desk.tap(0.0, 0.087)
  expect desk.drain() == click(on_list(row))
}

test "a spot outside the window never counts as on a row" {
  var desk = spaced(each(0.404, 0.42))
  desk.tap(0.0, 0.092)
  expect desk.events[0] == []

  var far = spaced(0.42, Panel { ..list(), center: vec3(0.0, 0.0, -2.0) })
  for gap in [0.06, 0.005, 0.06] { far.show(ray(0.0, 0.092, gap)) }
  expect far.events[0] == []
}

test "it can still count as on an ordinary button, and can't start a drag" {
  var desk = spaced(0.42, with_add_at(0.108))
  desk.tap(0.0, 0.092)
  expect desk.drain() == click(on_list("add"))
  desk.land(each(0.0, 0.05), 0.092)
  desk.drag(-0.002, 25)
  desk.lift()
  expect desk.is_at(0.42) and not desk.drain().has(:scroll_started("list"))
}

test "an ordinary button beats a row in a tie, but not one that's nearer or under the finger" {
  // The button and r11 both have their top edge at 0.045, and r10 has its bottom at 0.055.
  (x, y, button) = each(
    (0.0, 0.048, "add"),
    (0.0, 0.05, "add"),
    (0.0, 0.052, "r10"),
    (0.012, 0.048, "r11"),
    (0.011, 0.035, "r11"),
  )

  var desk = spaced(0.4, with_add_at(0.035))
  desk.tap(x, y)
  expect desk.drain() == click(on_list(button))
}

test "a near miss of an ordinary button from inside the window can drag as it did" {
  (samples, offset) = each((5, 0.4), (7, 0.386), (25, 0.35))
  var desk = spaced(0.4, with_add_at(0.035))
  desk.land(0.0, 0.048)
  desk.drag(-0.002, samples)
  desk.lift()
  expect desk.is_at(offset)
  expect desk.drain()[..2]
    == if samples == 5 { click(on_list("add")) } else { lost(on_list("add"), :became_scroll) }
}

test "when the content moves, a near miss loses a row and keeps an ordinary button" {
  (x, expected) = each((0.0, click(on_list("add"))), (0.05, lost(on_list("r11"), :became_scroll)))
  var desk = spaced(0.4, with_add_at(0.035))
  desk.land(x, 0.048)
  desk.scene.set_offset("list", vec2(0.0, 0.401))
  desk.lift()
  expect desk.drain() == expected
}

test "a catch presses nothing, however near a row or an ordinary button it is" {
  var desk = spaced(0.0, with_add_at(0.035))
  desk.flick()
  desk.wait(10ms * each(0..8))
  _ = desk.drain()
  expect desk.is_coasting()
  desk.tap(each(0.0, 0.05), 0.047)
  expect not desk.is_coasting() and desk.drain() == []
}

test "a slide may stray past the window's edge by the margin too" {
  (step, expected) = each((0.024, click(on_list("r10"))), (0.026, lost(on_list("r10"), :slid_off)))
  var desk = spaced(0.43, Panel { ..list(), scrolling: :off })
  desk.land(0.05, 0.085)
  desk.drag(step, 1)
  desk.lift()
  expect desk.drain() == expected
}

test "two hands that miss the same row from either side each activate it" {
  var desk = spaced(0.4)
  for z in [0.03, -0.02, 0.03] {
    desk.hands = [finger(-0.05, 0.048, z), finger(0.05, 0.012, z)]
    desk.frame()
  }

  expect desk.drain(0) == click(on_list("r11")) and desk.drain(1) == click(on_list("r11"))
}
