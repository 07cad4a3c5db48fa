// Near misses on a panel that has content.

import thinair { Button, Content, Panel }
import vectors { vec2, vec3 }
import ./kit/checks { click, lost }
import ./kit/hands { finger }
import ./kit/panels { list, on_list, rows_of }
import ./kit/rig { Rig }

// Rows 3 cm tall and 1 cm apart, with a margin of 8 mm.
fn spaced(offset: F64, panel: Panel = Panel { ..list(), buttons: [] }) -> Rig {
  buttons = rows_of().buttons.map(row => Button { ..row, size: vec2(0.2, 0.03) })
  var rig = Rig.with_list(offset, panel, Content { ..rows_of(), buttons })
  rig.scene.set_margin("list", 0.008)
  rig
}

// The list with one ordinary button, 2 cm square.
fn with_add_at(y: F64) -> Panel {
  Panel { ..list(), buttons: [Button { id: "add", center: vec2(0.0, y), size: vec2(0.02, 0.02) }] }
}

test "a poke or a pinch between two rows activates the nearer, or in a tie the later" {
  (y, row) = each((0.052, "r10"), (0.048, "r11"), (0.05, "r11"))
  var rig = spaced(0.4)
  rig.tap(0.0, y)
  expect rig.drain() == click(on_list(row))

  var far = spaced(0.4, Panel { ..list(), center: vec3(0.0, 0.0, -2.0) })
  far.point(0.0, y, [0.06, 0.005, 0.06])
  expect far.drain() == click(on_list(row))
}

test "a drag from between two rows scrolls, and activates nothing" {
  var rig = spaced(0.4)
  rig.land(0.0, 0.048)
  rig.drag(-0.002, 25)
  rig.lift()
  events = rig.drain()
  expect rig.is_at(0.35) and events[..2] == lost(on_list("r11"), :became_scroll)
  expect not events.any(event => event is :activated(_))
}

test "a row that's all cut off by the window is never the nearest" {
  (offset, row) = each((0.394, "r9"), (0.395, "r10"), (0.396, "r10"))
  var rig = spaced(offset)
  rig.tap(0.0, 0.087)
  expect rig.drain() == click(on_list(row))
}

test "a spot outside the window never counts as on a row" {
  var rig = spaced(each(0.404, 0.42))
  rig.tap(0.0, 0.092)
  expect rig.drain_all() == []

  var far = spaced(0.42, Panel { ..list(), center: vec3(0.0, 0.0, -2.0) })
  far.point(0.0, 0.092, [0.06, 0.005, 0.06])
  expect far.drain_all() == []
}

test "it can still count as on an ordinary button, and can't start a drag" {
  var rig = spaced(0.42, with_add_at(0.108))
  rig.tap(0.0, 0.092)
  expect rig.drain() == click(on_list("add"))
  rig.land(each(0.0, 0.05), 0.092)
  rig.drag(-0.002, 25)
  rig.lift()
  expect rig.is_at(0.42) and not rig.drain().has(:scroll_started("list"))
}

test "an ordinary button beats a row in a tie, but not one that's nearer or under the finger" {
  // The button and r11 both have their top edge at 0.045, and r10 has its bottom at 0.055.
  (x, y, button) = each(
    (0.0, 0.048, "add"),
    (0.0, 0.05, "add"),
    (0.0, 0.052, "r10"),
    (0.012, 0.048, "r11"),
    (0.011, 0.035, "r11"),
  )

  var rig = spaced(0.4, with_add_at(0.035))
  rig.tap(x, y)
  expect rig.drain() == click(on_list(button))
}

test "a near miss of an ordinary button from inside the window can drag as it did" {
  (samples, offset) = each((5, 0.4), (7, 0.386), (25, 0.35))
  var rig = spaced(0.4, with_add_at(0.035))
  rig.land(0.0, 0.048)
  rig.drag(-0.002, samples)
  rig.lift()
  expect rig.is_at(offset)
  expect rig.drain()[..2]
    == if samples == 5 { click(on_list("add")) } else { lost(on_list("add"), :became_scroll) }
}

test "when the content moves, a near miss loses a row and keeps an ordinary button" {
  (x, expected) = each((0.0, click(on_list("add"))), (0.05, lost(on_list("r11"), :became_scroll)))
  var rig = spaced(0.4, with_add_at(0.035))
  rig.land(x, 0.048)
  rig.scene.set_offset("list", vec2(0.0, 0.401))
  rig.lift()
  expect rig.drain() == expected
}

test "a catch presses nothing, however near a row or an ordinary button it is" {
  var rig = spaced(0.0, with_add_at(0.035))
  rig.flick()
  rig.wait(10ms * each(0..8))
  _ = rig.drain()
  expect rig.is_coasting()
  rig.tap(each(0.0, 0.05), 0.047)
  expect not rig.is_coasting() and rig.drain() == []
}

test "a slide may stray past the window's edge by the margin too" {
  (step, expected) = each((0.024, click(on_list("r10"))), (0.026, lost(on_list("r10"), :slid_off)))
  var rig = spaced(0.43, Panel { ..list(), scrolling: :off })
  rig.land(0.05, 0.085)
  rig.drag(step, 1)
  rig.lift()
  expect rig.drain() == expected
}

test "two hands that miss the same row from either side each activate it" {
  var rig = spaced(0.4)
  for z in [0.03, -0.02, 0.03] {
    rig.hands = [finger(-0.05, 0.048, z), finger(0.05, 0.012, z)]
    rig.frame()
  }

  expect rig.drain(0) == click(on_list("r11")) and rig.drain(1) == click(on_list("r11"))
}
