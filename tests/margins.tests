// A panel's margin, and the near misses that it forgives.

import thinair { Button, Content, Event, Panel, Target }
import vectors { vec2, vec3 }
import ./kit/checks { click, is_near, lost }
import ./kit/hands { finger, ray }
import ./kit/panels { list, menu, ok, on_list, rows_of }
import ./kit/rig { Rig }

fn key(id: Str, x: F64, y: F64 = 0.0) -> Button {
  Button { id, center: vec2(x, y), size: vec2(0.02, 0.02) }
}

fn pad() -> Panel {
  buttons: List<Button> = [key("a", -0.015), key("b", 0.015), key("c", 0.088)]
  Panel { id: "pad", center: vec3(0.0, 0.0, -0.5), size: vec2(0.2, 0.1), buttons }
}

// With no margin given, none is set.
fn with_margin(margin: F64?, panel: Panel = pad()) -> Rig {
  var rig = Rig([panel])
  if margin is some(meters) { rig.scene.set_margin(panel.id, meters) }
  rig
}

fn on_pad(button: Str) -> Target { Target { panel: "pad", button } }

test "a margin starts at zero, and lasts until its panel is removed" {
  expect with_margin(none).scene.margin_of("pad") == 0.0
  var scene = with_margin(0.008).scene
  scene.put(Panel { ..pad(), center: vec3(0.01, 0.0, -0.5) })
  for _ in 0..2 { scene.put_content("pad", rows_of()) }
  _ = scene.remove_content("pad")
  scene.put(Panel { ..pad(), id: "other" })
  expect scene.margin_of("pad") == 0.008 and scene.margin_of("other") == 0.0

  _ = scene.remove("pad")
  expect scene.margin_of("pad") is none
  scene.put(pad())
  expect scene.margin_of("pad") == 0.0
}

test "a bad margin is refused, as is one for a panel that isn't there" {
  var scene = with_margin(0.008).scene
  expect scene.set_margin("pad", each(-0.001, F64.nan(), F64.infinity())) fails :out_of_range
  expect scene.set_margin("other", 0.004) fails :no_panel
  expect scene.margin_of("pad") == 0.008 and scene.margin_of("other") is none
  scene.set_margin("pad", 0.0)
  expect scene.margin_of("pad") == 0.0
}

test "a near miss hovers and sinks the button, and the cursor and the fingertip stay in the gap" {
  var rig = with_margin(0.008)
  rig.show(finger(-0.002, 0.0, 0.03))
  expect rig.view().hovered == on_pad("a")
  expect rig.view().cursor?.point == vec2(-0.002, 0.0)
  rig.show(finger(-0.002, 0.0, -0.02))
  expect rig.depth_of("pad", "a") == 0.008
  expect rig.view().cursor?.point == vec2(-0.002, 0.0)
  expect is_near(rig.view().fingertip, vec3(-0.002, 0.0, -0.5))
  rig.show(finger(-0.002, 0.0, 0.03))
  expect rig.drain() == click(on_pad("a"))
}

test "a tap in a gap goes to the nearer button, or in a tie the later, and needs a margin" {
  (x, button) = each((-0.002, "a"), (0.002, "b"), (0.0, "b"))
  var rig = with_margin(0.008), strict = with_margin(none)
  rig.tap(x, 0.0)
  strict.tap(x, 0.0)
  expect rig.drain() == click(on_pad(button)) and strict.drain_all() == []
}

test "the margin is measured in a straight line, and stops at the panel's edge" {
  (x, y, expected) = each(
    (-0.015, 0.017, click(on_pad("a"))),
    (-0.030, 0.015, click(on_pad("a"))),
    (-0.015, 0.019, List<Event>()),
    (-0.031, 0.016, List<Event>()),
    (0.099, 0.0, click(on_pad("c"))),
    (0.101, 0.0, List<Event>()),
  )

  var rig = with_margin(0.008)
  rig.tap(x, y)
  expect rig.drain() == expected
}

test "a wide margin reaches far, and never takes a spot from the button that it's on" {
  (x, y) = each((-0.006, 0.0), (-0.015, 0.028))
  var rig = with_margin(each(0.02, F64.max_value()))
  rig.tap(x, y)
  expect rig.drain() == click(on_pad("a"))
}

test "a spot that's exactly the margin away counts" {
  square = Button { id: "a", center: vec2(0.0, 0.0), size: vec2(0.03125, 0.03125) }
  var rig = with_margin(0.015625, Panel { ..pad(), buttons: [square] })
  rig.tap(0.03125, 0.0)
  expect rig.drain() == click(on_pad("a"))
}

test "where two buttons share an edge, the one on top wins however that rounds" {
  y = 0.001 * F64(each(0..20))
  under = Button { id: "under", center: vec2(0.0, y - 0.015), size: vec2(0.06, 0.05) }
  var rig = with_margin(0.008, Panel { ..pad(), buttons: [under, key("over", 0.0, y)] })
  rig.tap(0.0, y + 0.015)
  expect rig.drain() == click(on_pad("over"))
}

test "a button that's all past the panel's edge is never the nearest" {
  (x, expected) =
    each((0.109, click(on_pad("out"))), (0.11, click(on_pad("c"))), (0.1101, click(on_pad("c"))))
  var rig = with_margin(0.008, Panel { ..pad(), buttons: [key("c", 0.08), key("out", x)] })
  rig.tap(0.097, 0.0)
  expect rig.drain() == expected
}

test "a slide may stray farther by the margin" {
  (y, margin, expected) = each<(F64, F64?, List<Event>)>(
    (0.027, 0.008, click(on_pad("a"))),
    (0.033, 0.008, lost(on_pad("a"), :slid_off)),
    (0.027, none, lost(on_pad("a"), :slid_off)),
    (0.033, none, lost(on_pad("a"), :slid_off)),
  )

  var rig = with_margin(margin)
  for hand in [finger(-0.015, 0.0, 0.03), finger(-0.015, 0.0, -0.02)] { rig.show(hand) }
  for z in [-0.02, 0.03] { rig.show(finger(-0.015, y, z)) }
  expect rig.drain() == expected
}

test "a margin lets a slide stray no farther past the panel's edge" {
  (y, expected) = each((0.061, click(on_pad("a"))), (0.063, lost(on_pad("a"), :slid_off)))
  var rig = with_margin(0.05)
  rig.land(-0.015, 0.0)
  rig.drag(y, 1)
  rig.lift()
  expect rig.drain() == expected
}

test "a new margin applies from the next tracked sample, even to a press" {
  (margin, expected) = each((0.007, click(on_pad("a"))), (0.005, lost(on_pad("a"), :slid_off)))
  var rig = with_margin(none)
  rig.show(finger(-0.015, 0.028, 0.03))
  rig.scene.set_margin("pad", 0.02)
  rig.frame()
  expect rig.view().hovered == on_pad("a")
  rig.show(finger(-0.015, 0.028, -0.02))

  // A margin that only an untracked sample saw doesn't count.
  rig.scene.set_margin("pad", 0.0)
  rig.show(none)
  rig.scene.set_margin("pad", margin)
  for z in [-0.02, 0.03] { rig.show(finger(-0.015, 0.028, z)) }
  expect rig.drain() == expected
}

fn wall() -> Panel {
  only = Button { id: "go", center: vec2(0.0, 0.0), size: vec2(0.08, 0.08) }
  Panel { id: "wall", center: vec3(0.0, 0.0, -2.0), size: vec2(1.0, 1.0), buttons: [only] }
}

const go = Target { panel: "wall", button: "go" }

test "a ray that just misses hovers over the button, and a pinch there activates it" {
  (x, is_hit) = each((0.06, true), (0.08, false))
  var rig = with_margin(0.03, wall())
  for gap in [0.06, 0.005, 0.06] {
    rig.show(ray(x, 0.0, gap))
    expect rig.view().hovered == if is_hit { some(go) } else { none }
    expect is_near(rig.view().cursor?.position, vec3(x, 0.0, -2.0))
  }

  expect rig.drain() == if is_hit { click(go) } else { [] }
}

test "a pinch goes by the near miss that it was aimed with, and not by where closing takes it" {
  (aimed, shifted, is_hit) = each((0.06, 0.15, true), (0.08, 0.06, false))
  var rig = with_margin(0.03, wall())
  for hand in [ray(aimed, 0.0, 0.06), ray(shifted, 0.0, 0.005), ray(aimed, 0.0, 0.06)] {
    rig.show(hand)
  }

  expect rig.drain().has(:activated(go)) == is_hit
}

// A bare panel that's `height` in front of a spot of another.
fn cover(over: Panel, x: F64, width: F64, height: F64) -> Panel {
  Panel { id: "cover", center: over.center + vec3(x, 0.0, height), size: vec2(width, width) }
}

test "a margin doesn't reach a button that's hidden, even by a panel of just its size" {
  var rig = with_margin(0.02)
  (width, height) = each((0.02, 0.0), (0.024, 0.0), (0.024, 0.02))
  (x, y) = each((-0.002, 0.0), (-0.03, 0.0), (-0.015, 0.015), (-0.03, -0.015))
  rig.scene.put(cover(pad(), -0.015, width, height))
  rig.show(finger(x, y, 0.03))
  expect rig.view().cursor?.point == vec2(x, y)
  rig.tap(x, y)
  expect rig.drain_all() == []
}

test "a margin reaches a button whose nearest part is in the open, though the rest isn't" {
  var rig = with_margin(0.008)
  rig.scene.put(cover(pad(), -0.02, 0.024, each(0.0, 0.02)))
  rig.tap(-0.002, 0.0)
  expect rig.drain() == click(on_pad("a"))
}

test "a near miss loses a button that's covered before it's pressed, but not after" {
  (depth, expected) = each((-0.002, List<Event>()), (-0.02, click(on_pad("a"))))
  var rig = with_margin(0.008)
  for z in [0.03, depth] { rig.show(finger(-0.002, 0.0, z)) }
  rig.scene.put(cover(pad(), -0.015, 0.022, 0.0))
  for z in [-0.02, 0.03] { rig.show(finger(-0.002, 0.0, z)) }
  expect rig.drain() == expected
}

test "a touch that slides past a button's hidden edge only loses it if there's a margin" {
  (margin, expected) = each((0.0, click(ok)), (0.001, List<Event>()))
  var rig = with_margin(margin, menu())
  rig.scene.put(Panel { id: "strip", center: vec3(0.0, 0.015, -0.5), size: vec2(0.1, 0.02) })
  for (y, z) in [(0.0, 0.03), (0.0, -0.002), (0.028, -0.002), (0.028, -0.02), (0.028, 0.03)] {
    rig.show(finger(0.0, y, z))
  }

  expect rig.drain() == expected
}

test "a margin doesn't take a ray to a button that another panel is in front of" {
  (width, height) = each((0.08, 0.0), (0.09, 0.0), (0.05, 1.0))
  (x, is_hit) = each((0.0, false), (-0.02, true))
  var rig = with_margin(0.03, wall())
  rig.scene.put(cover(wall(), x, width, height))
  for gap in [0.06, 0.005, 0.06] {
    rig.show(ray(0.06, 0.0, gap))
    expect rig.view().cursor?.panel == "wall"
    expect (rig.view().hovered == go) == is_hit
  }

  expect rig.drain().has(:activated(go)) == is_hit
}

test "a pinch doesn't press a button that it missed, if that's covered as the fingers close" {
  var rig = with_margin(0.03, wall())
  rig.show(ray(0.06, 0.0, 0.06))
  rig.scene.put(cover(wall(), 0.0, 0.09, 0.0))
  rig.point(0.06, 0.0, [0.005, 0.06])
  expect rig.drain() == []
}

// In these, the panel has content.

// Rows 3 cm tall and 1 cm apart, with a margin of 8 mm.
fn spaced(offset: F64, panel: Panel = Panel { ..list(), buttons: [] }) -> Rig {
  buttons = rows_of().buttons.map(row => Button { ..row, size: vec2(0.2, 0.03) })
  var rig = Rig.with_list(offset, panel, Content { ..rows_of(), buttons })
  rig.scene.set_margin("list", 0.008)
  rig
}

// The list with one ordinary button, 2 cm square.
fn with_add_at(y: F64) -> Panel {
  Panel { ..list(), buttons: [Button { id: "add", center: vec2(0.0, y), size: vec2(0.02, 0.02) }] }
}

test "a poke or a pinch between two rows activates the nearer, or in a tie the later" {
  (y, row) = each((0.052, "r10"), (0.048, "r11"), (0.05, "r11"))
  var rig = spaced(0.4)
  rig.tap(0.0, y)
  expect rig.drain() == click(on_list(row))

  var far = spaced(0.4, Panel { ..list(), center: vec3(0.0, 0.0, -2.0) })
  far.point(0.0, y, [0.06, 0.005, 0.06])
  expect far.drain() == click(on_list(row))
}

test "a drag from between two rows scrolls, and activates nothing" {
  var rig = spaced(0.4)
  rig.land(0.0, 0.048)
  rig.drag(-0.002, 25)
  rig.lift()
  events = rig.drain()
  expect rig.is_at(0.35) and events[..2] == lost(on_list("r11"), :became_scroll)
  expect not events.any(event => event is :activated(_))
}

test "a row that's all cut off by the window is never the nearest" {
  (offset, row) = each((0.394, "r9"), (0.395, "r10"), (0.396, "r10"))
  var rig = spaced(offset)
  rig.tap(0.0, 0.087)
  expect rig.drain() == click(on_list(row))
}

test "a spot outside the window never counts as on a row" {
  var rig = spaced(each(0.404, 0.42))
  rig.tap(0.0, 0.092)
  expect rig.drain_all() == []

  var far = spaced(0.42, Panel { ..list(), center: vec3(0.0, 0.0, -2.0) })
  far.point(0.0, 0.092, [0.06, 0.005, 0.06])
  expect far.drain_all() == []
}

test "a spot outside the window can count as on an ordinary button, and can't start a drag" {
  var rig = spaced(0.42, with_add_at(0.108))
  rig.tap(0.0, 0.092)
  expect rig.drain() == click(on_list("add"))
  rig.land(each(0.0, 0.05), 0.092)
  rig.drag(-0.002, 25)
  rig.lift()
  expect rig.is_at(0.42) and not rig.drain().has(:scroll_started("list"))
}

test "an ordinary button beats a row in a tie, but not one that's nearer or under the finger" {
  // The button and r11 both have their top edge at 0.045, and r10 has its bottom at 0.055.
  (x, y, button) = each(
    (0.0, 0.048, "add"),
    (0.0, 0.05, "add"),
    (0.0, 0.052, "r10"),
    (0.012, 0.048, "r11"),
    (0.011, 0.035, "r11"),
  )

  var rig = spaced(0.4, with_add_at(0.035))
  rig.tap(x, y)
  expect rig.drain() == click(on_list(button))
}

test "a near miss of an ordinary button from inside the window can drag" {
  (samples, offset) = each((5, 0.4), (7, 0.386), (25, 0.35))
  var rig = spaced(0.4, with_add_at(0.035))
  rig.land(0.0, 0.048)
  rig.drag(-0.002, samples)
  rig.lift()
  expect rig.is_at(offset)
  expect rig.drain()[..2]
    == if samples == 5 { click(on_list("add")) } else { lost(on_list("add"), :became_scroll) }
}

test "when the content moves, a near miss loses a row and keeps an ordinary button" {
  (x, expected) = each((0.0, click(on_list("add"))), (0.05, lost(on_list("r11"), :became_scroll)))
  var rig = spaced(0.4, with_add_at(0.035))
  rig.land(x, 0.048)
  rig.scene.set_offset("list", vec2(0.0, 0.401))
  rig.lift()
  expect rig.drain() == expected
}

test "a catch presses nothing, however near a row or an ordinary button it is" {
  var rig = spaced(0.0, with_add_at(0.035))
  rig.flick()
  rig.wait(10ms * each(0..8))
  _ = rig.drain()
  expect rig.is_coasting()
  rig.tap(each(0.0, 0.05), 0.047)
  expect not rig.is_coasting() and rig.drain() == []
}

test "a slide may stray past the window's edge by the margin too" {
  (step, expected) = each((0.024, click(on_list("r10"))), (0.026, lost(on_list("r10"), :slid_off)))
  var rig = spaced(0.43, Panel { ..list(), scrolling: :off })
  rig.land(0.05, 0.085)
  rig.drag(step, 1)
  rig.lift()
  expect rig.drain() == expected
}

test "two hands that miss the same row from either side each activate it" {
  var rig = spaced(0.4)
  for z in [0.03, -0.02, 0.03] {
    rig.hands = [finger(-0.05, 0.048, z), finger(0.05, 0.012, z)]
    rig.frame()
  }

  expect rig.drain(0) == click(on_list("r11")) and rig.drain(1) == click(on_list("r11"))
}
