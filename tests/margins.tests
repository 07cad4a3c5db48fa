// A panel's margin, and the near misses that it forgives.

import thinair { Button, Event, Panel, Target }
import vectors { vec2, vec3 }
import ./kit/checks { click, is_near, lost }
import ./kit/hands { finger, ray }
import ./kit/panels { rows_of }
import ./kit/rig { Rig }

fn key(id: Str, x: F64, y: F64 = 0.0) -> Button {
  Button { id, center: vec2(x, y), size: vec2(0.02, 0.02) }
}

fn pad() -> Panel {
  buttons: List<Button> = [key("a", -0.015), key("b", 0.015), key("c", 0.088)]
  Panel { id: "pad", center: vec3(0.0, 0.0, -0.5), size: vec2(0.2, 0.1), buttons }
}

// With no margin given, none is set.
fn with_margin(margin: F64?, panel: Panel = pad()) -> Rig {
  var rig = Rig([panel])
  if margin is some(meters) { rig.scene.set_margin(panel.id, meters) }
  rig
}

fn on_pad(button: Str) -> Target { Target { panel: "pad", button } }

test "a margin starts at zero, and lasts until its panel is removed" {
  expect with_margin(none).scene.margin_of("pad") == 0.0
  var scene = with_margin(0.008).scene
  scene.put(Panel { ..pad(), center: vec3(0.01, 0.0, -0.5) })
  for _ in 0..2 { scene.put_content("pad", rows_of()) }
  _ = scene.remove_content("pad")
  scene.put(Panel { ..pad(), id: "other" })
  expect scene.margin_of("pad") == 0.008 and scene.margin_of("other") == 0.0

  _ = scene.remove("pad")
  expect scene.margin_of("pad") is none
  scene.put(pad())
  expect scene.margin_of("pad") == 0.0
}

test "a bad margin is refused, as is one for a panel that isn't there" {
  var scene = with_margin(0.008).scene
  expect scene.set_margin("pad", each(-0.001, F64.nan(), F64.infinity())) fails :out_of_range
  expect scene.set_margin("other", 0.004) fails :no_panel
  expect scene.margin_of("pad") == 0.008 and scene.margin_of("other") is none
  scene.set_margin("pad", 0.0)
  expect scene.margin_of("pad") == 0.0
}

test "a near miss hovers and sinks the button, and the cursor and the fingertip stay in the gap" {
  var rig = with_margin(0.008)
  rig.show(finger(-0.002, 0.0, 0.03))
  expect rig.view().hovered == on_pad("a")
  expect rig.view().cursor?.point == vec2(-0.002, 0.0)
  rig.show(finger(-0.002, 0.0, -0.02))
  expect rig.depth_of("pad", "a") == 0.008
  expect rig.view().cursor?.point == vec2(-0.002, 0.0)
  expect is_near(rig.view().fingertip, vec3(-0.002, 0.0, -0.5))
  rig.show(finger(-0.002, 0.0, 0.03))
  expect rig.drain() == click(on_pad("a"))
}

test "a tap in a gap goes to the nearer button, or in a tie the later, and needs a margin" {
  (x, button) = each((-0.002, "a"), (0.002, "b"), (0.0, "b"))
  var rig = with_margin(0.008), strict = with_margin(none)
  rig.tap(x, 0.0)
  strict.tap(x, 0.0)
  expect rig.drain() == click(on_pad(button)) and strict.drain_all() == []
}

test "the margin is measured in a straight line, and stops at the panel's edge" {
  (x, y, expected) = each(
    (-0.015, 0.017, click(on_pad("a"))),
    (-0.030, 0.015, click(on_pad("a"))),
    (-0.015, 0.019, List<Event>()),
    (-0.031, 0.016, List<Event>()),
    (0.099, 0.0, click(on_pad("c"))),
    (0.101, 0.0, List<Event>()),
  )

  var rig = with_margin(0.008)
  rig.tap(x, y)
  expect rig.drain() == expected
}

test "a wide margin reaches far, and never takes a spot from the button that it's on" {
  (x, y) = each((-0.006, 0.0), (-0.015, 0.028))
  var rig = with_margin(each(0.02, F64.max_value()))
  rig.tap(x, y)
  expect rig.drain() == click(on_pad("a"))
}

test "a spot that's exactly the margin away counts" {
  square = Button { id: "a", center: vec2(0.0, 0.0), size: vec2(0.03125, 0.03125) }
  var rig = with_margin(0.015625, Panel { ..pad(), buttons: [square] })
  rig.tap(0.03125, 0.0)
  expect rig.drain() == click(on_pad("a"))
}

test "where two buttons share an edge, the one on top wins however that rounds" {
  y = 0.001 * F64(each(0..20))
  under = Button { id: "under", center: vec2(0.0, y - 0.015), size: vec2(0.06, 0.05) }
  var rig = with_margin(0.008, Panel { ..pad(), buttons: [under, key("over", 0.0, y)] })
  rig.tap(0.0, y + 0.015)
  expect rig.drain() == click(on_pad("over"))
}

test "a button that's all past the panel's edge is never the nearest" {
  (x, expected) =
    each((0.109, click(on_pad("out"))), (0.11, click(on_pad("c"))), (0.1101, click(on_pad("c"))))
  var rig = with_margin(0.008, Panel { ..pad(), buttons: [key("c", 0.08), key("out", x)] })
  rig.tap(0.097, 0.0)
  expect rig.drain() == expected
}

test "a slide may stray farther by the margin" {
  (y, margin, expected) = each<(F64, F64?, List<Event>)>(
    (0.027, 0.008, click(on_pad("a"))),
    (0.033, 0.008, lost(on_pad("a"), :slid_off)),
    (0.027, none, lost(on_pad("a"), :slid_off)),
    (0.033, none, lost(on_pad("a"), :slid_off)),
  )

  var rig = with_margin(margin)
  for hand in [finger(-0.015, 0.0, 0.03), finger(-0.015, 0.0, -0.02)] { rig.show(hand) }
  for z in [-0.02, 0.03] { rig.show(finger(-0.015, y, z)) }
  expect rig.drain() == expected
}

test "a slide may stray no farther past the panel's edge" {
  (y, expected) = each((0.061, click(on_pad("a"))), (0.063, lost(on_pad("a"), :slid_off)))
  var rig = with_margin(0.05)
  rig.land(-0.015, 0.0)
  rig.drag(y, 1)
  rig.lift()
  expect rig.drain() == expected
}

test "a new margin applies from the next tracked sample, even to a press" {
  (margin, expected) = each((0.007, click(on_pad("a"))), (0.005, lost(on_pad("a"), :slid_off)))
  var rig = with_margin(none)
  rig.show(finger(-0.015, 0.028, 0.03))
  rig.scene.set_margin("pad", 0.02)
  rig.frame()
  expect rig.view().hovered == on_pad("a")
  rig.show(finger(-0.015, 0.028, -0.02))

  // A margin that only an untracked sample saw doesn't count.
  rig.scene.set_margin("pad", 0.0)
  rig.show(none)
  rig.scene.set_margin("pad", margin)
  for z in [-0.02, 0.03] { rig.show(finger(-0.015, 0.028, z)) }
  expect rig.drain() == expected
}

fn wall() -> Panel {
  only = Button { id: "go", center: vec2(0.0, 0.0), size: vec2(0.08, 0.08) }
  Panel { id: "wall", center: vec3(0.0, 0.0, -2.0), size: vec2(1.0, 1.0), buttons: [only] }
}

const go = Target { panel: "wall", button: "go" }

test "a ray that just misses hovers over the button, and a pinch there activates it" {
  (x, is_hit) = each((0.06, true), (0.08, false))
  var rig = with_margin(0.03, wall())
  for gap in [0.06, 0.005, 0.06] {
    rig.show(ray(x, 0.0, gap))
    expect rig.view().hovered == if is_hit { some(go) } else { none }
    expect is_near(rig.view().cursor?.position, vec3(x, 0.0, -2.0))
  }

  expect rig.drain() == if is_hit { click(go) } else { [] }
}

test "a pinch goes by the near miss that it was aimed with, and not by where closing takes it" {
  (aimed, shifted, is_hit) = each((0.06, 0.15, true), (0.08, 0.06, false))
  var rig = with_margin(0.03, wall())
  for hand in [ray(aimed, 0.0, 0.06), ray(shifted, 0.0, 0.005), ray(aimed, 0.0, 0.06)] {
    rig.show(hand)
  }

  expect rig.drain().has(:activated(go)) == is_hit
}

// A bare panel that's `height` in front of a spot of another.
fn cover(over: Panel, x: F64, width: F64, height: F64) -> Panel {
  Panel { id: "cover", center: over.center + vec3(x, 0.0, height), size: vec2(width, width) }
}

test "a margin doesn't reach a button that's hidden, even by a panel of just its size" {
  var rig = with_margin(0.02)
  (width, height) = each((0.02, 0.0), (0.024, 0.0), (0.024, 0.02))
  (x, y) = each((-0.002, 0.0), (-0.03, 0.0), (-0.015, 0.015), (-0.03, -0.015))
  rig.scene.put(cover(pad(), -0.015, width, height))
  rig.show(finger(x, y, 0.03))
  expect rig.view().cursor?.point == vec2(x, y)
  rig.tap(x, y)
  expect rig.drain_all() == []
}

test "it reaches a button whose nearest part is in the open, though the rest isn't" {
  var rig = with_margin(0.008)
  rig.scene.put(cover(pad(), -0.02, 0.024, each(0.0, 0.02)))
  rig.tap(-0.002, 0.0)
  expect rig.drain() == click(on_pad("a"))
}

test "a near miss loses a button that's covered before it's pressed, but not after" {
  (depth, expected) = each((-0.002, List<Event>()), (-0.02, click(on_pad("a"))))
  var rig = with_margin(0.008)
  for z in [0.03, depth] { rig.show(finger(-0.002, 0.0, z)) }
  rig.scene.put(cover(pad(), -0.015, 0.022, 0.0))
  for z in [-0.02, 0.03] { rig.show(finger(-0.002, 0.0, z)) }
  expect rig.drain() == expected
}

test "a margin doesn't take a ray to a button that another panel is in front of" {
  (width, height) = each((0.08, 0.0), (0.09, 0.0), (0.05, 1.0))
  (x, is_hit) = each((0.0, false), (-0.02, true))
  var rig = with_margin(0.03, wall())
  rig.scene.put(cover(wall(), x, width, height))
  for gap in [0.06, 0.005, 0.06] {
    rig.show(ray(0.06, 0.0, gap))
    expect rig.view().cursor?.panel == "wall"
    expect (rig.view().hovered == go) == is_hit
  }

  expect rig.drain().has(:activated(go)) == is_hit
}

test "a pinch doesn't press a button that it missed, if that's covered as the fingers close" {
  var rig = with_margin(0.03, wall())
  rig.show(ray(0.06, 0.0, 0.06))
  rig.scene.put(cover(wall(), 0.0, 0.09, 0.0))
  rig.point(0.06, 0.0, [0.005, 0.06])
  expect rig.drain() == []
}
