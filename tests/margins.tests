// A panel's margin, and the near misses that it forgives.

import thinair { Button, Panel, Pointer, Scene }
import vectors { vec2, vec3 }
import ./lists { Desk, rows_of }

fn key(id: Str, x: F64, y: F64 = 0.0) -> Button {
  Button { id, center: vec2(x, y), size: vec2(0.02, 0.02) }
}

fn pad() -> Panel {
  buttons: List<Button> = [key("a", -0.015), key("b", 0.015), key("c", 0.088)]
  Panel { id: "pad", center: vec3(0.0, 0.0, -0.5), size: vec2(0.2, 0.1), buttons }
}

// A panel without content. With no margin given, none is set.
fn desk_with(margin: F64?, panel: Panel = pad()) -> Desk {
  var scene = Scene.new()
  scene.put(panel)
  if margin is some(meters) { scene.set_margin(panel.id, meters) }
  Desk { scene, panel: panel.id, pointers: [Pointer.new(), Pointer.new()] }
}

test "a margin starts at zero, and lasts until its panel is removed" {
  expect desk_with(none).scene.margin_of("pad") == 0.0
  var scene = desk_with(0.008).scene
  scene.put(Panel { ..pad(), center: vec3(0.01, 0.0, -0.5) })
  for _ in 0..2 { scene.put_content("pad", rows_of()) }
  _ = scene.remove_content("pad")
  scene.put(Panel { ..pad(), id: "other" })
  expect scene.margin_of("pad") == 0.008 and scene.margin_of("other") == 0.0

  _ = scene.remove("pad")
  expect scene.margin_of("pad") is none
  scene.put(pad())
  expect scene.margin_of("pad") == 0.0
}

test "a bad margin is refused, as is one for a panel that isn't there" {
  var scene = desk_with(0.008).scene
  expect scene.set_margin("pad", each(-0.001, F64.nan(), F64.infinity())) fails :out_of_range
  expect scene.set_margin("other", 0.004) fails :no_panel
  expect scene.margin_of("pad") == 0.008 and scene.margin_of("other") is none
  scene.set_margin("pad", 0.0)
  expect scene.margin_of("pad") == 0.0
}
