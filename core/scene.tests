import vectors { vec2, vec3 }

fn key(id: Str, x: F64) -> Button { Button { id, center: vec2(x, 0.0), size: vec2(0.1, 0.1) } }

fn menu() -> Panel {
  Panel { id: "menu", center: vec3(0.0, 0.0, 0.0), size: vec2(0.2, 0.2), buttons: [key("a", 0.0)] }
}

test "a panel can be added, replaced and removed" {
  var scene = Scene.new()
  scene.put(menu())
  wider = Panel { ..menu(), size: vec2(0.4, 0.2) }
  scene.put(wider)
  expect scene.get("menu") == wider
  expect scene.remove("menu") == wider
  expect scene.get("menu") is none and scene.remove("menu") is none
}

test "a bad panel is refused, and the old one stays" {
  var scene = Scene.new()
  scene.put(menu())
  bad = each(0.0, -1.0, F64.infinity(), 0.0 / 0.0)
  expect scene.put(Panel { ..menu(), size: vec2(0.1, bad) }) fails :size
  expect scene.put(Panel { ..menu(), center: vec3(1e300, 0.0, 0.0) }) fails :center
  expect scene.put(Panel { ..menu(), facing: vec3(0.0, bad, 0.0) }) fails :orientation

  for button in [
    Button { ..key("a", 0.0), travel: bad },
    Button { ..key("a", 0.0), size: vec2(bad, 0.1) },
    key("a", 0.0 / 0.0),
  ] {
    expect scene.put(Panel { ..menu(), buttons: [button] }) fails :button("a")
  }

  twins = Panel { ..menu(), buttons: [key("a", 0.0), key("a", 0.1)] }
  expect scene.put(twins) fails :duplicate_button("a")
  expect scene.get("menu") == menu()
}

test "the later of two buttons is on top, and the panel's edge cuts it off" {
  var scene = Scene.new()
  scene.put(Panel { ..menu(), buttons: [key("under", 0.0), key("over", 0.08)] })
  placed = scene.panels.get("menu") else panic("it was just added")
  expect placed.button_at(vec2(0.0, 0.0))?.id == "under"
  expect placed.button_at(vec2(0.04, 0.0))?.id == "over"
  expect placed.button_at(vec2(0.11, 0.0)) is none
  expect placed.button_at(vec2(0.0, 0.08)) is none
}
