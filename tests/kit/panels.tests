// The panels that most tests use. They all face +z.

import thinair { Button, Content, Panel, Target, Window }
import vectors { vec2, vec3 }

// A panel 40 cm square that faces +z. Two keys, each 10 cm square, meet at its center.
pub fn keypad(id: Str = "pad", z: F64 = 0.0) -> Panel {
  size = vec2(0.1, 0.1)
  buttons: List<Button> = [
    Button { id: "left", center: vec2(-0.05, 0.0), size },
    Button { id: "right", center: vec2(0.05, 0.0), size },
  ]

  Panel { id, center: vec3(0.0, 0.0, z), size: vec2(0.4, 0.4), buttons }
}

pub const left = Target { panel: "pad", button: "left" }
pub const right = Target { panel: "pad", button: "right" }

// The keypad, as a panel that scrolls up and down.
pub fn scrolling_keypad() -> Panel { Panel { ..keypad(), scrolling: :vertical } }

// A list 50 cm from the shoulder, with a header that has one button.
pub fn list() -> Panel {
  Panel {
    id: "list",
    center: vec3(0.0, 0.0, -0.5),
    size: vec2(0.2, 0.3),
    buttons: [Button { id: "back", center: vec2(-0.07, 0.12), size: vec2(0.04, 0.04) }],
    scrolling: :vertical,
  }
}

// Its content, in rows 4 cm tall.
pub fn rows_of(count: Size = 50) -> Content {
  Content {
    window: Window { center: vec2(0.0, -0.03), size: vec2(0.2, 0.24) },
    size: vec2(0.2, 0.04 * F64(count)),
    buttons: List.filled_by(count, k => {
      Button { id: "r{k}", center: vec2(0.0, 0.07 - 0.04 * F64(k)), size: vec2(0.2, 0.04) }
    }),
  }
}

pub fn on_list(button: Str) -> Target { Target { panel: "list", button } }

// A panel 1 m square, straight ahead of a shoulder at the origin, with one button at its center.
pub fn page(id: Str = "page", button: Str = "next", z: F64 = -2.0) -> Panel {
  only = Button { id: button, center: vec2(0.0, 0.0), size: vec2(0.3, 0.2) }
  Panel { id, center: vec3(0.0, 0.0, z), size: vec2(1.0, 1.0), buttons: [only] }
}

pub const next = Target { panel: "page", button: "next" }

// A menu 50 cm from a shoulder at the origin, with one button at its center.
pub fn menu() -> Panel {
  button = Button { id: "ok", center: vec2(0.0, 0.0), size: vec2(0.08, 0.04) }
  Panel { id: "menu", center: vec3(0.0, 0.0, -0.5), size: vec2(0.3, 0.2), buttons: [button] }
}

pub const ok = Target { panel: "menu", button: "ok" }
