// What a caller puts in a scene, and how answers name its parts.

part checks

import vectors { vec2, vec3 }
import ./surface { Surface, Vec2, Vec3, is_length, is_position, is_within }

// A rectangle on a panel. Its center is measured from the panel's, with x right and y up. Its face
// rests level with the panel, and it's pressed once it has been pushed in by `travel`.
pub data Button { id: Text, center: Vec2, size: Vec2, travel: F64 = 0.008 }

pub fn Button.contains(self, point: Vec2, margin: F64 = 0.0) -> Bool {
  is_within(@size, point - @center, margin)
}

// Which ways a panel's content can be dragged.
pub type Scrolling = off | horizontal | vertical | both

// Returns the part of a movement that scrolls.
internal fn Scrolling.part_of(self, movement: Vec2) -> Vec2 {
  match self {
    :off => vec2(0.0, 0.0)
    :horizontal => vec2(movement.x, 0.0)
    :vertical => vec2(0.0, movement.y)
    :both => movement
  }
}

// The rectangle on a panel that its content shows through, measured as its buttons are.
pub data Window { center: Vec2, size: Vec2 }

internal fn Window.contains(self, point: Vec2, margin: F64 = 0.0) -> Bool {
  is_within(@size, point - @center, margin)
}

// What scrolls behind a panel's window. Its buttons are given where they are at an offset of zero,
// when its top left corner is at the window's. The panel's ordinary buttons lie on top of them.
//
// It isn't a field of Panel, since a new field would break callers whose patterns name them all.
pub data Content {
  window: Window,
  size: Vec2,
  buttons: List<Button> = [],
  // How long a flick takes to slow to a stop. With 0s, it doesn't coast.
  coast_time: Duration = 1s,
}

// How much wider and taller than its window the content is.
internal fn Content.extra(self) -> Vec2 { (@size - @window.size).max(Vec2.zero()) }

// A flat rectangle in space. `facing` points out of its front, toward the user, and `up` only has
// to be roughly right. Where buttons overlap, the later one is on top.
pub data Panel {
  id: Text,
  center: Vec3,
  size: Vec2,
  facing: Vec3 = vec3(0.0, 0.0, 1.0),
  up: Vec3 = vec3(0.0, 1.0, 0.0),
  buttons: List<Button> = [],
  scrolling: Scrolling = :off,
}

// Names one button of one panel.
pub data Target { panel: Text, button: Text }

// The spot on a panel that a hand is over, pointing at or touching.
pub data Cursor {
  panel: Text,
  point: Vec2,     // On the panel, measured as its buttons are.
  position: Vec3,  // The same spot in space.
  distance: F64,   // From the fingertip, which is 0 once it touches, or along the ray.
}

pub fn cursor_on(panel: Str, surface: Surface, point: Vec2, distance: F64) -> Cursor {
  Cursor { panel, point, position: surface.to_world(point), distance }
}

// The claims about offsets are written in these terms.

// y runs from 0 up to the content's extra height, and x from 0 down to minus its extra width.
spec fn Content.limits(self) -> (F64, F64) {
  (-max(@size.x - @window.size.x, 0.0), max(@size.y - @window.size.y, 0.0))
}

internal spec fn Content.allows(self, offset: Vec2) -> Bool {
  (left, top) = @limits()
  left <= offset.x <= 0.0 and 0.0 <= offset.y <= top
}

internal spec fn Content.is_nearest_allowed(self, offset: Vec2, wanted: Vec2) -> Bool {
  (left, top) = @limits()
  offset.x == wanted.x.clamp(left, 0.0) and offset.y == wanted.y.clamp(0.0, top)
}
