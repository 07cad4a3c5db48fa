// Random panels and settings. The geometry here uses angles, and shares nothing with the package's.

import math { pi }
import random { Rng }
import thinair { Button, Hand, Panel, Scrolling, Settings, Vec2, Vec3 }
import vectors { vec2, vec3 }

pub fn between(low: F64, high: F64, edit rng: Rng) -> F64 { low + (high - low) * rng.float() }

// Returns a point in a rectangle around the origin.
pub fn spot_in(size: Vec2, edit rng: Rng) -> Vec2 {
  vec2(rng.float() - 0.5, rng.float() - 0.5) * size
}

pub fn jitter(most: F64, edit rng: Rng) -> Vec3 {
  vec3(rng.float() - 0.5, rng.float() - 0.5, rng.float() - 0.5) * (2.0 * most)
}

// Returns a direction that's up to `most` radians from +z.
pub fn leaning(most: F64, edit rng: Rng) -> Vec3 {
  slant = most * rng.float()
  Vec3.of(spin(vec2(slant.sin(), 0.0), between(-pi, pi, edit rng)), slant.cos())
}

fn spin(point: Vec2, angle: F64) -> Vec2 {
  (sin, cos) = (angle.sin(), angle.cos())
  vec2(point.x * cos - point.y * sin, point.x * sin + point.y * cos)
}

pub fn random_settings(edit rng: Rng) -> Settings {
  Settings {
    near_distance: between(0.05, 0.12, edit rng),
    far_distance: between(0.12, 0.2, edit rng),
    clearance: between(0.001, 0.01, edit rng),
    push_through: between(0.05, 0.4, edit rng),
    poke_slop: between(0.008, 0.025, edit rng),
    pinch_close: between(0.008, 0.02, edit rng),
    pinch_open: between(0.021, 0.05, edit rng),
    gap_noise: between(0.0005, 0.004, edit rng),
    pinch_slop: between(0.01, 0.05, edit rng),
    max_aim_shift: between(0.02, 0.15, edit rng),
    max_panel_step: between(0.04, 0.2, edit rng),
    min_confidence: between(0.1, 0.9, edit rng),
    grace: 10ms * (3 + rng.below(30)),
    max_dropout: 10ms * (1 + rng.below(10)),
  }
}

// A panel that's placed by its pitch, yaw and roll, which are the x, y and z of `angles`.
pub data Board {
  id: Text,
  center: Vec3,
  angles: Vec3,
  size: Vec2,
  buttons: List<Button>,
  scrolling: Scrolling,
  margin: F64 = 0.0,
}

// Its buttons may overlap each other and its edge, and have the same ids as any other board's.
pub fn random_board(id: Str, edit rng: Rng) -> Board {
  size = vec2(between(0.2, 0.6, edit rng), between(0.2, 0.6, edit rng))
  var buttons = List<Button>()
  for name in ["a", "b", "c", "d", "e"] {
    buttons.push(Button {
      id: name,
      center: spot_in(size, edit rng),
      size: size * vec2(between(0.1, 0.8, edit rng), between(0.1, 0.8, edit rng)),
      travel: between(0.001, 0.03, edit rng),
    })
  }

  Board {
    id,
    center: jitter(3.0, edit rng),
    angles: jitter(pi, edit rng),
    size,
    buttons,
    scrolling: Scrolling.all[rng.below(4)],
  }
}

// Neither direction has a length of 1, and `up` is only roughly right.
pub fn Board.panel(self) -> Panel {
  Panel {
    id: @id,
    center: @center,
    size: @size,
    facing: @turn(vec3(0.0, 0.0, 3.0)),
    up: @turn(vec3(0.0, 0.5, 0.2)),
    buttons: @buttons,
    scrolling: @scrolling,
  }
}

pub fn Board.turn(self, local: Vec3) -> Vec3 {
  xy = spin(local.xy(), @angles.z)
  yz = spin(vec2(xy.y, local.z), @angles.x)
  zx = spin(vec2(yz.y, xy.x), @angles.y)
  vec3(zx.y, yz.x, zx.x)
}

pub fn Board.to_world(self, local: Vec3) -> Vec3 { @center + @turn(local) }

pub fn Board.to_local(self, point: Vec3) -> Vec3 {
  offset = point - @center
  zx = spin(vec2(offset.z, offset.x), -@angles.y)
  yz = spin(vec2(offset.y, zx.x), -@angles.x)
  Vec3.of(spin(vec2(zx.y, yz.x), -@angles.z), yz.y)
}

// Puts a hand that's given in the board's coordinates into space.
pub fn Board.place(self, hand: Hand) -> Hand {
  Hand {
    index_tip: @to_world(hand.index_tip),
    thumb_tip: @to_world(hand.thumb_tip),
    knuckle: @to_world(hand.knuckle),
    shoulder: @to_world(hand.shoulder),
    confidence: hand.confidence,
  }
}

pub fn Board.covers(self, point: Vec2) -> Bool { is_inside(point, @size) }

pub fn Board.button_on_top(self, point: Vec2) -> Button? {
  var top: Button? = none
  for button in @buttons {
    if @covers(point) and is_inside(point - button.center, button.size) { top = button }
  }

  top
}

// Returns the nearest button within the margin of a point that's on none, and its nearest part.
pub fn Board.button_missed(self, point: Vec2) -> (Button, Vec2)? {
  if not @covers(point) or @button_on_top(point) is not none { return none }
  parts = @buttons.reversed().map(button => {
    (button, button.center + (point - button.center).min(button.size / 2.0).max(button.size / -2.0))
  })

  // The point is on the board, so if a button's nearest part is cut off, all of it is.
  shown = parts.filter(each => @covers(each.1))
  (button, part) = try shown.min_by(each => (each.1 - point).length())
  if (part - point).length() <= @margin { (button, part) } else { none }
}

fn is_inside(point: Vec2, size: Vec2) -> Bool { (point / size).max_abs_component() <= 0.5 }
