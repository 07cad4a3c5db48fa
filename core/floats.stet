// Facts about floats that the proofs use. They hold through rounding, infinities and NaNs.

import vectors { vec2 }
import ./surface { Vec2, Vec3, is_within }

pub proof fn margin_keeps_within(size: Vec2, point: Vec2, less: F64, more: F64) {
  require 0.0 <= less <= more, is_within(size, point, less)

  claim is_within(size, point, more)
}

pub proof fn adding_keeps_above(x: F64, extra: F64) {
  require x >= 0.0, extra >= 0.0

  claim x <= extra + x
}

pub proof fn lessening_keeps_below(x: F64, less: F64) {
  require not x.is_nan(), 0.0 <= less < F64.infinity()

  claim x - less <= x
}

// A point is no distance from itself, along either axis or both.
pub proof fn has_not_moved(point: Vec2, limit: F64) {
  require limit >= 0.0

  claim not ((point - point).length() > limit)
  claim not (vec2(point.x - point.x, 0.0).length() > limit)
  claim not (vec2(0.0, point.y - point.y).length() > limit)
  claim not (vec2(0.0, 0.0).length() > limit)
}

pub proof fn has_not_moved_in_space(point: Vec3, limit: F64) {
  require limit >= 0.0

  claim not ((point - point).length() > limit)
}

pub proof fn has_not_turned(a: Vec3, b: Vec3, c: Vec3, limit: F64) {
  require limit >= 0.0

  claim not ((a - a).length_squared() + (b - b).length_squared() + (c - c).length_squared() > limit)
}

pub proof fn scaling_keeps_sign(factor: F64, x: F64) {
  require 0.0 < factor < F64.infinity(), x >= 0.0

  claim factor * x >= 0.0
}

pub proof fn doubling_keeps_below(x: F64) {
  require x >= 0.0

  claim x <= 2.0 * x
}
