// A flat rectangle in space, and the geometry of reaching it.
//
// A surface's own coordinates start at its center. Seen from the front, x runs right, y runs up,
// and z is the height in front of it, so a point behind it has a negative z.

import vectors { vec3 }
import ./floats

pub type Vec2 = vectors.Vec2<F64>
pub type Vec3 = vectors.Vec3<F64>

// A turn about any axis moves the tips of three unit vectors at right angles by distances whose
// squares add up to 4 (1 - cos angle). This is that sum for 30 degrees.
const max_turn = 0.5359

// A surface lies in a plane if none of it is farther from that than this.
const plane_tolerance = 0.00005

pub type Surface { center: Vec3, right: Vec3, up: Vec3, normal: Vec3, pub readonly size: Vec2 }

// Where a ray meets a surface's plane, which may be past its edge.
pub data Hit { point: Vec2, distance: F64, is_front: Bool }

// Whether a point is finite, and small enough that arithmetic on it stays finite.
pub fn is_position(point: Vec3) -> Bool { point.length_squared().is_finite() }

// Whether a number can be a distance between two different places.
pub fn is_length(x: F64) -> Bool { x > 0.0 and x.is_finite() }

// Whether a rectangle around the origin, grown by `margin` on each side, holds a point.
pub fn is_within(size: Vec2, point: Vec2, margin: F64) -> Bool {
  point.x.abs() <= size.x / 2.0 + margin and point.y.abs() <= size.y / 2.0 + margin
}

// Returns none if `facing` and `up` don't settle which way the surface is turned.
pub fn Surface.of(center: Vec3, size: Vec2, facing: Vec3, up: Vec3) -> Surface? {
  normal = try facing.normalize()
  across = (try up.normalize()).cross(normal)

  // If the two are all but parallel, rounding would choose which way is right.
  if across.length() < 1e-9 { return none }
  right = try across.normalize()
  Surface { center, right, up: normal.cross(right), normal, size }
}

pub fn Surface.to_local(self, point: Vec3) -> Vec3 {
  offset = point - @center
  vec3(offset.dot(@right), offset.dot(@up), offset.dot(@normal))
}

pub fn Surface.to_world(self, point: Vec2, height: F64 = 0.0) -> Vec3 {
  @center + @right * point.x + @up * point.y + @normal * height
}

pub fn Surface.contains(self, point: Vec2, margin: F64 = 0.0) -> Bool {
  is_within(@size, point, margin)
}

// Returns the point of the rectangle that's nearest to one in its plane.
pub fn Surface.nearest(self, point: Vec2) -> Vec2 { point.max(@size * -0.5).min(@size * 0.5) }

// Returns how far a point in space is from the rectangle.
pub fn Surface.distance_to(self, point: Vec3) -> F64 {
  (point - @to_world(@nearest(@to_local(point).xy()))).length()
}

// Returns none if the ray runs along the plane or away from it. `direction` has a length of 1.
pub fn Surface.intersect(self, origin: Vec3, direction: Vec3) -> Hit? {
  height = @to_local(origin).z
  distance = -height / direction.dot(@normal)
  meeting = origin + direction * distance
  if not (distance > 0.0 and is_position(meeting)) { return none }
  Hit { point: @to_local(meeting).xy(), distance, is_front: height > 0.0 }
}

// Whether the straight line from one point to another goes through the rectangle, from either side.
pub fn Surface.is_between(self, a: Vec3, b: Vec3) -> Bool {
  (from, to) = (@to_local(a), @to_local(b))
  (from.z > 0.0) != (to.z > 0.0) and @contains(from.mix(to, from.z / (from.z - to.z)).xy())
}

// Whether two surfaces are in one plane but for rounding, whichever ways they face.
pub fn Surface.shares_plane_with(self, other: Surface) -> Bool {
  @lies_in_plane_of(other) or other.lies_in_plane_of(self)
}

fn Surface.lies_in_plane_of(self, other: Surface) -> Bool {
  rise = @right.dot(other.normal).abs() * @size.x + @up.dot(other.normal).abs() * @size.y
  other.to_local(@center).z.abs() + rise / 2.0 <= plane_tolerance
}

// Whether the surface is in another's plane, faces the same way, and holds a point of that one.
pub fn Surface.overlaps_at(self, other: Surface, point: Vec2) -> Bool {
  @contains(@to_local(other.to_world(point)).xy())
    and @normal.dot(other.normal) > 0.0
    and @shares_plane_with(other)
}

// Whether the surface moved or turned too much, since the last update, to have traveled there. A
// turn can move the spot under a fingertip much farther than the center, so that counts too.
pub fn Surface.has_jumped_from(self, before: Surface, spot: Vec2, max_step: F64) -> Bool {
  turn = (@right - before.right).length_squared()
    + (@up - before.up).length_squared()
    + (@normal - before.normal).length_squared()

  point = @nearest(spot)
  (@center - before.center).length() > max_step
    or turn > max_turn
    or (@to_world(point) - before.to_world(point)).length() > max_step
}

pub proof fn never_jumps_from_itself(surface: Surface, spot: Vec2, max_step: F64) {
  require max_step >= 0.0

  claim not surface.has_jumped_from(surface, spot, max_step)

  floats.has_not_moved_in_space(surface.center, max_step)
  floats.has_not_moved_in_space(surface.to_world(surface.nearest(spot)), max_step)
  floats.has_not_turned(surface.right, surface.up, surface.normal, max_turn)
}
