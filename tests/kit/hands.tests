// Hands for tests to show. Every length is in meters, including the gap between the fingers.

import thinair { Hand, Vec3 }
import vectors { vec3 }

// Gaps between the fingers.
pub const open = 0.06
pub const closed = 0.01
pub const shut = 0.003

// A hand with its fingertip at a point, and its ray running through that along -z.
pub fn hand_at(x: F64, y: F64, z: F64) -> Hand {
  Hand {
    index_tip: vec3(x, y, z),
    thumb_tip: vec3(x, y - 0.06, z),
    knuckle: vec3(x, y, z + 0.08),
    shoulder: vec3(x, y, z + 0.58),
    confidence: 1.0,
  }
}

// A hand 1.5 m from the keypad that points at a spot on it, with its fingers `gap` apart.
pub fn hand_aiming(x: F64, y: F64, gap: F64) -> Hand {
  shoulder = vec3(0.0, 0.0, 2.0)
  knuckle = shoulder.mix(vec3(x, y, 0.0), 0.25)
  index_tip = knuckle + vec3(0.0, 0.0, -0.05)
  Hand { index_tip, thumb_tip: index_tip - vec3(0.0, gap, 0.0), knuckle, shoulder, confidence: 1.0 }
}

// A finger that's `z` in front of the list.
pub fn finger(x: F64, y: F64, z: F64) -> Hand {
  Hand { ..hand_at(x, y, z - 0.5), shoulder: vec3(0.0, 0.0, 0.0) }
}

// A far hand that points at a spot on a panel 2 m away.
pub fn ray(x: F64, y: F64, gap: F64) -> Hand {
  hand_toward(vec3(0.0, 0.0, 0.0), vec3(x, y, -2.0), gap)
}

pub fn hand_toward(shoulder: Vec3, spot: Vec3, gap: F64) -> Hand {
  knuckle = shoulder.mix(spot, 0.25)
  thumb_tip = knuckle + vec3(gap, 0.0, 0.0)
  Hand { index_tip: knuckle, thumb_tip, knuckle, shoulder, confidence: 1.0 }
}

// Returns the samples of an even move, which leave out its start. They may be a fingertip's places,
// or a ray's poses. A pose is the x and y that it points at, and then the gap.
pub fn steps_between(from: Vec3, to: Vec3, steps: Size) -> List<Vec3> {
  List.filled_by(steps, i => if i + 1 < steps { from.mix(to, F64(i + 1) / F64(steps)) } else { to })
}

// Returns the first of some points, and the samples from each to the next.
pub fn path_through(points: [(F64, F64, F64)], steps: Size) -> List<Vec3> {
  var path = List<Vec3>()
  for (x, y, z) in points {
    to = vec3(x, y, z)
    path += if path.last() is some(from) { steps_between(from, to, steps) } else { [to] }
  }

  path
}
