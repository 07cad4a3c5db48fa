// Hands for tests to show. Every length is in meters, including the gap between the fingers.

import thinair { Hand, Vec3 }
import vectors { vec3 }

// A hand with its fingertip at a point, and its ray running through that along -z.
pub fn hand_at(x: F64, y: F64, z: F64) -> Hand {
  Hand {
    index_tip: vec3(x, y, z),
    thumb_tip: vec3(x, y - 0.06, z),
    knuckle: vec3(x, y, z + 0.08),
    shoulder: vec3(x, y, z + 0.58),
    confidence: 1.0,
  }
}

// A hand 1.5 m from the keypad that points at a spot on it, with its fingers `gap` apart.
pub fn hand_aiming(x: F64, y: F64, gap: F64) -> Hand {
  shoulder = vec3(0.0, 0.0, 2.0)
  knuckle = shoulder.mix(vec3(x, y, 0.0), 0.25)
  index_tip = knuckle + vec3(0.0, 0.0, -0.05)
  Hand { index_tip, thumb_tip: index_tip - vec3(0.0, gap, 0.0), knuckle, shoulder, confidence: 1.0 }
}

// A finger that's `z` in front of the list.
pub fn finger(x: F64, y: F64, z: F64) -> Hand {
  Hand { ..hand_at(x, y, z - 0.5), shoulder: vec3(0.0, 0.0, 0.0) }
}

// A far hand that points at a spot on a panel 2 m away.
pub fn ray(x: F64, y: F64, gap: F64) -> Hand {
  hand_toward(vec3(0.0, 0.0, 0.0), vec3(x, y, -2.0), gap)
}

pub fn hand_toward(shoulder: Vec3, spot: Vec3, gap: F64) -> Hand {
  knuckle = shoulder.mix(spot, 0.25)
  thumb_tip = knuckle + vec3(gap, 0.0, 0.0)
  Hand { index_tip: knuckle, thumb_tip, knuckle, shoulder, confidence: 1.0 }
}

pub fn path_through(points: [(F64, F64, F64)], steps: Int) -> List<Vec3> {
  var path = List<Vec3>()
  for (x, y, z) in points {
    to = vec3(x, y, z)
    if path.last() is some(from) {
      for step in 1..steps { path.push(from.mix(to, F64(step) / F64(steps))) }
    }

    path.push(to)
  }

  path
}
