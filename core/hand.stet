// What the caller's hand tracker reports.

import ./ray { Ray }
import ./surface { Surface, Vec3, is_position }

// One sample of a hand.
pub data Hand {
  index_tip: Vec3,
  thumb_tip: Vec3,

  // The ray runs from the shoulder through the knuckle at the base of the index finger. Any steady
  // point behind the hand will do for the shoulder. If the two are the same, there's no ray.
  // They also tell a poke at a panel's back from one at its front.
  knuckle: Vec3,
  shoulder: Vec3,

  confidence: F64,  // From 0 to 1.
}

// Trackers fill a hand that they can't see with NaNs, so those mean that it's lost.
internal fn Hand.is_tracked(self, min_confidence: F64) -> Bool {
  @confidence >= min_confidence and [@index_tip, @thumb_tip, @knuckle, @shoulder].all(is_position)
}

internal fn Hand.gap(self) -> F64 { (@index_tip - @thumb_tip).length() }

internal fn Hand.ray(self) -> Ray? {
  Ray { origin: @knuckle, direction: try (@knuckle - @shoulder).normalize() }
}

// Whether the user is behind a surface, with their finger pointing out through its front. Such a
// fingertip may well be in front of it, but only because nothing stopped it.
internal fn Hand.reaches_from_behind(self, surface: Surface) -> Bool {
  surface.to_local(@shoulder).z < 0.0
    and surface.to_local(@knuckle).z < surface.to_local(@index_tip).z
}
