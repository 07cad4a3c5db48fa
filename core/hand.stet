// What the caller's hand tracker reports.

import ./surface { Vec3, is_position }

// One sample of a hand.
pub data Hand {
  index_tip: Vec3,
  confidence: F64,  // From 0 to 1.
}

// Trackers fill a hand that they can't see with NaNs, so those mean that it's lost.
internal fn Hand.is_tracked(self, min_confidence: F64) -> Bool {
  @confidence >= min_confidence and is_position(@index_tip)
}
