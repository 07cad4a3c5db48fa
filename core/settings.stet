// The distances and times that decide what a hand meant.

import math { pi }
import ./surface { is_length }

pub data Settings {
  // A hand is near once its fingertip is within `near_distance` of a panel, and far again once it's
  // more than `far_distance` from them all. The gap keeps it from flickering between the two.
  near_distance: F64 = 0.1,
  far_distance: F64 = 0.15,

  // How far in front of a panel a finger has to come to end one poke and be ready for the next.
  clearance: F64 = 0.005,

  // A poke that goes this far past the bottom of its button, or past a bare panel, is given up.
  push_through: F64 = 0.25,

  // How far a poking finger can move sideways before that counts as sliding.
  poke_slop: F64 = 0.012,

  // A pinch closes at this gap between the thumb and the index finger, and opens at the wider one.
  pinch_close: F64 = 0.015,
  pinch_open: F64 = 0.03,

  // A change in that gap of this much or less is put down to the tracker, and not to the fingers.
  gap_noise: F64 = 0.002,

  // How far the ray can turn during a pinch, in radians, before that counts as sliding.
  pinch_slop: F64 = 0.0257,

  // The most that pinching is taken to turn the ray, in radians. With 0, no shift is undone.
  max_aim_shift: F64 = 0.09,

  // A panel that moves farther than this between two samples counts as removed and added again,
  // so that it can't press itself by jumping across a finger. So does one that turns 30 degrees.
  // It's measured at the center, and for a poke also at the spot that the fingertip is over.
  max_panel_step: F64 = 0.1,

  // A sample with less confidence than this counts as a lost hand.
  min_confidence: F64 = 0.5,

  // How long a hand can go unseen before its press is canceled. Samples have to come more often.
  grace: Duration = 200ms,

  // A poke or a pinch can begin during a loss, if the tracked samples on either side are at most
  // this far apart. It never extends `grace`.
  max_dropout: Duration = 50ms,
}

// Names a setting that's out of range.
pub data BadSetting { name: Text }

pub BadSetting is Shown {
  fn text(self) -> Text { "the setting {@name} is out of range" }
}

pub fn Settings.check(self) fails BadSetting {
  claim succeeds == @is_sound()

  check_that(is_length(@near_distance), "near_distance")
  check_that(is_length(@far_distance) and @far_distance >= @near_distance, "far_distance")
  check_that(is_length(@clearance), "clearance")
  check_that(is_length(@push_through), "push_through")
  check_that(is_length(@poke_slop), "poke_slop")
  check_that(is_length(@pinch_close), "pinch_close")
  check_that(is_length(@pinch_open) and @pinch_open > @pinch_close, "pinch_open")
  check_that(is_length(@gap_noise), "gap_noise")
  check_that(0.0 < @pinch_slop <= pi, "pinch_slop")
  check_that(0.0 <= @max_aim_shift <= pi, "max_aim_shift")
  check_that(is_length(@max_panel_step), "max_panel_step")
  check_that(0.0 <= @min_confidence <= 1.0, "min_confidence")
  check_that(@grace > 0s, "grace")
  check_that(@max_dropout >= 0s, "max_dropout")
}

fn check_that(is_in_range: Bool, name: Str) fails BadSetting {
  if not is_in_range { fail BadSetting { name } }
}

pub spec fn Settings.is_sound(self) -> Bool {
  infinity = F64.infinity()
  0.0 < @near_distance <= @far_distance < infinity
    and 0.0 < @clearance < infinity
    and 0.0 < @push_through < infinity
    and 0.0 < @poke_slop < infinity
    and 0.0 < @pinch_close < @pinch_open < infinity
    and 0.0 < @gap_noise < infinity
    and 0.0 < @pinch_slop <= pi
    and 0.0 <= @max_aim_shift <= pi
    and 0.0 < @max_panel_step < infinity
    and 0.0 <= @min_confidence <= 1.0
    and @grace > 0s
    and @max_dropout >= 0s
}
