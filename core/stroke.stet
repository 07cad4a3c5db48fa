// Tells sideways movement that's meant from the kind that comes with pressing.
//
// Nobody presses straight, so pressing excuses some sideways movement. Callers give a `level` with
// each position, which says how far the press has gone, measured by the movement that it excuses.

import ./surface { Vec2 }

// What to make of the movement since a stretch began.
pub type Verdict =
  | meant      // It all counts, and a new stretch begins.
  | excused    // None of it counts, and a new stretch begins.
  | undecided  // The stretch goes on.

pub type Stroke {
  pub readonly slop: F64,
  pub readonly start: Vec2,
  pub readonly point: Vec2,  // The start, plus all the movement that was meant.

  // Movement is judged a stretch at a time, and this is where the current one began. Judging each
  // sample alone would mostly judge the tracker's noise.
  pub readonly anchor: Vec2,
  anchor_level: F64,
  lowest_level: F64,                   // The lowest so far in the stretch.
  pub readonly is_fresh: Bool = true,  // Whether the stretch began at the last sample.
}

// Begins a stroke at `start`, with the hand now over `at`.
pub fn Stroke.new(start: Vec2, at: Vec2, level: F64, slop: F64) -> Stroke {
  Stroke { slop, start, point: start, anchor: at, anchor_level: level, lowest_level: level }
}

// Judges a stretch by its ends alone. Pokes and pinches each add to this.
pub fn Stroke.plain_verdict(self, at: Vec2, level: F64) -> Verdict {
  (sideways, change) = @stretch_to(at, level)
  if max(sideways, change.abs()) <= @slop { return :undecided }
  if sideways > change.abs() { :meant } else { :excused }
}

// Returns the stroke once the hand has moved to `at`.
pub fn Stroke.after(self, at: Vec2, level: F64, verdict: Verdict) -> Stroke {
  fresh = Stroke { ..self, anchor: at, anchor_level: level, lowest_level: level, is_fresh: true }
  match verdict {
    :meant => Stroke { ..fresh, point: @point + (at - @anchor) }
    :excused => fresh
    :undecided => Stroke { ..self, lowest_level: min(@lowest_level, level), is_fresh: false }
  }
}

// Returns the stroke with its point right at the hand, whatever has been excused so far.
pub fn Stroke.snapped_to(self, at: Vec2) -> Stroke { Stroke { ..self, point: at, anchor: at } }

// Returns how far the hand has moved in the current stretch, and how far the level has risen.
pub fn Stroke.stretch_to(self, at: Vec2, level: F64) -> (F64, F64) {
  ((at - @anchor).length(), level - @anchor_level)
}

// Returns how far a level is above the lowest so far in the current stretch.
pub fn Stroke.rise_to(self, level: F64) -> F64 { level - @lowest_level }

// The claims about good gestures are written in these terms.

// Whether a move is too short to be a slide, or is excused by the pressing that came with it.
pub spec fn Stroke.excuses(self, at: Vec2, level: F64) -> Bool {
  sideways = (at - @anchor).length()
  not (sideways > @slop and sideways > (level - @anchor_level).abs())
}

// Whether the stroke is where it was before, though a new stretch may have begun at `at`.
pub spec fn Stroke.stays(self, before: Stroke, at: Vec2, level: F64) -> Bool {
  kept = Stroke { ..before, lowest_level: @lowest_level, is_fresh: @is_fresh }
  identical(self, kept) or identical(self, Stroke { ..kept, anchor: at, anchor_level: level })
}

// Whether the stroke has the same start, point and slop as before.
pub spec fn Stroke.has_not_slid_from(self, before: Stroke) -> Bool {
  identical((@start, @point, @slop), (before.start, before.point, before.slop))
}
