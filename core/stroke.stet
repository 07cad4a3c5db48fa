// Tells sideways movement that's meant from the kind that comes with pressing.
//
// Nobody presses straight, so pressing excuses some sideways movement. Callers give a `level` with
// each position, which says how far the press has gone, measured by the movement that it excuses.

import ./surface { Vec2 }

// What to do with the movement since a stretch began.
pub type Treatment = follow | follow_poke | hold_back | skip

// A finger that rests on a carried panel seems to move, but by less than this.
const rounding = 1e-9

pub type Stroke {
  pub readonly slop: F64,
  pub readonly start: Vec2,
  pub readonly point: Vec2,  // The start, plus all the movement that was meant.

  // Movement is judged a stretch at a time, and this is where the current one began. Judging each
  // sample alone would mostly judge the tracker's noise.
  anchor: Vec2,
  anchor_level: F64,
  lowest: F64? = none,  // The stretch's lowest level, once it has a sample after its anchor.
}

// Begins a stroke at `start`, with the hand now over `at`.
pub fn Stroke.new(start: Vec2, at: Vec2, level: F64, slop: F64) -> Stroke {
  Stroke { slop, start, point: start, anchor: at, anchor_level: level }
}

pub fn Stroke.follow(edit self, at: Vec2, level: F64) {
  sideways = (at - @anchor).length()
  excused = (level - @anchor_level).abs()
  if max(sideways, excused) <= @slop {
    @hold_back(level)
  } else if sideways > excused {
    @drag(at, level)
  } else {
    @skip(at, level)
  }
}

// The same for a finger, whose ways in and out mustn't cancel if it turns within a stretch. So a
// stretch only begins with a flat step. A shaky tap has those too, so one that has begun is also
// excused by the way out from its deepest. Adding up every step would let a tremor excuse a drag.
pub fn Stroke.follow_poke(edit self, at: Vec2, level: F64) {
  (sideways, change) = @stretch_to(at, level)
  rise = @rise_to(level)
  is_excused = if @is_fresh() {
    sideways <= change.abs() + rounding
  } else {
    rise > @slop and sideways <= rise
  }

  if is_excused { @skip(at, level) } else { @follow(at, level) }
}

// Leaves the hand's movement to be judged with the rest of its stretch.
pub fn Stroke.hold_back(edit self, level: F64) { @lowest = min(@lowest else @anchor_level, level) }

// Follows the hand and counts all of its movement, for when there's no doubt that it's dragging.
pub fn Stroke.drag(edit self, at: Vec2, level: F64) {
  @point += at - @anchor
  @skip(at, level)
}

// Follows the hand and counts none of its movement.
pub fn Stroke.skip(edit self, at: Vec2, level: F64) {
  @anchor = at
  @anchor_level = level
  @lowest = none
}

// Whether the last sample ended a stretch.
pub fn Stroke.is_fresh(self) -> Bool { @lowest is none }

// Returns how far a level is above the lowest so far in the current stretch.
pub fn Stroke.rise_to(self, level: F64) -> F64 { level - (@lowest else @anchor_level) }

// Returns how far the hand has moved in the current stretch, and how far the level has risen.
pub fn Stroke.stretch_to(self, at: Vec2, level: F64) -> (F64, F64) {
  ((at - @anchor).length(), level - @anchor_level)
}

// Returns how far the point is from the hand, leaving out the stretch that has yet to be judged.
pub fn Stroke.lead(self) -> Vec2 { @point - @anchor }

// Says where a finger came out. A poke comes out about where it went in, so one that comes out far
// away was a swipe, however steeply it dipped.
pub fn Stroke.exit(edit self, at: Vec2) {
  if (at - @point).length() > 2.0 * @slop { (@point, @anchor) = (at, at) }
}

// The claims about good gestures are written in these terms.

// Whether a move is too short to be a slide, or is excused by the pressing that came with it.
pub spec fn Stroke.excuses(self, at: Vec2, level: F64) -> Bool {
  sideways = (at - @anchor).length()
  not (sideways > @slop and sideways > (level - @anchor_level).abs())
}

// Whether a finger comes out about where it went in or slid to.
pub spec fn Stroke.ends_near(self, at: Vec2) -> Bool { (at - @point).length() <= 2.0 * @slop }

// Whether the stroke is where it was before, though a new stretch may have begun at `at`.
pub spec fn Stroke.stays(self, before: Stroke, at: Vec2, level: F64) -> Bool {
  kept = Stroke { ..before, lowest: @lowest }
  identical(self, kept) or identical(self, Stroke { ..kept, anchor: at, anchor_level: level })
}
