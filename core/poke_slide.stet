// Settles whether a poking finger's sideways movement is a slide.

import ./stroke { Stroke, Verdict }
import ./surface { Vec2 }

// The sideways movement that each meter in or out excuses. It allows a poke to slant by 56 degrees.
const max_slant = 1.5

// A finger that rests on a carried panel seems to move, but by less than this.
const rounding = 1e-9

// Converts a fingertip's height to a Stroke's level.
pub fn level_at(height: F64) -> F64 { height * max_slant }

// A finger's ways in and out mustn't cancel if it turns within a stretch. So a stretch only begins
// with a flat step. A shaky tap has those too, so one that has begun is also excused by the way out
// from its deepest. Adding up every step would let a tremor excuse a drag.
pub fn poke_verdict(stroke: Stroke, at: Vec2, level: F64) -> Verdict {
  (sideways, change) = stroke.stretch_to(at, level)
  rise = stroke.rise_to(level)
  is_excused = if stroke.is_fresh {
    sideways <= change.abs() + rounding
  } else {
    rise > stroke.slop and sideways <= rise
  }

  if is_excused { :excused } else { stroke.plain_verdict(at, level) }
}

// Returns a stroke once its finger has come out. A poke comes out about where it went in, so one
// that comes out far away was a swipe, however steeply it dipped.
pub fn after_exit(stroke: Stroke, exit: Vec2) -> Stroke {
  if (exit - stroke.point).length() > 2.0 * stroke.slop { stroke.snapped_to(exit) } else { stroke }
}

// The claims about good pokes are written in these terms. They repeat the numbers above on purpose.
// If they shared them, a slip in one would change the code and its claims alike, and still be
// proved.

// The level that a poke is promised at a height, which is that of a slant of 56 degrees.
pub spec fn promised_level(height: F64) -> F64 { height * 1.5 }

// Whether a finger comes out about where it went in or slid to.
pub spec fn ends_near(stroke: Stroke, exit: Vec2) -> Bool {
  (exit - stroke.point).length() <= 2.0 * stroke.slop
}
