// How far a panel's content has been scrolled.

import vectors { vec2 }
import ./scene { Content }
import ./surface { Vec2 }

pub type Scroll {
  pub readonly serial: Int,                // Tells this content from any that the panel had before.
  pub readonly extra: Vec2 = Vec2.zero(),  // How much wider and taller than its window it is.
  pub readonly offset: Vec2 = Vec2.zero(),

  // Counts the changes to the offset, so that a hand notices one that's undone before its next
  // sample.
  pub readonly moves: Int = 0,
}
  claim -@extra.x <= @offset.x <= 0.0 and 0.0 <= @offset.y <= @extra.y

pub fn Scroll.new(serial: Int) -> Scroll { Scroll { serial } }

// Takes on the limits of content that has been put.
pub fn Scroll.fit(edit self, content: Content) { @move_to(@offset, content.extra()) }

pub fn Scroll.set(edit self, offset: Vec2) { @move_to(offset, @extra) }

// Every change to the offset or its limits comes through here.
fn Scroll.move_to(edit self, goal: Vec2, extra: Vec2) {
  // Subtracting from 0 keeps the offset from being -0, which would print with its sign.
  offset = vec2(goal.x.clamp(0.0 - extra.x, 0.0), goal.y.clamp(0.0, extra.y))
  if offset != @offset { @moves += 1 }
  (@offset, @extra) = (offset, extra)
}
