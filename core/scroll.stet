// How far a panel's content has been scrolled.

import vectors { vec2 }
import ./scene { Content }
import ./surface { Vec2 }

// `extra` is how much wider and taller than its window the content is.
pub type Scroll { pub readonly extra: Vec2, pub readonly offset: Vec2 = Vec2.zero() }
  claim -@extra.x <= @offset.x <= 0.0 and 0.0 <= @offset.y <= @extra.y

pub fn Scroll.new() -> Scroll { Scroll { extra: Vec2.zero() } }

// Takes on the limits of content that has been put.
pub fn Scroll.fit(edit self, content: Content) {
  extra = content.extra()
  (@extra, @offset) = (extra, limited(@offset, extra))
}

pub fn Scroll.set(edit self, offset: Vec2) { @offset = limited(offset, @extra) }

// Subtracting from 0 keeps an offset from being -0, which would print with its sign.
fn limited(offset: Vec2, extra: Vec2) -> Vec2 {
  vec2(offset.x.clamp(0.0 - extra.x, 0.0), offset.y.clamp(0.0, extra.y))
}
