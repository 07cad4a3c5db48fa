// An upright rectangle on a panel.

import ./surface { Vec2 }

// It's empty if `low` is above `high` along either axis.
pub data Rectangle { low: Vec2, high: Vec2 }

pub fn Rectangle.around(center: Vec2, size: Vec2) -> Rectangle {
  Rectangle { low: center - size * 0.5, high: center + size * 0.5 }
}

// Returns the part that's inside another.
pub fn Rectangle.within(self, other: Rectangle) -> Rectangle {
  Rectangle { low: @low.max(other.low), high: @high.min(other.high) }
}

// Returns what's left once each side has been moved in.
pub fn Rectangle.shrunk_by(self, inset: F64) -> Rectangle {
  Rectangle { low: @low.map(x => x + inset), high: @high.map(x => x - inset) }
}

// Returns the least one that holds it both before and after a move.
pub fn Rectangle.swept_by(self, step: Vec2) -> Rectangle {
  Rectangle { low: @low.min(@low + step), high: @high.max(@high + step) }
}

pub fn Rectangle.is_empty(self) -> Bool { @low.x > @high.x or @low.y > @high.y }

// Returns its point that's nearest to another.
pub fn Rectangle.nearest(self, point: Vec2) -> Vec2 { point.max(@low).min(@high) }
