// How far a panel's content has been scrolled, and which hand gets to move it.

import vectors { vec2 }
import ./scene { Content }
import ./surface { Vec2 }

// A dragging hand's place in line. It lapses as a lost hand does, since a pointer that's dropped
// never says that it has gone.
pub data Turn { serial: Int, last_seen: Duration, grace: Duration }

// What a dragging hand did in one sample.
pub data Pull { turn: Turn, movement: Vec2, is_last: Bool }

pub type Scroll {
  pub readonly serial: Int,                // Tells this content from any that the panel had before.
  pub readonly extra: Vec2 = Vec2.zero(),  // How much wider and taller than its window it is.
  pub readonly offset: Vec2 = Vec2.zero(),

  // Counts the changes to the offset, so that a hand notices one that's undone before its next
  // sample.
  pub readonly moves: Int = 0,
  turns: List<Turn> = [],  // In the order that their scrolls started.

  // When the first hand moved the content as it left. The next one mustn't move it in that frame.
  handed_over: Duration? = none,
}
  claim -@extra.x <= @offset.x <= 0.0 and 0.0 <= @offset.y <= @extra.y

pub fn Scroll.new(serial: Int) -> Scroll { Scroll { serial } }

// Takes on the limits of content that has been put.
pub fn Scroll.fit(edit self, content: Content) { @move_to(@offset, content.extra()) }

pub fn Scroll.set(edit self, offset: Vec2) { @move_to(offset, @extra) }

// Lets time pass. The clock may also have been started again, after a reset.
pub fn Scroll.advance(edit self, now: Duration) {
  @turns.retain(turn => (now - turn.last_seen).abs() <= turn.grace)
}

// Puts a hand in line if it's new, and follows it if it's first.
pub fn Scroll.drag(edit self, now: Duration, pull: Pull) {
  if edit @turns.first_where(turn => turn.serial == pull.turn.serial) is some(turn) {
    turn = pull.turn
  } else {
    @turns.push(pull.turn)
  }

  if @turns.first()?.serial == pull.turn.serial {
    if @handed_over.take() != now { @move_to(@offset + pull.movement, @extra) }
    if pull.is_last and pull.movement != Vec2.zero() and @turns.size > 1 { @handed_over = now }
  }

  if pull.is_last { @withdraw(pull.turn.serial) }
}

// Takes a hand out of line.
pub fn Scroll.withdraw(edit self, serial: Int) { @turns.retain(turn => turn.serial != serial) }

// Every change to the offset or its limits comes through here.
fn Scroll.move_to(edit self, goal: Vec2, extra: Vec2) {
  // Subtracting from 0 keeps the offset from being -0, which would print with its sign.
  offset = vec2(goal.x.clamp(0.0 - extra.x, 0.0), goal.y.clamp(0.0, extra.y))
  if offset != @offset { @moves += 1 }
  (@offset, @extra) = (offset, extra)
}
