// A panel's content, how far it has been scrolled, and which hand gets to move it.

import vectors { vec2 }
import ./panel { Content, Scrolling }
import ./surface { Vec2 }
import ./tick { ContentId, DragId }

// A hand that's dragging. Its place in line lapses as a lost hand does, since a pointer that's
// dropped never says that it has gone.
pub data Dragger { id: DragId, last_seen: Duration, grace: Duration }

// What a dragging hand did in one sample. `fling` is the velocity that it left the content with.
pub data Pull { dragger: Dragger, movement: Vec2, is_last: Bool, fling: Vec2 }

// How fast content was going `at` some time, and how long it then had `left` to slow to a stop.
type Coast { velocity: Vec2, at: Duration, left: Duration }

pub type Scroll {
  pub readonly id: ContentId,
  pub readonly content: Content,
  pub readonly offset: Vec2 = Vec2.zero(),

  // Counts the changes to the offset, so that a hand notices one that's undone before its next
  // sample.
  pub readonly moves: Int = 0,
  line: List<Dragger> = [],  // In the order that their scrolls started.

  // When the first hand let go. A step that the next began before then would make the content jump.
  handed_over: Duration? = none,
  coast: Coast? = none,
}
  claim @content.allows(@offset)  // This is rule 9.
  claim every method { @follows(old self) }

pub fn Scroll.new(id: ContentId, take content: Content) -> Scroll {
  proved require content.is_sound()

  Scroll { id, content }
}

pub fn Scroll.into_content(take self) -> Content { @content }

pub fn Scroll.is_coasting(self) -> Bool { @coast is not none }

pub fn Scroll.stop(edit self) { @coast = none }

// Keeps the offset and any coasting, within the new content's limits.
pub fn Scroll.replace_content(edit self, take content: Content) {
  proved require content.is_sound()

  claim identical(@content, old content)
  claim @content.is_nearest_allowed(@offset, old @offset)

  @move_to(within_limits(@offset, content))
  @content = content
  if @coast is some(coast) { @coast_on(coast) }
}

// Stops coasting along any way that the panel no longer scrolls.
pub fn Scroll.coast_only(edit self, scrolling: Scrolling) {
  coast = @coast else return
  @coast_on(Coast { ..coast, velocity: scrolling.part_of(coast.velocity) })
}

pub fn Scroll.set(edit self, offset: Vec2) {
  claim identical(@content, old @content) and not @is_coasting()
  claim if offset.is_finite() { @content.is_nearest_allowed(@offset, offset) }

  @coast = none
  @move_to(offset)
}

// Lets time pass. The clock may also have been started again, after a reset.
pub fn Scroll.advance(edit self, now: Duration) {
  @line.retain(each => (now - each.last_seen).abs() <= each.grace)
  coast = @coast else return
  passed = if (now - coast.at).abs() >= coast.left { coast.left } else { now - coast.at }
  if passed <= 0s { return }

  // The content loses this part of its speed, so its average speed is less by half of that.
  part = passed.float_seconds() / coast.left.float_seconds()
  @move_to(@offset + coast.velocity * (passed.float_seconds() * (1.0 - part / 2.0)))
  @coast_on(Coast { velocity: coast.velocity * (1.0 - part), at: now, left: coast.left - passed })
}

// Puts a hand in line if it's new, and follows it if it's first.
pub fn Scroll.drag(edit self, now: Duration, pull: Pull) {
  @coast = none
  if @line.is_empty() { @handed_over = none }
  var is_early = false
  if edit @line.first_where(each => each.id == pull.dragger.id) is some(known) {
    is_early = @handed_over is some(handover) and known.last_seen < handover
    known = pull.dragger
  } else {
    @line.push(pull.dragger)
  }

  if @line.first()?.id == pull.dragger.id {
    if not is_early { @move_to(@offset + pull.movement) }
    if pull.is_last { @handed_over = now }
  }

  if not pull.is_last { return }
  @withdraw(pull.dragger.id)
  if @line.is_empty() {
    @coast_on(Coast { velocity: pull.fling, at: now, left: @content.coast_time })
  }
}

// Takes a hand out of line.
pub fn Scroll.withdraw(edit self, drag: DragId) { @line.retain(each => each.id != drag) }

// Coasts along each axis that hasn't run into its limit, if there's any time left.
fn Scroll.coast_on(edit self, coast: Coast) {
  (x, y, extra) = (coast.velocity.x, coast.velocity.y, @content.extra())
  velocity = vec2(
    if (x < 0.0 and @offset.x > -extra.x) or (x > 0.0 and @offset.x < 0.0) { x } else { 0.0 },
    if (y < 0.0 and @offset.y > 0.0) or (y > 0.0 and @offset.y < extra.y) { y } else { 0.0 },
  )

  @coast = if coast.left > 0s and velocity != Vec2.zero() {
    Coast { ..coast, velocity }
  } else {
    none
  }
}

// Every change to the offset comes through here.
fn Scroll.move_to(edit self, goal: Vec2) {
  // Only overflow could make a goal that isn't a number, and that moves nothing.
  if goal.x.is_nan() or goal.y.is_nan() { return }
  offset = within_limits(goal, @content)
  if offset != @offset { @moves += 1 }
  @offset = offset
}

fn within_limits(offset: Vec2, content: Content) -> Vec2 {
  // Subtracting from 0 keeps the offset from being -0, which would print with its sign.
  extra = content.extra()
  vec2(offset.x.clamp(0.0 - extra.x, 0.0), offset.y.clamp(0.0, extra.y))
}

// Whether this is the same content as `before`, and has counted any change to its offset.
pub spec fn Scroll.follows(self, before: Scroll) -> Bool {
  @id == before.id
    and (@moves > before.moves or (@moves == before.moves and @offset == before.offset))
}
