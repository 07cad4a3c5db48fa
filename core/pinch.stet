// A pinch that has closed while pointing at a panel.

import ./contact { Contact, Footing, rests_if_settled }
import ./floats
import ./gesture { Effort, Event }
import ./grip { Fingers }
import ./hand { Hand }
import ./panel { Cursor, Target, cursor_on }
import ./placed { Placed }
import ./ray { Ray }
import ./scene { Scene }
import ./settings { Settings }
import ./stroke { Stroke, Verdict }
import ./surface { Surface, Vec2 }
import ./tick { Tick }
import ./trail { Trail }

// Closing or opening the fingers by this much excuses a turn of `max_aim_shift`.
const full_squeeze = 0.03

// A jump of a pinched panel is measured here, since the hand isn't touching any spot of it.
pub const panel_center = Vec2.zero()

pub type Pinch {
  pub contact: Contact,
  level_per_gap: F64,  // Converts the gap between the fingers to a Stroke's level.
  last_spot: Vec2,     // Where the real ray met the panel's plane at the last sample.
  is_still_closing: Bool = true,
  was_widening: Bool = false,  // Whether the gap was, at the last sample.

  // The part of the stroke's current stretch that came with parting fingers. The rest is drift.
  turn: Vec2 = Vec2.zero(),

  // The ray's last step before the fingers parted, if they had just come back from a wobble.
  wobble_step: Vec2 = Vec2.zero(),
}

// Begins a pinch on the spot that was aimed at. Returns none if the hand has turned from the panel.
pub fn Pinch.of(
  placed: Placed,
  aimed: Cursor,
  seen_tick: Tick,
  hand: Hand,
  settings: Settings,
) -> Pinch? {
  claim if settings.is_sound()
      and identical(aimed.position, placed.surface.to_world(aimed.point))
      and can_pinch(placed.surface, aimed.point, hand) {
    result is some(pinch)
      and pinch.contact.stroke.slop >= 0.0
      and pointed_at(placed.surface, hand) is some(spot)
      and pinch.contact.stroke.excuses(spot, hand.gap() * pinch.level_per_gap)
  }

  at = try pointed_at(placed.surface, hand)

  // This is how far the spot moves for each radian that the ray turns, which is farther at a slant.
  reach =
    (aimed.position - hand.shoulder).length_squared() / placed.surface.to_local(hand.shoulder).z
  level_per_gap = settings.max_aim_shift * reach / full_squeeze
  stroke = Stroke(aimed.point, at, hand.gap() * level_per_gap, settings.pinch_slop * reach)
  proof if settings.is_sound() and reach >= 0.0 {
    floats.scaling_keeps_sign(settings.pinch_slop, reach)
    floats.has_not_moved(at, stroke.slop)
  }

  Pinch { contact: Contact(placed, stroke, seen_tick), level_per_gap, last_spot: at }
}

// Follows the hand, and returns whether the pinch goes on. `was_seen` is false if the hand was lost
// since the last call.
pub fn Pinch.follow(
  edit self,
  hand: Hand,
  fingers: Fingers,
  was_seen: Bool,
  scene: Scene,
  settings: Settings,
  edit events: List<Event>,
) -> Bool {
  claim (old @contact.gesture).leads_to(@contact.gesture, old events, events)
  claim (old @contact.gesture).activates_only_if(
    was_seen and not result and fingers.motion is :open,
    old events,
    events,
  )
  claim (old @contact.gesture).scrolls_safely_to(@contact.gesture, old events, events)
  claim if (old @contact).has_lost_button(panel_center, scene, settings) {
    (old @contact.gesture).is_dropped(@contact.gesture, old events, events)
  }

  claim result or @contact.gesture is :inert
  claim if result { @contact.is_up_to_date(scene) }
  claim every target: Target {
    if (old self).is_steady(target, hand, scene, settings)
        and (was_seen or fingers.motion is not :open) {
      (old @contact.gesture).obeys(
        @contact.gesture,
        target,
        if fingers.motion is :open { Effort.let_go } else { :down },
        old events,
        events,
      )
    }
  }

  claim every target: Target {
    if settings.is_sound()
        and (old self).is_steady(target, hand, scene, settings)
        and fingers.motion is not :open {
      result and @has_stayed(old self, target, hand, scene, settings)
    }
  }

  spec is_good = (old @contact.gesture).target() is some(held)
    and (old self).is_steady(held, hand, scene, settings)
  @contact.refresh(panel_center, scene, settings, edit events)
  prove if is_good {
    pointed_at(@contact.surface, hand) is some(spot)
      and @contact.stroke.excuses(spot, hand.gap() * @level_per_gap)
  }

  at = pointed_at(@contact.surface, hand) else {
    @contact.cancel(:slid_off, edit events)
    return false
  }

  if fingers.motion is not :closing { @is_still_closing = false }
  level = hand.gap() * @level_per_gap
  var stroke = @contact.stroke
  if @contact.is_scrolling() and @has_loosened(level, fingers) {
    stroke = stroke.after(@last_spot, level, :excused)
  }

  @note_turn(at - @last_spot, level, fingers)
  verdict = @verdict(stroke, at, level, fingers, settings)
  @contact.slide(stroke.after(at, level, verdict), @contact.outline(), edit events)
  if @footing() is not :in_place { @contact.cancel(:slid_off, edit events) }
  (@last_spot, @was_widening) = (at, fingers.is_widening)
  prove if is_good {
    @contact.gesture == old @contact.gesture and identical(events, old events)
  }

  if fingers.motion is :open {
    @contact.release(was_seen, edit events)
    return false
  }

  @contact.press(edit events)
  proof rests_if_settled(@contact, panel_center, scene, settings)
  @footing() is not :off_panel and not @contact.is_detached
}

fn Pinch.footing(self) -> Footing { @contact.footing_at(@contact.point()) }

// Sorts the ray's step into turn or drift. A ray that keeps its pace from one wobble into the next
// is dragging, and a turn becomes drift if the fingers stop at a gap that doesn't excuse it.
fn Pinch.note_turn(edit self, step: Vec2, level: F64, fingers: Fingers) {
  if @contact.stroke.is_fresh { @turn = Vec2.zero() }
  if fingers.is_widening {
    if (step - @wobble_step).length() >= @wobble_step.length() { @turn += step }
  } else {
    @wobble_step = if fingers.motion is :closing and not @is_still_closing {
      step
    } else {
      Vec2.zero()
    }

    if @turn.length() > @contact.stroke.rise_to(level) { @turn = Vec2.zero() }
  }
}

// Fingers that part may be letting go or only wobbling, and that isn't known until they stop. So
// the ray's movement is held back meanwhile, to be counted if it turns out to have been a drag.
fn Pinch.verdict(
  self,
  stroke: Stroke,
  at: Vec2,
  level: F64,
  fingers: Fingers,
  settings: Settings,
) -> Verdict {
  (moved, parted) = stroke.stretch_to(at, level)
  if @contact.is_scrolling() {
    is_excused = parted > settings.gap_noise * @level_per_gap and moved <= parted
    return if is_excused or fingers.motion is :parting | :open { :undecided } else { :meant }
  }

  // Closing's excuse is used up at once. Else a wobble could top it up, and excuse part of a drag.
  if @is_still_closing and moved <= -parted { return :excused }
  if fingers.motion is :parting and moved <= parted { return :undecided }
  if moved <= max(@contact.stroke.slop, parted.abs()) {
    return @contact.stroke.plain_verdict(at, level)
  }

  @verdict_apart(at, level, fingers.is_widening and fingers.motion is not :open)
}

// For a stretch that would be a slide as a whole. It isn't one if its drift and its turn each pass
// alone. A turn may run ahead of fingers that are still parting, by as much as the slop.
fn Pinch.verdict_apart(self, at: Vec2, level: F64, is_widening: Bool) -> Verdict {
  (slop, parted) = (@contact.stroke.slop, @contact.stroke.rise_to(level))
  (drift, _) = @contact.stroke.stretch_to(at - @turn, level)
  allowed = if is_widening { max(parted, slop) } else { parted }
  if drift > slop or @turn.length() > allowed { return @contact.stroke.plain_verdict(at, level) }
  if is_widening or parted <= slop { :undecided } else { :excused }
}

// Whether the fingers have stopped too wide to have wobbled, and that excuses what's held back.
fn Pinch.has_loosened(self, level: F64, fingers: Fingers) -> Bool {
  (moved, parted) = @contact.stroke.stretch_to(@last_spot, level)
  fingers.motion is :closing | :resting and parted > @contact.stroke.slop and moved <= parted
}

// Adds the sample that was just followed to a trail. A gap that widens may be letting go, unless
// the pinch has slid off the panel first.
pub fn Pinch.trace(self, now: Duration, hand: Hand, edit trail: Trail) {
  at = pointed_at(@contact.surface, hand) else return
  trail.record(now, at, hand.gap() * @level_per_gap, @was_widening and @footing() is not :off_panel)
}

// Whether the pinch that has just ended was seen to, or else slid off the panel.
pub fn Pinch.can_fling(self, was_seen: Bool) -> Bool { was_seen or @footing() is :off_panel }

// Returns the spot that the pinch holds, and a ray from the hand to that.
pub fn Pinch.aim(self, hand: Hand) -> (Cursor, Ray?) {
  point = @contact.point()
  reach = @contact.surface.to_world(point) - hand.knuckle
  ray = reach.normalize().map(direction => Ray { origin: hand.knuckle, direction })
  (cursor_on(@contact.panel, @contact.surface, point, reach.length()), ray)
}

// Returns where the hand's ray meets the front of a surface's plane.
fn pointed_at(surface: Surface, hand: Hand) -> Vec2? {
  ray = try hand.ray()
  hit = try surface.intersect(ray.origin, ray.direction)
  if hit.is_front { hit.point } else { none }
}

// Whether a sample keeps a pinch on its button. The ray meets the front of the panel's plane, and
// hasn't turned by enough to slide.
pub spec fn Pinch.is_steady(
  self,
  target: Target,
  hand: Hand,
  scene: Scene,
  settings: Settings,
) -> Bool {
  @contact.rests_on(target, panel_center, scene, settings)
    and scene.surface_of(target.panel) is some(surface)
    and hand.ray() is some(ray)
    and surface.intersect(ray.origin, ray.direction) is some(hit)
    and hit.is_front
    and @contact.stroke.excuses(hit.point, hand.gap() * @level_per_gap)
}

// Whether a hand's ray meets the front of a surface's plane. The last part says that its shoulder
// is in front of the plane too, which only rounding or overflow could make false.
pub spec fn can_pinch(surface: Surface, aimed: Vec2, hand: Hand) -> Bool {
  hand.ray() is some(ray)
    and surface.intersect(ray.origin, ray.direction) is some(hit)
    and hit.is_front
    and (surface.to_world(aimed) - hand.shoulder).length_squared()
        / surface.to_local(hand.shoulder).z
      >= 0.0
}

// Whether the pinch still holds the spot that it held before a sample.
pub spec fn Pinch.has_stayed(
  self,
  before: Pinch,
  target: Target,
  hand: Hand,
  scene: Scene,
  settings: Settings,
) -> Bool {
  @contact.rests_on(target, panel_center, scene, settings)
    and identical(@level_per_gap, before.level_per_gap)
    and pointed_at(@contact.surface, hand) is some(at)
    and @contact.stroke.stays(before.contact.stroke, at, hand.gap() * @level_per_gap)
}
