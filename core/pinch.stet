// A pinch that has closed while pointing at a panel.

import ./contact { Contact, Footing, rests_if_settled }
import ./floats
import ./gesture { Effort, Event }
import ./grip { Fingers }
import ./hand { Hand }
import ./panel { Cursor, Target, cursor_on }
import ./pinch_slide { PinchSlide }
import ./placed { Placed }
import ./ray { Ray }
import ./scene { Scene }
import ./settings { Settings }
import ./stroke { Stroke }
import ./surface { Surface, Vec2 }
import ./tick { Tick }
import ./trail { Trail }

// A jump of a pinched panel is measured here, since the hand isn't touching any spot of it.
pub const panel_center = Vec2.zero()

pub type Pinch {
  pub contact: Contact,
  slide: PinchSlide,
  was_widening: Bool = false,  // Whether the gap was, at the last sample.
}

// Begins a pinch on the spot that was aimed at. Returns none if the hand has turned from the panel.
pub fn Pinch.of(
  placed: Placed,
  aimed: Cursor,
  seen_tick: Tick,
  hand: Hand,
  settings: Settings,
) -> Pinch? {
  claim if settings.is_sound()
      and identical(aimed.position, placed.surface.to_world(aimed.point))
      and can_pinch(placed.surface, aimed.point, hand) {
    result is some(pinch)
      and pinch.contact.stroke.slop >= 0.0
      and pointed_at(placed.surface, hand) is some(spot)
      and pinch.contact.stroke.excuses(spot, pinch.slide.level_at(hand.gap()))
  }

  at = try pointed_at(placed.surface, hand)

  // This is how far the spot moves for each radian that the ray turns, which is farther at a slant.
  reach =
    (aimed.position - hand.shoulder).length_squared() / placed.surface.to_local(hand.shoulder).z
  slide = PinchSlide(at, reach, settings)
  stroke = Stroke(aimed.point, at, slide.level_at(hand.gap()), settings.pinch_slop * reach)

  // The ray is where the stroke begins, so it hasn't slid, even if these numbers overflow.
  proof if settings.is_sound() and reach >= 0.0 {
    floats.scaling_keeps_sign(settings.pinch_slop, reach)
    floats.has_not_moved(at, stroke.slop)
  }

  Pinch { contact: Contact(placed, stroke, seen_tick), slide }
}

// Follows the hand, and returns whether the pinch goes on. `was_seen` is false if the hand was lost
// since the last call.
pub fn Pinch.follow(
  edit self,
  hand: Hand,
  fingers: Fingers,
  was_seen: Bool,
  scene: Scene,
  settings: Settings,
  edit events: List<Event>,
) -> Bool {
  proved require identical(fingers.gap, hand.gap())

  claim (old @contact.gesture).leads_to(@contact.gesture, old events, events)
  claim (old @contact.gesture).activates_only_if(
    was_seen and not result and fingers.motion is :open,
    old events,
    events,
  )
  claim (old @contact.gesture).scrolls_safely_to(@contact.gesture, old events, events)
  claim if (old @contact).has_lost_button(panel_center, scene, settings) {
    (old @contact.gesture).is_dropped(@contact.gesture, old events, events)
  }

  claim result or @contact.gesture is :inert
  claim if result {
    @contact.is_up_to_date(scene) and fingers.motion is not :open
  }

  claim every target: Target {
    if (old self).is_steady(target, hand, scene, settings)
        and (was_seen or fingers.motion is not :open) {
      (old @contact.gesture).obeys(
        @contact.gesture,
        target,
        if fingers.motion is :open { Effort.let_go } else { :down },
        old events,
        events,
      )
    }
  }

  claim every target: Target {
    if settings.is_sound()
        and (old self).is_steady(target, hand, scene, settings)
        and fingers.motion is not :open {
      result and @has_stayed(old self, target, hand, scene, settings)
    }
  }

  @contact.refresh(panel_center, scene, settings, edit events)
  at = pointed_at(@contact.surface, hand) else {
    @contact.cancel(:slid_off, edit events)
    return false
  }

  // `is_steady` judged this same step, so for a good pinch it's no slide.
  prove if (old @contact.gesture).target() is some(held)
      and (old self).is_steady(held, hand, scene, settings) {
    @contact.stroke.excuses(at, @slide.level_at(fingers.gap))
  }

  @move_ray(at, fingers, settings, edit events)
  if fingers.motion is :open {
    @contact.release(was_seen, edit events)
    return false
  }

  @contact.press(edit events)

  // A contact that's still settled rests on its button in this scene, as the next sample needs.
  proof rests_if_settled(@contact, panel_center, scene, settings)
  @footing() is not :off_panel and not @contact.is_detached
}

fn Pinch.move_ray(
  edit self,
  at: Vec2,
  fingers: Fingers,
  settings: Settings,
  edit events: List<Event>,
) {
  spec before = old @contact
  spec level = (old @slide).level_at(fingers.gap)

  claim before.gesture.drifts_to(@contact.gesture, old events, events)
  claim before.gesture.scrolls_safely_to(@contact.gesture, old events, events)
  claim @contact.keeps_shapes_of(before) and @slide.has_levels_of(old @slide)
  claim @footing() is not :off_panel or @contact.gesture is :inert
  claim if before.is_settled() and before.stroke.excuses(at, level) {
    @contact.is_settled()
      and @contact.stroke.stays(before.stroke, at, level)
      and @contact.gesture == before.gesture
      and identical(events, old events)
  }

  stroke = if @contact.is_scrolling() {
    @slide.follow_scroll(@contact.stroke, at, fingers, settings)
  } else {
    @slide.follow_press(@contact.stroke, at, fingers)
  }

  @was_widening = fingers.is_widening
  @contact.slide(stroke, @contact.outline(), edit events)
  if @footing() is not :in_place { @contact.cancel(:slid_off, edit events) }
}

fn Pinch.footing(self) -> Footing { @contact.footing_at(@contact.point()) }

// Adds the sample that was just followed to a trail. A gap that widens may be letting go, unless
// the pinch has slid off the panel first.
pub fn Pinch.trace(self, now: Duration, hand: Hand, edit trail: Trail) {
  at = pointed_at(@contact.surface, hand) else return
  trail.record(now, at, @slide.level_at(hand.gap()), @was_widening and @footing() is not :off_panel)
}

// Whether the pinch that has just ended was seen to, or else slid off the panel.
pub fn Pinch.has_ended_freely(self, was_seen: Bool) -> Bool { was_seen or @footing() is :off_panel }

// Returns the spot that the pinch holds, and a ray from the hand to that.
pub fn Pinch.aim(self, hand: Hand) -> (Cursor, Ray?) {
  point = @contact.point()
  reach = @contact.surface.to_world(point) - hand.knuckle
  ray = reach.normalize().map(direction => Ray { origin: hand.knuckle, direction })
  (cursor_on(@contact.panel, @contact.surface, point, reach.length()), ray)
}

// Returns where the hand's ray meets the front of a surface's plane.
fn pointed_at(surface: Surface, hand: Hand) -> Vec2? {
  ray = try hand.ray()
  hit = try surface.intersect(ray.origin, ray.direction)
  if hit.is_front { hit.point } else { none }
}

// Whether a sample keeps a pinch on its button. The ray meets the front of the panel's plane, and
// hasn't turned by enough to slide.
pub spec fn Pinch.is_steady(
  self,
  target: Target,
  hand: Hand,
  scene: Scene,
  settings: Settings,
) -> Bool {
  @contact.rests_on(target, panel_center, scene, settings)
    and scene.surface_of(target.panel) is some(surface)
    and hand.ray() is some(ray)
    and surface.intersect(ray.origin, ray.direction) is some(hit)
    and hit.is_front
    and @contact.stroke.excuses(hit.point, @slide.level_at(hand.gap()))
}

// Whether a hand's ray meets the front of a surface's plane. The last part says that its shoulder
// is in front of the plane too, which only rounding or overflow could make false.
pub spec fn can_pinch(surface: Surface, aimed: Vec2, hand: Hand) -> Bool {
  hand.ray() is some(ray)
    and surface.intersect(ray.origin, ray.direction) is some(hit)
    and hit.is_front
    and (surface.to_world(aimed) - hand.shoulder).length_squared()
        / surface.to_local(hand.shoulder).z
      >= 0.0
}

// Whether the pinch still holds the spot that it held before a sample.
pub spec fn Pinch.has_stayed(
  self,
  before: Pinch,
  target: Target,
  hand: Hand,
  scene: Scene,
  settings: Settings,
) -> Bool {
  @contact.rests_on(target, panel_center, scene, settings)
    and @slide.has_levels_of(before.slide)
    and pointed_at(@contact.surface, hand) is some(at)
    and @contact.stroke.stays(before.contact.stroke, at, @slide.level_at(hand.gap()))
}
