// A pinch that has closed while pointing at a panel.

import ./contact { Contact }
import ./gesture { Event }
import ./hand { Hand }
import ./ray { Ray }
import ./scene { Cursor, Placed, Scene, cursor_on }
import ./settings { Settings }
import ./stroke { Stroke }
import ./surface { Surface, Vec2 }

pub type Pinch { pub contact: Contact }

// Begins a pinch on the spot that was aimed at. Returns none if the hand has turned from the panel.
pub fn Pinch.of(placed: Placed, aimed: Cursor, hand: Hand, settings: Settings) -> Pinch? {
  at = try pointed_at(placed.surface, hand)

  // This is how far the spot moves for each radian that the ray turns, which is farther at a slant.
  height = placed.surface.to_local(hand.knuckle).z
  reach = aimed.distance * aimed.distance / height
  Pinch { contact: Contact(placed, Stroke(aimed.point, at, 0.0, settings.pinch_slop * reach)) }
}

// Follows the hand, and returns whether the pinch goes on. `was_seen` is false if the hand was lost
// since the last call.
pub fn Pinch.follow(
  edit self,
  hand: Hand,
  is_open: Bool,
  was_seen: Bool,
  scene: Scene,
  settings: Settings,
  edit events: List<Event>,
) -> Bool {
  @contact.refresh(scene, settings, edit events)
  at = pointed_at(@contact.surface, hand) else {
    @contact.cancel(:slid_off, edit events)
    return false
  }

  @contact.slide(at, 0.0, edit events)
  if is_open {
    @contact.release(was_seen, edit events)
    return false
  }

  @contact.press(edit events)
  @contact.is_on_panel() and not @contact.is_detached
}

// Returns the spot that the pinch holds, and a ray from the hand to that.
pub fn Pinch.aim(self, hand: Hand) -> (Cursor, Ray?) {
  point = @contact.point()
  reach = @contact.surface.to_world(point) - hand.knuckle
  ray = reach.normalize().map(direction => Ray { origin: hand.knuckle, direction })
  (cursor_on(@contact.panel, @contact.surface, point, reach.length()), ray)
}

// Returns where the hand's ray meets the front of a surface's plane.
fn pointed_at(surface: Surface, hand: Hand) -> Vec2? {
  ray = try hand.ray()
  hit = try surface.intersect(ray.origin, ray.direction)
  if hit.is_front { hit.point } else { none }
}
