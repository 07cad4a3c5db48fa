// A fingertip that has gone into a panel from the front.

import ./approach { Landing }
import ./contact { Contact }
import ./gesture { Event }
import ./scene { Placed, Scene }
import ./settings { Settings }
import ./surface { Vec3 }

// `tip` is where the fingertip last was, in the panel's coordinates.
pub type Poke { pub contact: Contact, tip: Vec3 }

pub fn Poke.new(placed: Placed, landing: Landing) -> Poke {
  Poke { contact: Contact(placed, landing.at.xy()), tip: landing.at }
}

// Moves the fingertip to a point in space, and returns whether the poke goes on. `was_seen` is
// false if the hand was lost on its way there.
pub fn Poke.follow(
  edit self,
  tip: Vec3,
  was_seen: Bool,
  scene: Scene,
  settings: Settings,
  edit events: List<Event>,
) -> Bool {
  @contact.refresh(scene, settings, edit events)
  @tip = @contact.surface.to_local(tip)
  if @tip.z > settings.clearance {
    @contact.release(was_seen, edit events)
    return false
  }

  if -@tip.z >= @contact.travel { @contact.press(edit events) }
  if -@tip.z > @contact.travel + settings.push_through {
    @contact.cancel(:pushed_through, edit events)
    return false
  }

  true
}

// How far the button has sunk.
pub fn Poke.depth(self) -> F64 { (-@tip.z).clamp(0.0, @contact.travel) }

// Where the fingertip would be if the panel and its button were solid.
pub fn Poke.held_tip(self) -> Vec3 {
  height = if @contact.is_detached { @tip.z } else { max(@tip.z, -@contact.travel) }
  @contact.surface.to_world(@tip.xy(), height)
}
