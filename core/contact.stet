// A hand's hold on one panel, from when it lands until it leaves.

import ./gesture { Event, Gesture, Reason }
import ./scene { Placed, Scene, Target }
import ./settings { Settings }
import ./surface { Surface, Vec2 }

pub type Contact {
  pub readonly panel: Text,
  pub readonly surface: Surface,
  pub readonly gesture: Gesture,

  // How far the button can sink, or 0 if the contact has no button.
  pub readonly travel: F64,

  // If the panel goes, the contact carries on against the place where it was. That keeps the rest
  // of the same poke from pressing whatever was behind it.
  pub readonly is_detached: Bool = false,
}

pub fn Contact.new(placed: Placed, point: Vec2) -> Contact {
  panel = placed.panel.id
  var contact = Contact { panel, surface: placed.surface, gesture: :inert, travel: 0.0 }
  if placed.button_at(point) is some(button) {
    contact.gesture = :touching(Target { panel, button: button.id })
    contact.travel = button.travel
  }

  contact
}

// Catches up with whatever the caller has done to the panel and its button.
pub fn Contact.refresh(edit self, scene: Scene, settings: Settings, edit events: List<Event>) {
  if @is_detached { return }
  found = scene.panels.get(@panel)
  if found is some(placed)
      and not placed.surface.has_jumped_from(@surface, settings.max_panel_step) {
    @surface = placed.surface
    target = @gesture.target() else return
    if placed.button(target.button) is some(button) {
      @travel = button.travel
    } else {
      @cancel(:removed, edit events)
    }
  } else {
    @cancel(:removed, edit events)
    @is_detached = true
  }
}

pub fn Contact.press(edit self, edit events: List<Event>) { @gesture.press(edit events) }

// Ends the contact because the hand has let go. That only completes a press if it was seen to.
pub fn Contact.release(edit self, was_seen: Bool, edit events: List<Event>) {
  if was_seen { @gesture.complete(edit events) } else { @cancel(:tracking_lost, edit events) }
}

pub fn Contact.cancel(edit self, reason: Reason, edit events: List<Event>) {
  @gesture.cancel(reason, edit events)
  @travel = 0.0
}
