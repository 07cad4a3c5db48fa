// What one poke or pinch has turned out to be. Only this module reports presses, so the order in
// which they can happen is all here.

import ./scene { Target }
import ./surface { Vec2 }

// Each `pressed` is followed by exactly one `activated` or `canceled` for the same button. Each
// `scroll_started` is followed by exactly one `scroll_ended`. A Text is a panel's id.
pub type Event =
  | hover_started(Target)
  | hover_ended(Target)
  | pressed(Target)
  | activated(Target)  // The press was completed, so do what the button says.
  | canceled(Target, Reason)
  | scroll_started(Text)
  | scrolled(Text, Vec2)  // Move the panel's content this far to keep it under the hand.
  | scroll_ended(Text)

pub type Reason =
  | became_scroll
  | slid_off
  | pushed_through
  | removed        // The button or its panel was removed, or the panel jumped.
  | tracking_lost  // The hand was lost for longer than the grace period, or let go while unseen.
  | reset

// A gesture gets its button as it lands, and can lose it but never gain another.
pub type Gesture = inert | touching(Target) | pressing(Target) | scrolling(Text)

// Returns the button that's being touched or pressed.
pub fn Gesture.target(self) -> read Target? {
  match self {
    :touching(target) | :pressing(target) => target
    :inert | :scrolling(_) => none
  }
}

pub fn Gesture.press(edit self, edit events: List<Event>) {
  :touching(target) = self else return
  events.push(:pressed(target))
  self = :pressing(target)
}

pub fn Gesture.start_scroll(edit self, panel: Str, edit events: List<Event>) {
  @cancel(:became_scroll, edit events)
  events.push(:scroll_started(panel))
  self = :scrolling(panel)
}

// Ends the gesture because the hand was seen to let go.
pub fn Gesture.complete(edit self, edit events: List<Event>) {
  match self {
    :pressing(target) => events.push(:activated(target))
    :scrolling(panel) => events.push(:scroll_ended(panel))
    :inert | :touching(_) => {}
  }

  self = :inert
}

// Ends the gesture without activating anything.
pub fn Gesture.cancel(edit self, reason: Reason, edit events: List<Event>) {
  match self {
    :pressing(target) => events.push(:canceled(target, reason))
    :scrolling(panel) => events.push(:scroll_ended(panel))
    :inert | :touching(_) => {}
  }

  self = :inert
}
