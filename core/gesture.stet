// What one poke or pinch has turned out to be. Only this module reports presses, so the order in
// which they can happen is all here.

import ./scene { Target }

// Each `pressed` is followed by exactly one `activated` or `canceled` for the same button.
pub type Event =
  | pressed(Target)
  | activated(Target)  // The press was completed, so do what the button says.
  | canceled(Target, Reason)

pub type Reason =
  | slid_off
  | pushed_through
  | removed        // The button or its panel was removed, or the panel jumped.
  | tracking_lost  // The hand was lost for longer than the grace period, or let go while unseen.
  | reset

// A gesture gets its button as it lands, and can lose it but never gain another.
pub type Gesture = inert | touching(Target) | pressing(Target)

// Returns the button that's being touched or pressed.
pub fn Gesture.target(self) -> read Target? {
  match self {
    :touching(target) | :pressing(target) => target
    :inert => none
  }
}

pub fn Gesture.press(edit self, edit events: List<Event>) {
  :touching(target) = self else return
  events.push(:pressed(target))
  self = :pressing(target)
}

// Ends the gesture because the hand was seen to let go.
pub fn Gesture.complete(edit self, edit events: List<Event>) {
  match self {
    :pressing(target) => events.push(:activated(target))
    :inert | :touching(_) => {}
  }

  self = :inert
}

// Ends the gesture without activating anything.
pub fn Gesture.cancel(edit self, reason: Reason, edit events: List<Event>) {
  match self {
    :pressing(target) => events.push(:canceled(target, reason))
    :inert | :touching(_) => {}
  }

  self = :inert
}
