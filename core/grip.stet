// Watches the gap between the thumb and the index finger.

import ./settings { Settings }

// What the fingers are doing in one sample, in the words of NOTES.md.
pub data Fingers {
  gap: F64,
  motion: Motion,

  // Whether they're parting, or have set off at a pace that would soon count as that.
  is_widening: Bool,
}

// Fingers are still pinching while they part, until they're `open`.
pub type Motion = closing | resting | parting | open

// A new Grip isn't open, so a hand that's already pinching when it's found presses nothing.
pub type Grip { pub readonly is_open: Bool = false }

pub fn Grip.new() -> Grip { Grip {} }

// Takes the next gap, and returns whether the fingers have just closed.
pub fn Grip.advance(edit self, gap: F64, settings: Settings) -> Bool {
  has_closed = @is_open and gap <= settings.pinch_close
  if has_closed { @is_open = false }
  if gap >= settings.pinch_open { @is_open = true }
  has_closed
}
