// Puts what happens to a scene in order.

// A scene's tick only goes up. So it orders the calls on that scene, as the hands' clocks can't.
pub type Tick = Int

// Moves a scene's tick on, and returns it.
pub fn next_tick(edit tick: Tick) -> Tick {
  tick += 1
  tick
}

// Tells a panel's content from any that it had before.
pub data ContentId { put_at: Tick }

// Tells one hand's drag from any other.
pub data DragId { begun_at: Tick }
