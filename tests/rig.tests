// A pointer and a scene for tests to move a hand through. It keeps the events that come out.

import thinair { Event, Hand, Panel, Pointer, Scene, Settings }
import ./kit/hands { hand_aiming, hand_at, path_through, ray }
import ./kit/panels { keypad, right }

pub data Rig { pointer: Pointer, scene: Scene, now: Duration = 0s, events: List<Event> = [] }

pub fn Rig.new(panels: [Panel] = [keypad()], settings: Settings = Settings {}) -> Rig {
  var scene = Scene.new()
  for panel in panels { scene.put(panel) }
  Rig { pointer: Pointer.new(settings), scene }
}

// Gives the pointer a sample. They come every 10 ms.
pub fn Rig.show(edit self, hand: Hand?) {
  @now += 10ms
  @events.append(@pointer.update(@now, hand, @scene))
}

// Hides the hand for a while.
pub fn Rig.hide(edit self, time: Duration) {
  for _ in 0..time / 10ms { @show(none) }
}

// Puts the fingertip at a point, in one sample.
pub fn Rig.tip(edit self, x: F64, y: F64, z: F64) { @show(hand_at(x, y, z)) }

// Moves that hand through some poses, each an x, a y and a gap, with `steps` samples between them.
pub fn Rig.aim(edit self, poses: [(F64, F64, F64)], steps: Int = 20) {
  for at in path_through(poses, steps) { @show(hand_aiming(at.x, at.y, at.z)) }
}

// Returns a rig whose finger is 2 cm into the right key, and has pressed it.
pub fn pressing_right(panels: [Panel] = [keypad()]) -> Rig {
  var rig = Rig(panels)
  rig.trace([(0.05, 0.0, 0.05), (0.05, 0.0, -0.02)])
  if rig.drain() != [:pressed(right)] { panic("the key should be pressed") }
  rig
}

// Moves the fingertip through some points, with `steps` samples from each to the next.
pub fn Rig.trace(edit self, points: [(F64, F64, F64)], steps: Int = 20) {
  for at in path_through(points, steps) { @tip(at.x, at.y, at.z) }
}

// Returns the events since they were last drained.
pub fn Rig.drain_all(edit self) -> List<Event> { replace(edit @events, []) }

// The same, without hovers.
pub fn Rig.drain(edit self) -> List<Event> {
  @drain_all().filter(event => event is not :hover_started(_) | :hover_ended(_))
}

// Points at a spot on the page from the origin, for one sample with each gap.
pub fn Rig.point(edit self, x: F64, y: F64, gaps: [F64]) {
  for gap in gaps { @show(ray(x, y, gap)) }
}
