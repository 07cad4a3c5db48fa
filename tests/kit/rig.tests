// A scene and two hands for tests to move through it. It keeps the events that come out.

import thinair { Event, Hand, Panel, Pointer, Scene, Settings, View }
import ./hands { hand_aiming, hand_at, path_through, ray }
import ./panels { keypad, right }

// A hand stays as it is until it's moved. Most tests use only the first.
pub data Rig {
  scene: Scene,
  pointers: [Pointer; 2],
  hands: [Hand?; 2] = [none, none],
  events: [List<Event>; 2] = [[], []],
  now: Duration = 0s,
}

// The hands are updated in this order.
pub type Side = Int where 0 <= it <= 1

pub fn Rig.new(panels: [Panel] = [keypad()], settings: Settings = Settings {}) -> Rig {
  var scene = Scene.new()
  for panel in panels { scene.put(panel) }
  Rig { scene, pointers: [Pointer.new(settings), Pointer.new(settings)] }
}

// Returns a rig whose finger is 2 cm into the right key, and has pressed it.
pub fn pressing_right(panels: [Panel] = [keypad()]) -> Rig {
  var rig = Rig(panels)
  rig.trace([(0.05, 0.0, 0.05), (0.05, 0.0, -0.02)])
  if rig.drain() != [:pressed(right)] { panic("the key should be pressed") }
  rig
}

// Gives each pointer a sample.
pub fn Rig.frame(edit self, step: Duration = 10ms) {
  @now += step
  for side in 0..2 {
    @events[side].append(@pointers[side].update(@now, @hands[side], @scene))
  }
}

pub fn Rig.wait(edit self, time: Duration) {
  for _ in 0..time / 10ms { @frame() }
}

pub fn Rig.show(edit self, hand: Hand?, side: Side = 0) {
  @hands[side] = hand
  @frame()
}

// Hides the first hand for a while.
pub fn Rig.hide(edit self, time: Duration) {
  for _ in 0..time / 10ms { @show(none) }
}

// Resets both pointers, and returns the events of that.
pub fn Rig.reset(edit self) -> List<Event> { @pointers[0].reset() + @pointers[1].reset() }

// Returns a hand's events since they were last drained.
pub fn Rig.drain_all(edit self, side: Side = 0) -> List<Event> { replace(edit @events[side], []) }

// The same, without hovers.
pub fn Rig.drain(edit self, side: Side = 0) -> List<Event> {
  @drain_all(side).filter(event => event is not :hover_started(_) | :hover_ended(_))
}

pub fn Rig.view(self) -> View { @pointers[0].view }

pub fn Rig.depth_of(self, panel: Str, button: Str) -> F64 { @pointers[0].depth_of(panel, button) }

// Puts the fingertip at a point, in one sample.
pub fn Rig.tip(edit self, x: F64, y: F64, z: F64) { @show(hand_at(x, y, z)) }

// Moves the fingertip through some points, with `steps` samples from each to the next.
pub fn Rig.trace(edit self, points: [(F64, F64, F64)], steps: Int = 20) {
  for at in path_through(points, steps) { @tip(at.x, at.y, at.z) }
}

// Aims at the keypad through some poses, each an x, a y and a gap, with `steps` samples between.
pub fn Rig.aim(edit self, poses: [(F64, F64, F64)], steps: Int = 20) {
  for at in path_through(poses, steps) { @show(hand_aiming(at.x, at.y, at.z)) }
}

// Points at a spot on the page from the origin, for one sample with each gap.
pub fn Rig.point(edit self, x: F64, y: F64, gaps: [F64]) {
  for gap in gaps { @show(ray(x, y, gap)) }
}
