// A pointer and a scene for tests to move a hand through. It keeps the events that come out.

import thinair { Button, Event, Hand, Panel, Pointer, Scene, Settings, Target, Vec2, Vec3 }
import vectors { vec2, vec3 }

pub data Rig { pointer: Pointer, scene: Scene, now: Duration = 0s, events: List<Event> = [] }

// A panel 40 cm square that faces +z. Two keys, each 10 cm square, meet at its center.
pub fn keypad(id: Str = "pad", z: F64 = 0.0) -> Panel {
  size = vec2(0.1, 0.1)
  buttons: List<Button> = [
    Button { id: "left", center: vec2(-0.05, 0.0), size },
    Button { id: "right", center: vec2(0.05, 0.0), size },
  ]

  Panel { id, center: vec3(0.0, 0.0, z), size: vec2(0.4, 0.4), buttons }
}

pub const left = Target { panel: "pad", button: "left" }
pub const right = Target { panel: "pad", button: "right" }

pub fn Rig.new(panels: [Panel] = [keypad()], settings: Settings = Settings {}) -> Rig {
  var scene = Scene.new()
  for panel in panels { scene.put(panel) }
  Rig { pointer: Pointer.new(settings), scene }
}

// Gives the pointer a sample. They come every 10 ms.
pub fn Rig.show(edit self, hand: Hand?) {
  @now += 10ms
  @events.append(@pointer.update(@now, hand, @scene))
}

// Hides the hand for a while.
pub fn Rig.hide(edit self, time: Duration) {
  for _ in 0..time / 10ms { @show(none) }
}

// A hand with its fingertip at a point, and its ray running through that along -z.
pub fn hand_at(x: F64, y: F64, z: F64) -> Hand {
  Hand {
    index_tip: vec3(x, y, z),
    thumb_tip: vec3(x, y - 0.06, z),
    knuckle: vec3(x, y, z + 0.08),
    shoulder: vec3(x, y, z + 0.58),
    confidence: 1.0,
  }
}

// Puts the fingertip at a point, in one sample.
pub fn Rig.tip(edit self, x: F64, y: F64, z: F64) { @show(hand_at(x, y, z)) }

// A hand 1.5 m from the keypad that points at a spot on it, with its fingers `gap` apart.
pub fn hand_aiming(x: F64, y: F64, gap: F64) -> Hand {
  shoulder = vec3(0.0, 0.0, 2.0)
  knuckle = shoulder.mix(vec3(x, y, 0.0), 0.25)
  index_tip = knuckle + vec3(0.0, 0.0, -0.05)
  Hand { index_tip, thumb_tip: index_tip - vec3(0.0, gap, 0.0), knuckle, shoulder, confidence: 1.0 }
}

// Moves that hand through some poses, each an x, a y and a gap, with `steps` samples between them.
pub fn Rig.aim(edit self, poses: [(F64, F64, F64)], steps: Int = 20) {
  for at in path_through(poses, steps) { @show(hand_aiming(at.x, at.y, at.z)) }
}

// Returns a rig whose finger is 2 cm into the right key, and has pressed it.
pub fn pressing_right(panels: [Panel] = [keypad()]) -> Rig {
  var rig = Rig(panels)
  rig.trace([(0.05, 0.0, 0.05), (0.05, 0.0, -0.02)])
  if rig.drain() != [:pressed(right)] { panic("the key should be pressed") }
  rig
}

// Moves the fingertip through some points, with `steps` samples from each to the next.
pub fn Rig.trace(edit self, points: [(F64, F64, F64)], steps: Int = 20) {
  for at in path_through(points, steps) { @tip(at.x, at.y, at.z) }
}

fn path_through(points: [(F64, F64, F64)], steps: Int) -> List<Vec3> {
  var path = List<Vec3>()
  for (x, y, z) in points {
    to = vec3(x, y, z)
    if path.last() is some(from) {
      for step in 1..steps { path.push(from.mix(to, F64(step) / F64(steps))) }
    }

    path.push(to)
  }

  path
}

// Returns the events since they were last drained.
pub fn Rig.drain_all(edit self) -> List<Event> { replace(edit @events, []) }

// The same, without hovers.
pub fn Rig.drain(edit self) -> List<Event> {
  @drain_all().filter(event => event is not :hover_started(_) | :hover_ended(_))
}

// The keypad, as a list that scrolls up and down.
pub fn list() -> Panel { Panel { ..keypad(), scrolling: :vertical } }

// A panel 1 m square, straight ahead of a shoulder at the origin, with one button at its center.
pub fn page(id: Str = "page", button: Str = "next", z: F64 = -2.0) -> Panel {
  only = Button { id: button, center: vec2(0.0, 0.0), size: vec2(0.3, 0.2) }
  Panel { id, center: vec3(0.0, 0.0, z), size: vec2(1.0, 1.0), buttons: [only] }
}

pub const next = Target { panel: "page", button: "next" }

// Points at a spot on the page from the origin, for one sample with each gap. The gaps are in mm.
pub fn Rig.point(edit self, x: F64, y: F64, gaps: [F64]) {
  for gap in gaps {
    @show(hand_toward(vec3(0.0, 0.0, 0.0), vec3(x, y, -2.0), gap / 1000.0))
  }
}

pub fn hand_toward(shoulder: Vec3, spot: Vec3, gap: F64) -> Hand {
  knuckle = shoulder.mix(spot, 0.25)
  thumb_tip = knuckle + vec3(gap, 0.0, 0.0)
  Hand { index_tip: knuckle, thumb_tip, knuckle, shoulder, confidence: 1.0 }
}

// Adds up the scrolling in some events, and returns that with the other events.
pub fn total_scroll(events: [Event]) -> (Vec2, List<Event>) {
  var total = vec2(0.0, 0.0), others = List<Event>()
  for event in events {
    if event is :scrolled(_, movement) { total += movement } else { others.push(event) }
  }

  (total, others)
}

pub fn is_near(a: Vec3?, b: Vec3) -> Bool { a is some(point) and (point - b).length() < 1e-9 }
