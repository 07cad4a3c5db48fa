// Panels with content, and two hands for tests to use on them.

import thinair { Button, Content, Event, Hand, Panel, Pointer, Scene, Settings, Window }
import vectors { vec2, vec3 }
import ./kit/hands { finger }
import ./kit/panels { list, rows_of }
import ./kit/rig { Side }

// One panel and two hands, which stay as they are until they're moved.
pub data Desk {
  scene: Scene,
  panel: Text,
  pointers: [Pointer; 2],
  hands: [Hand?; 2] = [none, none],
  events: [List<Event>; 2] = [[], []],
  now: Duration = 0s,
  lag: Duration = 0s,  // How much later than the first hand's the second's clock is read.
}

pub fn Desk.new(
  offset: F64 = 0.0,
  panel: Panel = list(),
  content: Content = rows_of(),
  settings: Settings = Settings {},
) -> Desk {
  var scene = Scene.new()
  scene.put(panel)
  scene.put_content(panel.id, content)
  scene.set_offset(panel.id, vec2(0.0, offset))
  Desk { scene, panel: panel.id, pointers: [Pointer.new(settings), Pointer.new(settings)] }
}

// A feed that's 1 m square and 2 m away. One button covers its 10 m of content.
pub fn Desk.with_feed(settings: Settings = Settings {}) -> Desk {
  (window, size) = (Window { center: vec2(0.0, 0.0), size: vec2(1.0, 1.0) }, vec2(1.0, 10.0))
  feed = Panel { id: "feed", center: vec3(0.0, 0.0, -2.0), size: window.size, scrolling: :vertical }
  post = Button { id: "post", center: vec2(0.0, -4.5), size }
  Desk(0.0, feed, Content { window, size, buttons: [post] }, settings)
}

pub fn Desk.frame(edit self, step: Duration = 10ms) {
  @now += step
  for side in 0..2 {
    now = @now + @lag * side
    @events[side].append(@pointers[side].update_and_scroll(now, @hands[side], edit @scene))
  }
}

pub fn Desk.wait(edit self, time: Duration) {
  for _ in 0..time / 10ms { @frame() }
}

pub fn Desk.show(edit self, hand: Hand?, side: Side = 0) {
  @hands[side] = hand
  @frame()
}

// Goes straight from 30 mm in front to 10 mm deep.
pub fn Desk.land(edit self, x: F64, y: F64, side: Side = 0) {
  for z in [0.03, -0.01] { @show(finger(x, y, z), side) }
}

// Goes straight from 30 mm in front to 20 mm deep, and back.
pub fn Desk.tap(edit self, x: F64, y: F64, side: Side = 0) {
  for z in [0.03, -0.02, 0.03] { @show(finger(x, y, z), side) }
}

// Moves a finger from where it is, without a frame.
pub fn Desk.nudge(edit self, x: F64, y: F64, z: F64, side: Side = 0) {
  tip = @hands[side]?.index_tip else panic("the hand should be in view")
  @hands[side] = finger(tip.x + x, tip.y + y, tip.z + 0.5 + z)
}

// Moves a finger up by `step` in each sample.
pub fn Desk.drag(edit self, step: F64, samples: Int, side: Side = 0) {
  for _ in 0..samples {
    @nudge(0.0, step, 0.0, side)
    @frame()
  }
}

// Rests for 200 ms, and comes straight out.
pub fn Desk.lift(edit self, side: Side = 0) {
  @wait(200ms)
  @nudge(0.0, 0.0, 0.04, side)
  @frame()
}

// Drags up by 15 cm at 1 m/s.
pub fn Desk.wind_up(edit self, side: Side = 0) {
  @land(0.0, -0.12, side)
  @drag(0.01, 15, side)
}

// The same, and then comes out 1 cm farther up.
pub fn Desk.flick(edit self, side: Side = 0) {
  @wind_up(side)
  @show(finger(0.0, 0.04, 0.006), side)
}

pub fn Desk.is_coasting(self) -> Bool { @scene.is_coasting(@panel) }

// Returns a hand's events since they were last drained, without hovers.
pub fn Desk.drain(edit self, side: Side = 0) -> List<Event> {
  replace(edit @events[side], []).filter(event => event is not :hover_started(_) | :hover_ended(_))
}

pub fn Desk.offset(self) -> F64 { @scene.offset_of(@panel)?.y else panic("there's no content") }

pub fn Desk.is_at(self, offset: F64, tolerance: F64 = 1e-9) -> Bool {
  (@offset() - offset).abs() <= tolerance
}
