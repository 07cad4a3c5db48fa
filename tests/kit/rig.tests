// A scene and two hands for tests to move through it. It keeps the events that come out.

import thinair {
  Button, Content, Event, Hand, Panel, Pointer, Scene, Settings, Target, Vec3, View, Window,
}
import vectors { vec2, vec3 }
import ./hands { closed, finger, hand_aiming, hand_at, open, path_through, ray, steps_between }
import ./panels { keypad, list, right, rows_of, scrolling_keypad }

// A hand stays as it is until it's moved. Most tests use only the first.
pub data Rig {
  scene: Scene,
  pointers: [Pointer; 2],
  hands: [Hand?; 2] = [none, none],
  events: [List<Event>; 2] = [[], []],
  now: Duration = 0s,
  lag: Duration = 0s,  // How much later than the first hand's the second's clock is read.

  // The panel that was given content. Without one, the rig calls plain `update`.
  scrolled_panel: Text? = none,
}

// The hands are updated in this order.
pub type Side = Int where 0 <= it <= 1

pub fn Rig.new(panels: [Panel] = [keypad()], settings: Settings = Settings {}) -> Rig {
  var scene = Scene.new()
  for panel in panels { scene.put(panel) }
  Rig { scene, pointers: [Pointer.new(settings), Pointer.new(settings)] }
}

pub fn Rig.with_list(
  offset: F64 = 0.0,
  panel: Panel = list(),
  content: Content = rows_of(),
  settings: Settings = Settings {},
) -> Rig {
  var rig = Rig([panel], settings)
  rig.scene.put_content(panel.id, content)
  rig.scene.set_offset(panel.id, vec2(0.0, offset))
  rig.scrolled_panel = panel.id
  rig
}

// The list without its header's button, scrolling sideways over content that's 40 cm wide.
pub fn Rig.with_wide_list() -> Rig {
  panel = Panel { ..list(), buttons: [], scrolling: :horizontal }
  Rig.with_list(0.0, panel, Content { ..rows_of(), size: vec2(0.4, 2.0) })
}

// A feed that's 1 m square and 2 m away. One button covers its 10 m of content.
pub fn Rig.with_feed(settings: Settings = Settings {}) -> Rig {
  (window, size) = (Window { center: vec2(0.0, 0.0), size: vec2(1.0, 1.0) }, vec2(1.0, 10.0))
  feed = Panel { id: "feed", center: vec3(0.0, 0.0, -2.0), size: window.size, scrolling: :vertical }
  button = Button { id: "post", center: vec2(0.0, -4.5), size }
  Rig.with_list(0.0, feed, Content { window, size, buttons: [button] }, settings)
}

pub const post = Target { panel: "feed", button: "post" }

// Returns a rig whose finger is 2 cm into the right key, and has pressed it.
pub fn pressing_right(panels: [Panel] = [keypad()]) -> Rig {
  var rig = Rig(panels)
  rig.trace([(0.05, 0.0, 0.05), (0.05, 0.0, -0.02)])
  if rig.drain() != [:pressed(right)] { panic("the key should be pressed") }
  rig
}

// Returns a rig that's pinching the right key of a keypad that scrolls.
pub fn pinching_right() -> Rig {
  var rig = Rig([scrolling_keypad()])
  rig.aim([(0.05, 0.0, open), (0.05, 0.0, closed)])
  if rig.drain() != [:pressed(right)] { panic("the key should be pressed") }
  rig
}

// Returns a feed that has been pinched and dragged up by 40 cm at 1 m/s, to a y of 0.1.
pub fn dragging_feed(settings: Settings = Settings {}) -> Rig {
  var rig = Rig.with_feed(settings)
  rig.show(ray(0.0, -0.3, 0.06))
  rig.show(ray(0.0, -0.3, 0.005))
  rig.wait(200ms)
  rig.sweep(-0.3, 0.01, List.filled(40, 0.005))
  rig
}

// Gives each pointer a sample.
pub fn Rig.frame(edit self, step: Duration = 10ms) {
  @now += step
  for side in 0..2 {
    now = @now + @lag * side
    events = if @scrolled_panel is none {
      @pointers[side].update(now, @hands[side], @scene)
    } else {
      @pointers[side].update_and_scroll(now, @hands[side], edit @scene)
    }

    @events[side].append(events)
  }
}

pub fn Rig.wait(edit self, time: Duration) {
  for _ in 0..time / 10ms { @frame() }
}

pub fn Rig.show(edit self, hand: Hand?, side: Side = 0) {
  @hands[side] = hand
  @frame()
}

// Hides the first hand for a while.
pub fn Rig.hide(edit self, time: Duration) {
  for _ in 0..time / 10ms { @show(none) }
}

// Resets both pointers, and returns the events of that.
pub fn Rig.reset(edit self) -> List<Event> { @pointers[0].reset() + @pointers[1].reset() }

// Returns a hand's events since they were last drained.
pub fn Rig.drain_all(edit self, side: Side = 0) -> List<Event> { replace(edit @events[side], []) }

// The same, without hovers.
pub fn Rig.drain(edit self, side: Side = 0) -> List<Event> {
  @drain_all(side).filter(event => event is not :hover_started(_) | :hover_ended(_))
}

pub fn Rig.view(self) -> View { @pointers[0].view }

pub fn Rig.depth_of(self, panel: Str, button: Str) -> F64 { @pointers[0].depth_of(panel, button) }

pub fn Rig.is_coasting(self) -> Bool { @scrolled_panel is some(id) and @scene.is_coasting(id) }

pub fn Rig.offset(self) -> F64 {
  id = @scrolled_panel else panic("the rig should have been given content")
  @scene.offset_of(id)?.y else panic("the content should be there")
}

pub fn Rig.is_at(self, offset: F64, tolerance: F64 = 1e-9) -> Bool {
  (@offset() - offset).abs() <= tolerance
}

// These move a hand at the keypad.

// Puts the fingertip at a point, in one sample.
pub fn Rig.tip(edit self, x: F64, y: F64, z: F64) { @show(hand_at(x, y, z)) }

// Moves the fingertip through some points, with `steps` samples from each to the next.
pub fn Rig.trace(edit self, points: [(F64, F64, F64)], steps: Int = 20) {
  for at in path_through(points, steps) { @tip(at.x, at.y, at.z) }
}

// Moves the ray through some poses, with `steps` samples from each to the next.
pub fn Rig.aim(edit self, poses: [(F64, F64, F64)], steps: Int = 20) {
  for at in path_through(poses, steps) { @show(hand_aiming(at.x, at.y, at.z)) }
}

// These move a ray on a panel 2 m away, such as the page or the feed.

// Points at a spot, for one sample with each gap.
pub fn Rig.point(edit self, x: F64, y: F64, gaps: [F64]) {
  for gap in gaps { @show(ray(x, y, gap)) }
}

// Moves the ray on from one pose to another, with a sample in each `period`.
pub fn Rig.glide(edit self, from: Vec3, to: Vec3, steps: Size, period: Duration = 10ms) {
  for pose in steps_between(from, to, steps) {
    @hands[0] = ray(pose.x, pose.y, pose.z)
    @frame(period)
  }
}

// Moves the ray up from `y` by `step` for each gap.
pub fn Rig.sweep(edit self, y: F64, step: F64, gaps: [F64]) {
  for i, gap in gaps { @show(ray(0.0, y + step * F64(i + 1), gap)) }
}

// These move a finger on a panel 50 cm away, such as the list.

// Goes straight from 30 mm in front to 10 mm deep.
pub fn Rig.land(edit self, x: F64, y: F64, side: Side = 0) {
  for z in [0.03, -0.01] { @show(finger(x, y, z), side) }
}

// Goes straight from 30 mm in front to 20 mm deep, and back.
pub fn Rig.tap(edit self, x: F64, y: F64, side: Side = 0) {
  for z in [0.03, -0.02, 0.03] { @show(finger(x, y, z), side) }
}

// Moves a finger from where it is, without a frame.
pub fn Rig.nudge(edit self, x: F64, y: F64, z: F64, side: Side = 0) {
  tip = @hands[side]?.index_tip else panic("the hand should be in view")
  @hands[side] = finger(tip.x + x, tip.y + y, tip.z + 0.5 + z)
}

// Moves a finger up by `step` in each sample.
pub fn Rig.drag(edit self, step: F64, samples: Int, side: Side = 0) {
  for _ in 0..samples {
    @nudge(0.0, step, 0.0, side)
    @frame()
  }
}

// Rests for 200 ms, and comes straight out.
pub fn Rig.lift(edit self, side: Side = 0) {
  @wait(200ms)
  @nudge(0.0, 0.0, 0.04, side)
  @frame()
}

// Drags up by 15 cm at 1 m/s.
pub fn Rig.wind_up(edit self, side: Side = 0) {
  @land(0.0, -0.12, side)
  @drag(0.01, 15, side)
}

// The same, and then comes out 1 cm farther up.
pub fn Rig.flick(edit self, side: Side = 0) {
  @wind_up(side)
  @show(finger(0.0, 0.04, 0.006), side)
}

// Goes straight in from 30 mm in front, rests, and comes out upward at 45 degrees. The depth and
// the pace are in whole millimeters.
pub fn Rig.hooked_tap(edit self, depth: Int, pace: Int, rest: Duration = 0s) {
  for z in 0..=30 + depth by pace { @show(finger(0.0, -0.01, F64(30 - z) / 1000.0)) }
  @wait(rest)
  for _ in 0..(30 + depth) / pace {
    @nudge(0.0, F64(pace) / 1000.0, F64(pace) / 1000.0)
    @frame()
  }
}
