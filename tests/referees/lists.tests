// Two hands poke, pinch and flick at random, while the program moves and changes the content. A
// referee knows only the panels that were put, the offset and the events.

import random { Rng }
import thinair { Button, Content, Event, Panel, Pointer, Scrolling, Vec2, Vec3, Window }
import vectors { vec2, vec3 }
import ../kit/checks { Ledger }
import ../kit/hands { finger, hand_toward }
import ../kit/panels { list, rows_of }
import ../kit/rig { Rig, Side }
import ../kit/room { between, spot_in }

// A hand keeps its pace for a while, so that it often flicks. It pinches if `is_far`.
type Arm { spot: Vec2, pace: Vec2, is_down: Bool = false, is_far: Bool = false, unseen: Int = 0 }

// What the referee knows of a hand. `is_moved` says whether the content has moved since it landed.
type Watch {
  ledger: Ledger = Ledger {},
  tip: Vec3 = Vec3.zero(),  // Where the fingertip was last seen.
  held: Text? = none,
  is_moved: Bool = false,
  has_coasted: Bool = false,  // Whether the content has, since the hand was last seen.
}

type Session {
  rng: Rng,
  rig: Rig,
  arms: [Arm; 2],
  watches: [Watch; 2] = [Watch {}, Watch {}],
  offset: Vec2? = Vec2.zero(),
  line: List<Side> = [],  // The hands that are scrolling, in the order that they started.
  counts: Map<Text, Int> = Map(),
}

fn random_content(edit rng: Rng) -> Content {
  window = Window {
    center: spot_in(vec2(0.05, 0.05), edit rng),
    size: vec2(between(0.1, 0.3, edit rng), between(0.15, 0.3, edit rng)),
  }

  rows = rows_of([3, 20, 50][rng.below(3)])
  size = vec2(between(0.1, 0.4, edit rng), rows.size.y)
  Content { ..rows, window, size, coast_time: 100ms * rng.below(12) }
}

fn random_list(edit rng: Rng) -> Panel {
  floating = Button { id: "add", center: spot_in(list().size, edit rng), size: vec2(0.05, 0.05) }
  scrolling = [Scrolling.vertical, :vertical, :both, :horizontal, :off][rng.below(5)]
  Panel { ..list(), buttons: list().buttons + [floating], scrolling }
}

fn Session.move_arm(edit self, side: Side) {
  edit arm = @arms[side]
  if @rng.below(12) == 0 {
    arm.pace = if @rng.below(3) == 0 { spot_in(vec2(0.004, 0.02), edit @rng) } else { Vec2.zero() }
  }

  if @rng.below(if arm.is_down { 12 } else { 40 }) == 0 { arm.is_down = not arm.is_down }
  arm.spot += arm.pace
  if not arm.is_down and @rng.below(10) == 0 { arm.spot = spot_in(vec2(0.2, 0.3), edit @rng) }
  if not arm.is_down and @rng.below(100) == 0 { arm.is_far = not arm.is_far }
  arm.unseen = max(arm.unseen - 1, if @rng.below(200) == 0 { @rng.below(30) } else { 0 })
  @rig.hands[side] = if arm.unseen > 0 {
    none
  } else if arm.is_far {
    hand_toward(
      vec3(0.0, 0.0, 1.0),
      Vec3.of(arm.spot, -0.5),
      if arm.is_down { 0.005 } else { 0.06 },
    )
  } else {
    finger(arm.spot.x, arm.spot.y, if arm.is_down { -0.01 } else { 0.01 })
  }
}

fn Session.meddle(edit self) {
  match @rng.below(400) {
    0 | 1 => @rig.scene.put(random_list(edit @rng))
    2 | 3 => @rig.scene.set_offset("list", spot_in(vec2(0.5, 5.0), edit @rng))
    4 | 5 => @rig.scene.put_content("list", random_content(edit @rng))
    else => {}
  }

  @note_offset()
}

// Checks the offset against the limits, and notes any change in it and any coasting.
fn Session.note_offset(edit self) {
  content = @rig.scene.content_of("list") else panic("the list should have content")
  offset = @rig.scene.offset_of("list") else panic("content should have an offset")
  extra = content.size - content.window.size
  expect -max(extra.x, 0.0) <= offset.x <= 0.0 and 0.0 <= offset.y <= max(extra.y, 0.0)
  if offset != @offset {
    for edit watch in @watches { watch.is_moved = true }
  }

  if @rig.is_coasting() {
    for edit watch in @watches { watch.has_coasted = true }
  }

  @offset = offset
}

fn holds(center: Vec2, size: Vec2, point: Vec2) -> Bool {
  (point - center).abs().x <= size.x / 2.0 + 1e-9
    and (point - center).abs().y <= size.y / 2.0 + 1e-9
}

// Checks that a hand which has just taken a row landed on a part of it that shows.
fn Session.check_landing(self, row: Str, point: Vec2) {
  panel = @rig.scene.get("list") else panic("the list should be there")
  content = @rig.scene.content_of("list") else panic("the list should have content")
  expect holds(content.window.center, content.window.size, point)
  expect not panel.buttons.any(button => holds(button.center, button.size * 0.999, point))
  expect @offset is some(offset)
    and content.buttons.any(
      each => each.id == row and holds(each.center + offset, each.size, point)
    )
}

// `was_coasting` is as the frame began.
fn Session.update(edit self, side: Side, was_coasting: Bool) {
  before = @offset else panic("there should be an offset")
  events = @rig.pointers[side].update_and_scroll(@rig.now, @rig.hands[side], edit @rig.scene)
  var movement = Vec2.zero()
  for event in events {
    expect @watches[side].ledger.accepts(event)
    if event is :scroll_started(_) { @line.push(side) }
    if event is :scrolled(_, step) { movement += step }
  }

  // Only the first hand's scrolling moves the content, and by no more than its events say.
  @note_offset()
  moved = (@offset else before) - before
  if moved != Vec2.zero() {
    expect @line.first() == side and moved.length() <= movement.length() + 1e-9
  }

  if events.has(:scroll_ended("list")) { @line.retain(other => other != side) }
  if @rig.is_coasting() { expect @line.is_empty() }
  if @rig.is_coasting() and not was_coasting { @counts.increment("fling") }
  @watch_row(side, was_coasting, events)
}

fn Session.watch_row(edit self, side: Side, was_coasting: Bool, events: [Event]) {
  view = @rig.pointers[side].view
  (from, to) = (@watches[side].tip, @rig.hands[side]?.index_tip else @watches[side].tip)
  row = view.push?.target.button
  if row is some(id) and id.starts_with("r") and @watches[side].held != row {
    aimed = view.cursor?.point else panic("a hand that's down has a cursor")
    poked = from.mix(to, (from.z + 0.5) / (from.z - to.z)).xy()
    @check_landing(id, if view.mode == :far { aimed } else { poked })
    expect not was_coasting and not @watches[side].has_coasted
    @watches[side].is_moved = false
  }

  for event in events {
    if event is :activated(target) and target.button.starts_with("r") {
      expect @watches[side].held == target.button and not @watches[side].is_moved
      @counts.increment(if @arms[side].is_far { "pinch" } else { "poke" })
    } else if event is :canceled(_, :became_scroll) and not events.has(:scroll_started("list")) {
      expect @watches[side].is_moved
      @counts.increment("taken")
    }
  }

  @watches[side].held = row
  @watches[side].tip = to
  if @rig.hands[side] is not none { @watches[side].has_coasted = @rig.is_coasting() }
}

// Runs a session, and returns how often each thing happened.
fn browse(seed: u32) -> Map<Text, Int> {
  arm = Arm { spot: Vec2.zero(), pace: Vec2.zero() }
  var session = Session { rng: random.new(seed), rig: Rig.with_list(), arms: [arm, arm] }
  for _ in 0..1500 {
    session.meddle()
    session.frame()
  }

  // Nothing sticks, or coasts for good.
  for edit hidden in session.arms { hidden.unseen = 1000 }
  session.rig.now += 2s
  session.frame()
  expect session.watches.all(watch => watch.ledger == Ledger {}) and not session.rig.is_coasting()
  session.counts
}

// A pointer with no hand goes first, so that the referee sees the content as the hands find it.
fn Session.frame(edit self) {
  @rig.now += 10ms
  var clock = Pointer.new()
  _ = clock.update_and_scroll(@rig.now, none, edit @rig.scene)
  @note_offset()
  was_coasting = @rig.is_coasting()
  for side in 0..2 {
    @move_arm(side)
    @update(side, was_coasting)
  }

  if was_coasting and not @rig.is_coasting() { @counts.increment("catch") }
}

test "every rule holds while two hands browse a list that changes" (seed: u32) { _ = browse(seed) }

test "the random sessions on a list do activate rows, lose them, fling and catch" {
  sessions = List.filled_by(30, seed => browse(u32(seed)))
  for what in ["poke", "pinch", "taken", "fling", "catch"] {
    expect sessions.sum(counts => counts.get(what) else 0) >= 20
  }
}
