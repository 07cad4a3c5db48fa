// Good gestures have to work: on any button, on a panel that faces any way and is being carried,
// with any settings, and at any speed. Hands are given in the panel's coordinates.

import random { Rng }
import thinair { Button, Event, Hand, Scrolling, Settings, Target, Vec2, Vec3 }
import vectors { vec2, vec3 }
import ./kit/checks { click, is_near, total_scroll }
import ./kit/hands { hand_at, hand_toward, path_through, steps_between }
import ./kit/rig { Rig }
import ./kit/room { Board, between, jitter, leaning, random_board, random_settings, spot_in }

const open = 0.065
const shut = 0.005

// `drift` and `spin` are how far the board moves and turns in each sample.
type Walk { rig: Rig, settings: Settings, board: Board, drift: Vec3, spin: Vec3, rng: Rng }

fn Walk.new(seed: u32) -> Walk {
  var rng = random.new(seed)
  settings = random_settings(edit rng)
  board = random_board("pad", edit rng)
  (drift, spin) = (jitter(0.02, edit rng), jitter(0.05, edit rng))
  Walk { rig: Rig([], settings), settings, board, drift, spin, rng }
}

fn Walk.show(edit self, hand: Hand?) {
  // The turn is slowed if it could move any spot of the board far enough to be a jump.
  sweep = (@spin.x.abs() + @spin.y.abs() + @spin.z.abs()) * @board.size.length() / 2.0
  @board.center += @drift
  @board.angles += @spin * min((@settings.max_panel_step - @drift.length()) / sweep, 1.0)
  @rig.scene.put(@board.panel())
  @rig.show(hand.map(local => @board.place(local)))
}

// Moves the fingertip, with the knuckle and the shoulder at these offsets from it.
fn Walk.move_tip(
  edit self,
  from: Vec3,
  to: Vec3,
  to_knuckle: Vec3 = vec3(0.0, 0.0, 0.08),
  to_shoulder: Vec3 = vec3(0.0, 0.0, 0.58),
) {
  for tip in [from] + steps_between(from, to, [1, 2, 5, 30][@rng.below(4)]) {
    hand = hand_at(tip.x, tip.y, tip.z)
    @show(Hand { ..hand, knuckle: tip + to_knuckle, shoulder: tip + to_shoulder })
  }
}

fn Walk.point(edit self, shoulder: Vec3, spot: Vec2, gap: F64) {
  @show(hand_toward(shoulder, Vec3.of(spot, 0.0), gap))
}

// Moves the ray from one spot to another, while the gap between the fingers changes.
fn Walk.move_ray(edit self, shoulder: Vec3, from: (Vec2, F64), to: (Vec2, F64)) {
  poses = [from, to].map(((spot, gap)) => (spot.x, spot.y, gap))
  for pose in path_through(poses, 1 + @rng.below(10)) { @point(shoulder, pose.xy(), pose.z) }
}

// Hides the hand for as long as it can be and still be back within the grace period.
fn Walk.blink(edit self) {
  for _ in 1..@settings.grace / 10ms { @show(none) }
}

// Returns a spot on one of the board's buttons, and the button that's on top there.
fn Walk.choose_button(edit self) -> (Vec2, Button) {
  loop {
    spot = spot_in(@board.size, edit @rng)
    if @board.button_on_top(spot) is some(button) { return (spot, button) }
  }
}

test "a poke at any slant up to 55 degrees activates the button that it lands on" (seed: u32) {
  var walk = Walk(seed)
  (spot, button) = walk.choose_button()
  target = Target { panel: "pad", button: button.id }
  lean = leaning(55.0.to_radians(), edit walk.rng)
  depth = button.travel + between(0.0, walk.settings.push_through, edit walk.rng)
  outside = Vec3.of(spot, 0.0) + lean * (between(0.011, 0.3, edit walk.rng) / lean.z)
  inside = Vec3.of(spot, 0.0) - lean * (depth / lean.z)

  walk.move_tip(outside, inside)
  expect walk.rig.drain() == [:pressed(target)]
  expect walk.rig.depth_of("pad", button.id) == button.travel
  if each(false, true) { walk.blink() }
  walk.move_tip(inside, outside)
  expect walk.rig.drain() == [:activated(target)]
}

// Drops any number of samples that leaves the ones on either side within `max_dropout`, and within
// the grace period.
fn Walk.drop_samples(edit self) {
  for _ in 0..@rng.below(min(@settings.max_dropout, @settings.grace) / 10ms) { @show(none) }
}

test "dropouts anywhere on the way in change nothing about a poke or a pinch" (seed: u32) {
  var walk = Walk(seed)
  (spot, button) = walk.choose_button()
  target = Target { panel: "pad", button: button.id }
  shoulder = Vec3.of(spot, 0.0) + leaning(45.0.to_radians(), edit walk.rng) * 2.0
  shift = spot_in(vec2(1.0, 1.0), edit walk.rng) * walk.settings.max_aim_shift
  is_poke = each(true, false)
  steps = 1 + walk.rng.below(8)
  for step in List.filled_by(steps + 1, i => i) + [0] {
    if step > 0 { walk.drop_samples() }
    done = F64(step) / F64(steps)
    if is_poke {
      walk.show(hand_at(spot.x, spot.y, 0.051 - 0.09 * done))
    } else {
      walk.point(shoulder, spot + shift * done, open + (shut - open) * done)
    }
  }

  expect walk.rig.drain() == click(target)
}

test "pokes at a panel's back do nothing, however far through they go" (seed: u32) {
  var walk = Walk(seed)
  (spot, _) = walk.choose_button()
  lean = leaning(55.0.to_radians(), edit walk.rng)
  for _ in 0..3 {
    behind = Vec3.of(spot, 0.0) - lean * between(0.0, 0.3, edit walk.rng)
    through = Vec3.of(spot, 0.0) + lean * between(0.0, 0.4, edit walk.rng)
    walk.move_tip(behind, through, lean * -0.08, lean * -0.6)
    walk.move_tip(through, behind, lean * -0.08, lean * -0.6)
    expect walk.rig.drain_all() == []
    expect is_near(walk.rig.view().fingertip, walk.board.to_world(behind))
  }
}

test "a poke works from someone who reaches around, or whose finger points away" (seed: u32) {
  var walk = Walk(seed)
  (spot, button) = walk.choose_button()
  target = Target { panel: "pad", button: button.id }
  way = each(1.0, -1.0)
  to_knuckle = leaning(85.0.to_radians(), edit walk.rng) * (0.08 * way)
  to_shoulder = leaning(60.0.to_radians(), edit walk.rng) * (-0.6 * way)
  (outside, inside) = (Vec3.of(spot, 0.05), Vec3.of(spot, -0.04))
  walk.move_tip(outside, inside, to_knuckle, to_shoulder)
  walk.move_tip(inside, outside, to_knuckle, to_shoulder)
  expect walk.rig.drain() == click(target)
}

test "a pinch from any side activates what it was aimed at before it closed" (seed: u32) {
  var walk = Walk(seed)
  (spot, button) = walk.choose_button()
  target = Target { panel: "pad", button: button.id }
  distance = between(1.0, 4.0, edit walk.rng)
  shoulder = Vec3.of(spot, 0.0) + leaning(65.0.to_radians(), edit walk.rng) * distance
  shifted = spot + spot_in(vec2(1.0, 1.0), edit walk.rng) * (distance * walk.settings.max_aim_shift)

  walk.move_ray(shoulder, (spot, open), (shifted, shut))
  expect walk.rig.drain() == [:pressed(target)]
  expect is_near(walk.rig.view().cursor?.position, walk.board.to_world(Vec3.of(spot, 0.0)))
  expect walk.rig.depth_of("pad", button.id) == button.travel
  if each(false, true) { walk.blink() }
  walk.move_ray(shoulder, (shifted, shut), (spot, open))
  expect walk.rig.drain() == [:activated(target)]
}

test "a pinch lands on its aim, wherever the fingertip was as it began to close" (seed: u32) {
  var walk = Walk(seed)
  (spot, button) = walk.choose_button()
  shoulder = Vec3.of(spot, 0.0) + leaning(45.0.to_radians(), edit walk.rng) * 1.0
  shifted = spot + spot_in(vec2(1.0, 1.0), edit walk.rng) * walk.settings.max_aim_shift
  steps = 1 + walk.rng.below(10)
  for step in 0..=steps {
    // The hand may turn near or far at any sample, and is far as the pinch closes.
    done = F64(step) / F64(steps)
    height = if step == steps { 0.25 } else { between(0.02, 0.25, edit walk.rng) }
    gap = if step == steps { shut } else { open - 0.045 * done }
    index_tip = Vec3.of(spot, height)
    knuckle = shoulder.mix(Vec3.of(spot.mix(shifted, done), 0.0), 0.5)
    thumb_tip = index_tip + vec3(gap, 0.0, 0.0)
    walk.show(Hand { index_tip, thumb_tip, knuckle, shoulder, confidence: 1.0 })
  }

  expect walk.rig.drain() == [:pressed(Target { panel: "pad", button: button.id })]
  expect is_near(walk.rig.view().cursor?.position, walk.board.to_world(Vec3.of(spot, 0.0)))
}

test "a drag, near or far, scrolls by as much as it moved and activates nothing" (seed: u32) {
  var walk = Walk(seed)
  (scrolling, ways) = each(
    (Scrolling.horizontal, vec2(1.0, 0.0)),
    (Scrolling.vertical, vec2(0.0, 1.0)),
    (Scrolling.both, vec2(1.0, 1.0)),
  )

  (from, button) = walk.choose_button()
  walk.board.scrolling = scrolling
  walk.board.size = vec2(2.0, 2.0)
  movement = vec2(each(-0.5, 0.5), between(0.4, 0.6, edit walk.rng))
  to = from + movement
  if each(true, false) {
    walk.move_tip(Vec3.of(from, 0.05), Vec3.of(from, -0.04))
    walk.move_tip(Vec3.of(from, -0.04), Vec3.of(to, -0.04))
    walk.move_tip(Vec3.of(to, -0.04), Vec3.of(to, 0.05))
  } else {
    shoulder = Vec3.of(from, 0.0) + leaning(45.0.to_radians(), edit walk.rng) * 2.0
    walk.move_ray(shoulder, (from, open), (from, shut))
    walk.move_ray(shoulder, (from, shut), (to, shut))
    walk.move_ray(shoulder, (to, shut), (to, open))
  }

  (total, others) = total_scroll(walk.rig.drain())
  expect (total - movement * ways).length() < 1e-9
  expect others.size == 4 and others[0] == :pressed(Target { panel: "pad", button: button.id })
  expect others[1] is :canceled(_, :became_scroll | :slid_off)
  expect others[2..] == [Event.scroll_started("pad"), :scroll_ended("pad")]
}

test "opening a pinch scrolls nothing, however far apart its samples are" (seed: u32) {
  var walk = Walk(seed)
  walk.board.scrolling = :both
  walk.board.size = vec2(2.0, 2.0)
  shoulder = leaning(45.0.to_radians(), edit walk.rng) * 2.0
  (from, to) = (vec2(0.0, 0.0), vec2(0.0, 0.5))
  walk.move_ray(shoulder, (from, open), (from, shut))
  walk.move_ray(shoulder, (from, shut), (to, shut))
  expect walk.rig.drain().has(:scroll_started("pad"))

  var gap = shut
  while gap < open {
    gap += between(0.005, 0.02, edit walk.rng)
    for _ in 0..walk.rng.below(walk.settings.grace / 10ms) { walk.show(none) }
    walk.point(shoulder, to + spot_in(vec2(0.2, 0.2), edit walk.rng), gap)
  }

  expect walk.rig.drain() == [:scroll_ended("pad")]
}

// Pokes a spot at a slant, to below its button's travel, and returns where the fingertip ends up.
// That's toward `goal`, by as much as the depth allows.
fn Walk.slant_in(edit self, spot: Vec2, goal: Vec2) -> Vec3 {
  depth = between(0.031, @settings.push_through, edit @rng)
  part = min(1.4 * depth / (goal - spot).length(), 1.0)
  inside = Vec3.of(spot.mix(goal, part), -depth)
  @move_tip(inside.mix(Vec3.of(spot, 0.0), 1.0 + 0.011 / depth), inside)
  inside
}

test "a press lasts wherever the fingertip slides on its button, or may stray" (seed: u32) {
  var walk = Walk(seed)
  size = walk.board.size * between(0.1, 1.0, edit walk.rng)
  walk.board.buttons = [Button { id: "a", center: vec2(0.0, 0.0), size }]
  walk.board.scrolling = :off
  walk.show(none)
  margin = each(0.0, 0.02)
  walk.rig.scene.set_margin("pad", margin)
  range = size
    .map(x => x + 2.0 * margin)
    .min(walk.board.size)
    .map(x => x + 1.999 * walk.settings.poke_slop)

  var tip = walk.slant_in(spot_in(size, edit walk.rng), spot_in(range, edit walk.rng))
  for _ in 0..4 {
    to = Vec3.of(spot_in(range, edit walk.rng), tip.z)
    walk.move_tip(tip, to)
    tip = to
  }

  walk.move_tip(tip, Vec3.of(tip.xy(), 0.05))
  target = Target { panel: "pad", button: "a" }
  expect walk.rig.drain() == click(target)
}

test "a drag follows the fingertip all over the panel, and holds it there" (seed: u32) {
  var walk = Walk(seed)
  walk.board.scrolling = :both
  size = walk.board.size
  var tip = walk.slant_in(spot_in(size, edit walk.rng), spot_in(size, edit walk.rng))

  // It goes to the farthest corner first, which is sure to start a scroll.
  corner = Vec3.of(size * tip.xy().map(x => if x > 0.0 { -0.499 } else { 0.499 }), tip.z)
  walk.move_tip(tip, corner)
  expect total_scroll(walk.rig.drain()).1.last() == :scroll_started("pad")
  tip = corner
  for _ in 0..4 {
    to = Vec3.of(spot_in(size, edit walk.rng), tip.z)
    walk.move_tip(tip, to)
    (total, others) = total_scroll(walk.rig.drain())
    expect others == [] and (total - (to - tip).xy()).length() < 1e-9
    expect is_near(walk.rig.view().fingertip, walk.board.to_world(Vec3.of(to.xy(), 0.0)))
    tip = to
  }
}

test "a poke that's never flatter than 56 degrees, and comes out near by, is no slide" (seed: u32) {
  var walk = Walk(seed)
  (spot, button) = walk.choose_button()
  walk.board.scrolling = :both
  walk.board.size = vec2(1.0, 1.0)
  (clearance, range) = (walk.settings.clearance, 1.99 * walk.settings.poke_slop)
  heading = spot_in(vec2(1.0, 1.0), edit walk.rng).normalize() else vec2(1.0, 0.0)
  var tip = Vec3.of(spot, -0.0001), along = 0.0
  walk.move_tip(Vec3.of(spot, 0.02), tip)

  // It turns any number of times, and reaches the bottom at least once.
  turns = 1 + walk.rng.below(5)
  bottom = walk.rng.below(turns)
  for turn in 0..=turns {
    deepest = -button.travel - 0.02
    z = if turn == turns {
      clearance
    } else {
      between(deepest, if turn == bottom { -button.travel } else { clearance }, edit walk.rng)
    }

    // It keeps to where it could still come out within range.
    reach = range + 1.48 * (clearance - z)
    along = (along + between(-0.5, 1.48, edit walk.rng) * (z - tip.z).abs()).clamp(-reach, reach)
    to = Vec3.of(spot + heading * along, z)
    walk.move_tip(tip, to)
    tip = to
  }

  walk.move_tip(tip, tip + vec3(0.0, 0.0, 0.02))
  target = Target { panel: "pad", button: button.id }
  expect walk.rig.drain() == click(target)
}
