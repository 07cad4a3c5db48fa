// A rig with random settings, and a random panel that faces any way and is being carried. Hands are
// given in that panel's coordinates, and move at random speeds.

import random { Rng }
import thinair { Button, Hand, Settings, Vec2, Vec3 }
import vectors { vec3 }
import ./hands { hand_at, hand_toward, path_through, steps_between }
import ./rig { Rig }
import ./room { Board, jitter, random_board, random_settings, spot_in }

// Gaps that are open and shut under any of the random settings.
pub const walk_open = 0.065
pub const walk_shut = 0.005

// `drift` and `spin` are how far the board moves and turns in each sample.
pub data Walk { rig: Rig, settings: Settings, board: Board, drift: Vec3, spin: Vec3, rng: Rng }

pub fn Walk.new(seed: u32) -> Walk {
  var rng = random.new(seed)
  settings = random_settings(edit rng)
  board = random_board("pad", edit rng)
  (drift, spin) = (jitter(0.02, edit rng), jitter(0.05, edit rng))
  Walk { rig: Rig([], settings), settings, board, drift, spin, rng }
}

pub fn Walk.show(edit self, hand: Hand?) {
  // The turn is slowed if it could move any spot of the board far enough to be a jump.
  sweep = (@spin.x.abs() + @spin.y.abs() + @spin.z.abs()) * @board.size.length() / 2.0
  @board.center += @drift
  @board.angles += @spin * min((@settings.max_panel_step - @drift.length()) / sweep, 1.0)
  @rig.scene.put(@board.panel())
  @rig.show(hand.map(local => @board.place(local)))
}

// Moves the fingertip, with the knuckle and the shoulder at these offsets from it.
pub fn Walk.move_tip(
  edit self,
  from: Vec3,
  to: Vec3,
  to_knuckle: Vec3 = vec3(0.0, 0.0, 0.08),
  to_shoulder: Vec3 = vec3(0.0, 0.0, 0.58),
) {
  for tip in [from] + steps_between(from, to, [1, 2, 5, 30][@rng.below(4)]) {
    hand = hand_at(tip.x, tip.y, tip.z)
    @show(Hand { ..hand, knuckle: tip + to_knuckle, shoulder: tip + to_shoulder })
  }
}

pub fn Walk.point(edit self, shoulder: Vec3, spot: Vec2, gap: F64) {
  @show(hand_toward(shoulder, Vec3.of(spot, 0.0), gap))
}

// Moves the ray from one spot to another, while the gap between the fingers changes.
pub fn Walk.move_ray(edit self, shoulder: Vec3, from: (Vec2, F64), to: (Vec2, F64)) {
  poses = [from, to].map(((spot, gap)) => (spot.x, spot.y, gap))
  for pose in path_through(poses, 1 + @rng.below(10)) { @point(shoulder, pose.xy(), pose.z) }
}

// Hides the hand for as long as it can be and still be back within the grace period.
pub fn Walk.blink(edit self) {
  for _ in 1..@settings.grace / 10ms { @show(none) }
}

// Returns a spot on one of the board's buttons, and the button that's on top there.
pub fn Walk.choose_button(edit self) -> (Vec2, Button) {
  loop {
    spot = spot_in(@board.size, edit @rng)
    if @board.button_on_top(spot) is some(button) { return (spot, button) }
  }
}
