// A panel can glide, jump, change and go while a hand is briefly unseen. That has to have the same
// effect as if the hand had been seen holding still over it.

import random
import thinair { Event, Hand, Panel, Target }
import vectors { vec2 }
import ./kit/checks { click, lost }
import ./kit/hands { hand_aiming, hand_at }
import ./kit/rig { Rig }
import ./kit/room { jitter, random_board }

// What happens to the panel before one update. It glides by up to 5 cm every time.
type Change = none_but_gliding | jumps | is_missing | has_no_buttons

// Few enough to fit in the grace period.
type Changes = List<Change> where it.size <= 18

type Stage = about_to_touch | poking | pinching

// The hand, in the panel's coordinates: before the loss, during it, and afterward.
fn Stage.poses(self) -> (Hand, Hand, List<Hand>) {
  (ahead, inside) = (hand_at(0.0, 0.0, 0.05), hand_at(0.0, 0.0, -0.04))
  (apart, pinched) = (hand_aiming(0.0, 0.0, 0.06), hand_aiming(0.0, 0.0, 0.005))
  match self {
    :about_to_touch => (ahead, hand_at(0.0, 0.0, 0.002), [inside, ahead])
    :poking => (ahead, inside, [ahead])
    :pinching => (apart, pinched, [apart])
  }
}

const key = Target { panel: "pad", button: "a" }

// Returns the presses and their endings.
fn play(stage: Stage, changes: [Change], is_seen: Bool, seed: u32) -> List<Event> {
  var rng = random.new(seed), rig = Rig([])
  var board = random_board("pad", edit rng)
  board.buttons.truncate(1)
  board.buttons[0].center = vec2(0.0, 0.0)
  drift = jitter(0.03, edit rng)
  (first, still, last) = stage.poses()

  rig.scene.put(board.panel())
  for hand in [first, still] { rig.show(board.place(hand)) }
  for change in changes {
    board.center += drift
    if change == :jumps { board.angles.z += 1.0 }
    rig.scene.put(board.panel())
    if change == :is_missing { _ = rig.scene.remove("pad") }
    if change == :has_no_buttons { rig.scene.put(Panel { ..board.panel(), buttons: [] }) }
    rig.show(if is_seen { board.place(still) } else { none })
  }

  rig.scene.put(board.panel())
  rig.show(board.place(still))
  for hand in last { rig.show(board.place(hand)) }
  rig.drain()
}

test "a brief loss hides no change to a panel, and makes none up" (changes: Changes, seed: u32) {
  stage = each(Stage.all)
  has_gone = changes.has(:jumps) or changes.has(:is_missing)
  expected: List<Event> = if stage == :about_to_touch and has_gone {
    []
  } else if stage != :about_to_touch and (has_gone or changes.has(:has_no_buttons)) {
    lost(key, :removed)
  } else {
    click(key)
  }

  expect play(stage, changes, is_seen: each(true, false), seed) == expected
}

test "a panel can be carried any distance through a brief loss" (seed: u32) {
  changes = List.filled(18, Change.none_but_gliding)
  expect play(each(Stage.all), changes, is_seen: false, seed) == click(key)
}
