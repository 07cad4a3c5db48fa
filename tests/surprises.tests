// The scene changes under a hand that's about to pinch.

import random { Rng }
import thinair { Panel, Target, Vec3 }
import vectors { vec2, vec3 }
import ./kit/checks { click, total_scroll }
import ./kit/hands { hand_toward }
import ./kit/panels { next, page }
import ./kit/rig { Rig }
import ./kit/room { Board, jitter, leaning, random_board, random_settings, spot_in }

fn dialog() -> Panel { page("dialog", "delete", -1.8) }

const delete = Target { panel: "dialog", button: "delete" }

fn Rig.begin_to_close(edit self) {
  @point(0.0, 0.0, List.filled(20, 0.06) + [0.05, 0.04, 0.03, 0.02])
}

fn Rig.close_and_open(edit self) { @point(0.0, 0.0, [0.01, 0.005, 0.02, 0.04]) }

test "a pinch doesn't press a dialog or a button that comes up as the fingers close" {
  var rig = Rig([page()])
  rig.begin_to_close()
  rig.scene.put(each(dialog(), page(button: "buy")))
  rig.close_and_open()
  expect rig.drain() == []
}

test "a pinch doesn't press what was behind a dialog that goes as the fingers close" {
  var rig = Rig([page(), dialog()])
  rig.begin_to_close()
  if each(true, false) {
    _ = rig.scene.remove("dialog")
  } else {
    rig.scene.put(Panel { ..dialog(), center: vec3(3.0, 0.0, -1.8) })
  }

  rig.close_and_open()
  expect rig.drain() == []
}

test "a pinch that was aimed at no button presses none" {
  var rig = Rig(if each(true, false) { [] } else { [Panel { ..page(), buttons: [] }] })
  rig.begin_to_close()
  rig.scene.put(page())
  rig.close_and_open()
  expect rig.drain() == []
}

test "a pinch presses a dialog that came up before the fingers began to close" {
  var rig = Rig([page()])
  rig.point(0.0, 0.0, List.filled(20, 0.06))
  expect rig.view().hovered == next
  rig.scene.put(dialog())
  rig.point(0.0, 0.0, List.filled(30, 0.06))
  rig.begin_to_close()
  rig.close_and_open()
  expect rig.drain() == click(delete)
}

test "a pinch can scroll a dialog that comes up as the fingers close" {
  var rig = Rig([page()])
  rig.begin_to_close()
  rig.scene.put(Panel { ..dialog(), scrolling: :vertical })
  rig.point(0.0, 0.0, [0.01])
  rig.point(0.0, 0.2, [0.01, 0.04])
  (total, others) = total_scroll(rig.drain())
  expect others == [:scroll_started("dialog"), :scroll_ended("dialog")]
  expect (total.y - 0.18).abs() < 1e-9
}

test "a hand that turns a long way as it closes presses a dialog that has just come up there" {
  var rig = Rig([page()])
  rig.point(0.3, 0.0, [0.06, 0.06, 0.04, 0.02])
  rig.scene.put(dialog())
  rig.close_and_open()
  expect rig.drain() == click(delete)
}

// Puts a panel near a board, or moves it, or changes its buttons, or takes it away.
fn Rig.shuffle(edit self, near: Board, edit rng: Rng) {
  other = random_board(["one", "two"][rng.below(2)], edit rng)
  center = near.center + jitter([0.0, 0.05, 0.5][rng.below(3)], edit rng)
  if rng.below(4) == 0 {
    _ = @scene.remove(other.id)
  } else {
    @scene.put(Board { ..other, center, angles: near.angles }.panel())
  }
}

test "whatever changes as a still hand closes, it activates what it was over, or nothing" (
  seed: u32,
) {
  var rng = random.new(seed)
  var rig = Rig([], random_settings(edit rng))
  board = random_board("one", edit rng)
  shoulder = board.to_world(leaning(0.7, edit rng) * 3.0)
  spot = board.to_world(Vec3.of(spot_in(vec2(0.2, 0.2), edit rng), 0.0))
  for _ in 0..20 {
    rig.shuffle(board, edit rng)
    rig.show(hand_toward(shoulder, spot, 0.06))
    aimed = rig.view().hovered
    before = rig.scene
    for gap in [0.05, 0.04, 0.03, 0.021, 0.005] {
      if rng.below(4) == 0 { rig.shuffle(board, edit rng) }
      rig.show(hand_toward(shoulder, spot, gap))
    }

    rig.show(hand_toward(shoulder, spot, 0.06))
    events = rig.drain()
    expected = if aimed is some(target) { click(target) } else { [] }
    is_changed = ["one", "two"].any(id => rig.scene.get(id) != before.get(id))
    expect events == expected or (is_changed and events == [])
  }
}
