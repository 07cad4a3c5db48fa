// Panels that lie in one plane, or hide each other.

import math { pi }
import random
import thinair { Button, Event, Target, Vec2, Vec3 }
import vectors { vec2, vec3 }
import ./kit/checks { click }
import ./kit/hands { hand_at, hand_toward }
import ./kit/rig { Rig }
import ./kit/room { Board, between, jitter, spot_in }

// A square board that's covered by one button.
fn tile(id: Str, center: Vec3, angles: Vec3, width: F64) -> Board {
  size = vec2(width, width)
  buttons: List<Button> = [Button { id: "all", center: vec2(0.0, 0.0), size }]
  Board { id, center, angles, size, buttons, scrolling: :off }
}

// It faces (0.3, 0.1, 1).
fn wall() -> Board {
  tile("wall", vec3(0.0, 0.0, -2.0), vec3(-(0.1 / 1.09.sqrt()).atan(), 0.3.atan(), 0.0), 1.0)
}

fn Board.popup(self, lift: F64) -> Board {
  tile("popup", @to_world(vec3(0.1, 0.05, lift)), @angles, 0.4)
}

// The same place, seen from the other side.
fn Board.reverse(self, id: Str) -> Board {
  angles = vec3(-@angles.x, @angles.y + 180.0.to_radians(), -@angles.z)
  Board { ..self, id, angles }
}

type Use = poke | pinch

// Hovers over a spot on a board and clicks it, and then takes the hand away. One of the poke's
// samples is right on the surface, where rounding can put it on either side.
fn Rig.visit(edit self, board: Board, spot: Vec2, use: Use) -> List<Event> {
  if use == :poke {
    for z in [0.05, 0.03, 0.01, 0.0, -0.01, -0.02, 0.02] {
      @show(board.place(hand_at(spot.x, spot.y, z)))
    }
  } else {
    for gap in [0.06, 0.06, 0.04, 0.01, 0.06] {
      @show(board.place(hand_toward(vec3(0.3, -0.2, 2.0), Vec3.of(spot, 0.0), gap)))
    }
  }

  @drain_all() + @reset()
}

// A click, inside the hover that goes with it.
fn visited(panel: Str, button: Str = "all") -> List<Event> {
  target = Target { panel, button }
  [Event.hover_started(target)] + click(target) + [Event.hover_ended(target)]
}

fn spots() -> List<Vec2> {
  List.filled_by(25, i => vec2(0.1, 0.05) + vec2(F64(i % 5 - 2), F64(i / 5 - 2)) * 0.097)
}

test "a popup that's laid flat on a turned panel is on top, unless it's over 0.05 mm behind" {
  (lift, top) = each((0.0, "popup"), (-0.000049, "popup"), (-0.000051, "wall"), (-0.001, "wall"))
  use = each(Use.all)
  var rig = Rig([wall().panel(), wall().popup(lift).panel()])
  for spot in spots() { expect rig.visit(wall(), spot, use) == visited(top) }
}

test "each side of a two-sided sign works, whichever was added first" {
  sides = [wall(), wall().reverse("back")]
  (side, use) = (sides[each(0, 1)], each(Use.all))
  var rig = Rig(each(sides, [sides[1], sides[0]]).map(board => board.panel()))
  for spot in spots() { expect rig.visit(side, spot, use) == visited(side.id) }
}

test "of any panels in one plane, the last one added that faces me is on top" (seed: u32) {
  var rng = random.new(seed), rig = Rig([]), fronts = List<Board>()
  plane = tile("plane", jitter(30.0, edit rng), jitter(pi, edit rng), 1.0)
  for id in ["a", "b", "c", "d", "e"] {
    center = plane.to_world(Vec3.of(spot_in(vec2(0.4, 0.4), edit rng), 0.0))
    angles = Vec3.of(plane.angles.xy(), between(-pi, pi, edit rng))
    board = tile(id, center, angles, between(0.2, 0.8, edit rng))
    is_front = rng.below(3) > 0
    rig.scene.put(if is_front { board.panel() } else { board.reverse(id).panel() })
    if is_front { fronts.push(board) }
  }

  for _ in 0..10 {
    spot = spot_in(vec2(0.6, 0.6), edit rng)
    position = plane.to_world(Vec3.of(spot, 0.0))
    top = fronts.last_where(board => board.covers(board.to_local(position).xy()))
    expected: List<Event> = if top is some(board) { visited(board.id) } else { [] }
    for use in Use.all { expect rig.visit(plane, spot, use) == expected }
  }
}

test "a popup that leans out of a panel's plane is only on top where it's in front" {
  var popup = wall().popup(0.0)
  popup.angles.y += 0.001
  (x, top) = each((0.09, "popup"), (0.11, "wall"))
  var rig = Rig([wall().panel(), popup.panel()])
  expect rig.visit(wall(), vec2(x, 0.05), each(Use.all)) == visited(top)
}
